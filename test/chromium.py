"""Plays the built site in Chromium, for the scripts beside this file.

A page test's browser has no back/forward cache, no lasting pinch and no forced colors.
"""
import contextlib, fcntl, functools, http.server, json, os, select, shutil, signal, sys, tempfile
import threading, time

PATIENCE = 30  # seconds

# Baskets roll three times as fast with this, and stop at the same spots. They stand still
# while a script has `isPaused` set.
HURRY = """{
  const request = requestAnimationFrame
  let last = 0, clock = 0
  requestAnimationFrame = draw => request(time => {
    clock += window.isPaused ? 0 : (time - last) * 3
    last = time
    draw(clock)
  })
}"""


class QuietFiles(http.server.SimpleHTTPRequestHandler):
    def log_message(self, *_):
        pass


def expect(found, wanted):
    assert found == wanted, f"found {found}, and not {wanted}"


class Chromium:
    """Speaks the DevTools protocol, over the pipes that Chromium expects as files 3 and 4."""

    def __init__(self, program, profile):
        (its_input, self.output), (self.input, its_output) = os.pipe(), os.pipe()
        ends = [fcntl.fcntl(end, fcntl.F_DUPFD_CLOEXEC, 10) for end in (its_input, its_output)]
        flags = ["--headless", "--remote-debugging-pipe", f"--user-data-dir={profile}",
                 "--mute-audio", "--disable-background-networking"]
        if os.geteuid() == 0:
            flags.append("--no-sandbox")  # Chromium won't otherwise start as root.
        self.pid = os.posix_spawn(program, [program, *flags], os.environ, file_actions=[
            (os.POSIX_SPAWN_OPEN, 2, os.devnull, os.O_WRONLY, 0),
            (os.POSIX_SPAWN_DUP2, ends[0], 3),
            (os.POSIX_SPAWN_DUP2, ends[1], 4),
        ])
        for end in [its_input, its_output, *ends]:
            os.close(end)
        self.unread, self.calls = b"", 0

    def call(self, method, session=None, **params):
        self.calls += 1
        request = {"id": self.calls, "method": method, "params": params}
        if session:
            request["sessionId"] = session
        os.write(self.output, json.dumps(request).encode() + b"\0")
        while True:
            while b"\0" not in self.unread:
                is_ready = select.select([self.input], [], [], PATIENCE)[0]
                more = is_ready and os.read(self.input, 1 << 20)
                if not more:
                    raise TimeoutError(f"Chromium didn't answer {method}")
                self.unread += more
            message, self.unread = self.unread.split(b"\0", 1)
            reply = json.loads(message)
            if reply.get("id") == self.calls:
                if "error" in reply:
                    raise RuntimeError(f"{method}: {reply['error']}")
                return reply["result"]

    def close(self):
        os.kill(self.pid, signal.SIGTERM)
        os.waitpid(self.pid, 0)


class Tab:
    """A tab with storage of its own. Its targets are CSS selectors."""

    def __init__(self, chromium, site):
        self.chromium, self.site = chromium, site
        self.context = chromium.call("Target.createBrowserContext")["browserContextId"]
        target = chromium.call("Target.createTarget", url="about:blank",
                               browserContextId=self.context)
        self.session = chromium.call("Target.attachToTarget", flatten=True, **target)["sessionId"]
        self.resize(1280, 900)
        self.call("Page.enable")
        self.call("Page.addScriptToEvaluateOnNewDocument", source=HURRY)

    def call(self, method, **params):
        return self.chromium.call(method, self.session, **params)

    def close(self):
        self.chromium.call("Target.disposeBrowserContext", browserContextId=self.context)

    def run(self, script):
        reply = self.call("Runtime.evaluate", expression=script, returnByValue=True,
                          awaitPromise=True)
        if "exceptionDetails" in reply:
            raise RuntimeError(f"{script}: {reply['result'].get('description')}")
        return reply["result"].get("value")

    def wait_until(self, condition):
        deadline = time.monotonic() + PATIENCE
        while time.monotonic() < deadline:
            with contextlib.suppress(RuntimeError):  # The page may be between two loads.
                if self.run(f"Boolean({condition})"):
                    return self.draw()
            time.sleep(0.02)
        raise TimeoutError(f"never true: {condition}")

    def draw(self):
        self.run("new Promise(done => requestAnimationFrame(() => requestAnimationFrame(done)))")

    def resize(self, width, height, is_phone=False, pixel_ratio=1):
        self.call("Emulation.setDeviceMetricsOverride", width=width, height=height,
                  deviceScaleFactor=pixel_ratio, mobile=is_phone)
        self.call("Emulation.setTouchEmulationEnabled", enabled=is_phone)

    def visit(self, address):
        self.call("Page.navigate", url=self.site + address)
        self.wait_until("document.querySelector('.sling')")

    def each(self, target, script):
        return self.run(f"[...document.querySelectorAll({json.dumps(target)})].map(it => {script})")

    def texts(self, target):
        return self.each(target, "it.textContent.trim()")

    def middle(self, target):
        """Returns where the first match is on the screen, however the page is pinched."""
        box = self.each(target, "it.getBoundingClientRect().toJSON()")[0]
        left, top = self.run("[visualViewport.offsetLeft, visualViewport.offsetTop]")
        return box["x"] + box["width"] / 2 - left, box["y"] + box["height"] / 2 - top

    def mouse(self, deed, x, y):
        self.call("Input.dispatchMouseEvent", type=deed, x=x, y=y, button="left", clickCount=1)

    def click(self, target):
        self.each(target, "it.scrollIntoView({block: 'nearest'})")
        place = self.middle(target)
        for deed in ["mousePressed", "mouseReleased"]:
            self.mouse(deed, *place)
        self.draw()

    def touch(self, *paths):
        """Moves a finger along each path, which is a start and an end, and then lifts them all."""
        for step in range(5):
            fingers = [{"id": i, "x": x + (to_x - x) * step / 4, "y": y + (to_y - y) * step / 4}
                       for i, ((x, y), (to_x, to_y)) in enumerate(paths)]
            self.call("Input.dispatchTouchEvent", type="touchMove" if step else "touchStart",
                      touchPoints=fingers)
        time.sleep(0.1)  # A finger that rests first doesn't fling the page.
        self.call("Input.dispatchTouchEvent", type="touchEnd", touchPoints=[])
        self.draw()

    def aim(self, notch, strength):
        for slider, value in [("#tension", notch), ("#push", strength)]:
            self.each(slider, f"(it.value = {value}, "
                              "it.dispatchEvent(new Event('input', {bubbles: true})))")

    def settle(self):
        self.wait_until("!document.querySelector('.rolling')")

    def send(self, basket, notch, strength):
        self.click(f"#basket-{basket}")
        self.aim(notch, strength)
        self.click("#send")
        self.settle()

    def sliders(self):
        """Returns the notch and the strength, as the page words them."""
        return self.texts("h3 b")

    def spots(self):
        """Returns how far each basket is from the top station, in centimeters."""
        return self.each(".rider", "Math.round((it.transform.baseVal[0].matrix.e - 150) * 5)")


def run(*cases):
    """Calls each case with a tab in a fresh browser, and exits with 1 if any of them fails."""
    program = os.environ.get("CHROME_PATH") or shutil.which("chromium") or sys.exit("no Chromium")
    files = functools.partial(QuietFiles, directory=os.environ["SITE"])
    server = http.server.ThreadingHTTPServer(("127.0.0.1", 0), files)
    threading.Thread(target=server.serve_forever, daemon=True).start()
    has_failed = False
    with tempfile.TemporaryDirectory(ignore_cleanup_errors=True) as profile:
        with contextlib.closing(Chromium(program, profile)) as chromium:
            for case in cases:
                site = f"http://127.0.0.1:{server.server_port}"
                with contextlib.closing(Tab(chromium, site)) as tab:
                    try:
                        case(tab)
                    except AssertionError as error:
                        has_failed = True
                        print(f"{case.__name__}: {error}")
    sys.exit(1 if has_failed else 0)
