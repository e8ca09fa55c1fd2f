#!/usr/bin/env -S python3 -B
"""Reading the baskets' rows with forced colors, as in a Windows contrast theme."""
import json
from chromium import expect, run

SEEN_IN_A_ROW = ".berth :not([aria-live], [aria-live] *, [role=status])"

# This goes by the pixels on the screen. A word's background is the commonest color in its box, and
# its ink is whichever stands out most from that.
CONTRASTS = """async (png, target) => {
  const bytes = Uint8Array.from(atob(png), letter => letter.charCodeAt(0))
  const picture = await createImageBitmap(new Blob([bytes]))
  const pen = new OffscreenCanvas(picture.width, picture.height).getContext('2d')
  pen.drawImage(picture, 0, 0)
  const linear = c => (c /= 255) <= 0.04045 ? c / 12.92 : ((c + 0.055) / 1.055) ** 2.4
  const luminance = c =>
    0.2126 * linear(c & 255) + 0.7152 * linear(c >> 8 & 255) + 0.0722 * linear(c >> 16 & 255)
  const found = []
  for (const element of document.querySelectorAll(target)) {
    for (const words of element.childNodes) {
      if (words.nodeType != Node.TEXT_NODE || !words.data.trim()) continue
      const range = new Range()
      range.selectNode(words)
      const {x, y, width, height} = range.getClientRects()[0]
      const box = [x, y, width, height].map(length => length * devicePixelRatio)
      const counts = new Map()
      for (const color of new Uint32Array(pen.getImageData(...box).data.buffer)) {
        counts.set(color, (counts.get(color) ?? 0) + 1)
      }
      const shades = [...counts].sort((a, b) => b[1] - a[1]).map(it => luminance(it[0]) + 0.05)
      const ratios = shades.map(shade => Math.max(shade / shades[0], shades[0] / shade))
      found.push([words.data.trim(), Math.max(...ratios)])
    }
  }
  return found
}"""


def open_in_theme(tab, address, theme):
    tab.call("Emulation.setEmulatedMedia", features=[
        {"name": "forced-colors", "value": "active"},
        {"name": "prefers-color-scheme", "value": theme},
        {"name": "prefers-reduced-motion", "value": "reduce"},
    ])
    tab.resize(1000, 1000, pixel_ratio=2)
    tab.visit(address)


def screenshot(tab, **options):
    return tab.call("Page.captureScreenshot", optimizeForSpeed=True, **options)["data"]


def faint_words(tab, target):
    found = tab.run(f"({CONTRASTS})('{screenshot(tab)}', {json.dumps(target)})")
    assert found, f"no words in {target}"
    return [(words, round(ratio, 1)) for words, ratio in found if ratio < 4.5]


def the_chosen_row_can_be_read_and_told_apart(tab):
    for theme in ["dark", "light"]:
        for number in [2, 12]:
            open_in_theme(tab, f"/?puzzle={number}", theme)
            expect((theme, faint_words(tab, "#basket-0 span")), (theme, []))
            box = tab.each("#basket-0", "it.getBoundingClientRect().toJSON()")[0]
            row = {side: box[side] for side in ["x", "y", "width", "height"]} | {"scale": 1}
            as_chosen = screenshot(tab, clip=row)
            tab.click("#basket-1")
            assert screenshot(tab, clip=row) != as_chosen, "a row looks the same, chosen or not"
            tab.mouse("mouseMoved", 0, 0)


def every_word_in_a_row_can_be_read_at_every_stage(tab):
    faint = []

    def look(stage):
        faint.extend((theme, number, stage, *it) for it in faint_words(tab, SEEN_IN_A_ROW))

    packing = [("Otis's carrots", 1), ("Pip's eggs", 2), ("Hazel's bread", 3), ("sack 1", 1)]
    for theme in ["dark", "light"]:
        for number, loads in [(6, []), (12, packing)]:
            open_in_theme(tab, f"/?puzzle={number}", theme)
            for item, basket in loads:
                tab.click(f'[aria-label="Move {item}"]')
                tab.click(f'[aria-label="basket {basket}"]')
            tab.click("#basket-0")
            look("chosen, and under the mouse")
            if loads:
                tab.click("""[aria-label="Move Pip's eggs"]""")
                look("an item in hand")
                tab.click('[aria-label="basket 2"]')
            tab.aim(1, 73)
            tab.run("window.isPaused = true")
            tab.click("#send")
            expect(len(tab.texts(".rolling")), 1)
            look("rolling")
            tab.run("window.isPaused = false")
            tab.settle()
            tab.send(1, 1, 30)
            look("two sent")
            tab.click(".retries button:last-child")
    expect(faint, [])


run(the_chosen_row_can_be_read_and_told_apart, every_word_in_a_row_can_be_read_at_every_stage)
