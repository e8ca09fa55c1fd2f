#!/usr/bin/env -S python3 -B
"""Coming back to a page that the browser has kept in its back/forward cache."""
from chromium import expect, run

HONEY, BREAD = 0, 1  # These are puzzle 2's baskets.
SPYGLASS = ".spyglass input"


def open_first(tab, address):
    tab.visit(address)
    tab.run("window.isFirstLoad = true")


def go(tab, step):
    history = tab.call("Page.getNavigationHistory")
    entry = history["entries"][history["currentIndex"] + step]
    tab.call("Page.navigateToHistoryEntry", entryId=entry["id"])
    tab.wait_until(f"location.href == '{entry['url']}'")


def go_back_twice(tab):
    go(tab, -1)
    go(tab, -1)
    assert tab.run("window.isFirstLoad"), "the page was loaded anew, and not from the cache"


def aim(tab):
    return tab.sliders() + tab.texts(".choice[aria-pressed=true] .order")


def awards(tab):
    return tab.texts("li:has(.earned)")


def saved_acorns(tab):
    return len(tab.texts("nav a[href='?puzzle=2'] .earned"))


def send_bread_and_load_again(tab):
    open_first(tab, "/?puzzle=2")
    tab.click(SPYGLASS)
    tab.send(BREAD, 12, 72)
    tab.visit("/?market=17")
    tab.click("nav a[href='?puzzle=2']")


def later_pushes_still_hang(tab):
    open_first(tab, "/?puzzle=10")
    tab.send(2, 13, 79)
    tab.call("Page.navigate", url=tab.site.replace("127.0.0.1", "localhost") + "/icon.svg")
    tab.wait_until("location.hostname == 'localhost'")
    tab.visit("/?puzzle=10")
    tab.send(1, 14, 77)
    tab.send(3, 4, 34)
    go_back_twice(tab)
    expect((tab.spots(), aim(tab)[0]), ([3432, 2638, 1861], "notch 4"))
    tab.call("Input.dispatchKeyEvent", type="keyDown", key="ArrowUp", code="ArrowUp")
    tab.run("window.isFirstLoad = false")
    tab.call("Page.reload")
    tab.wait_until("window.isFirstLoad === undefined && document.querySelector('.sling')")
    expect((tab.spots(), aim(tab)[0]), ([3432, 2638, 1861], "notch 5"))


def a_later_take_back_still_counts(tab):
    send_bread_and_load_again(tab)
    tab.send(HONEY, 11, 30)
    tab.click("""[aria-label="Bring back Fern's honey"]""")
    go_back_twice(tab)
    expect((tab.spots(), aim(tab)), ([2991], ["notch 11", "strength 30", "Fern's honey"]))
    tab.send(HONEY, 11, 44)
    expect(tab.spots(), [2991, 1408])
    expect((awards(tab), saved_acorns(tab)), (["Every order in reach", "Judged by eye"], 2))


def a_later_look_still_counts(tab):
    send_bread_and_load_again(tab)
    tab.click(SPYGLASS)
    tab.aim(12, 44)
    go_back_twice(tab)
    expect(tab.each(SPYGLASS, "it.checked"), [False])
    tab.send(HONEY, 11, 44)
    expect(awards(tab), ["Every order in reach", "No basket taken back"])


def a_round_since_started_over_opens_afresh(tab):
    send_bread_and_load_again(tab)
    tab.click(".retries button:last-child")
    go_back_twice(tab)
    expect(tab.spots(), [])


def a_round_since_won_opens_afresh(tab):
    send_bread_and_load_again(tab)
    tab.send(HONEY, 11, 44)
    go_back_twice(tab)
    expect((tab.spots(), saved_acorns(tab)), ([], 3))


def forward_shows_what_was_changed_after_back(tab):
    open_first(tab, "/?puzzle=2")
    tab.send(BREAD, 12, 72)
    tab.visit("/?puzzle=2&again")
    tab.run("window.isSecondLoad = true")
    go(tab, -1)
    tab.send(HONEY, 11, 30)
    go(tab, 1)
    expect((tab.run("window.isSecondLoad"), tab.spots()), (True, [2991, 739]))


run(
    later_pushes_still_hang,
    a_later_take_back_still_counts,
    a_later_look_still_counts,
    a_round_since_started_over_opens_afresh,
    a_round_since_won_opens_afresh,
    forward_shows_what_was_changed_after_back,
)
