#!/usr/bin/env -S python3 -B
"""Swiping on the picture, on a phone whose page has been pinched larger."""
from chromium import expect, run


def open_phone(tab, address):
    tab.resize(390, 800, is_phone=True)
    tab.visit(address)


def pinch(tab, start, end):
    """Moves two fingers on the picture, from one distance apart to another."""
    x, y = 195, tab.middle(".sling")[1]
    tab.touch(*[((x + side * start / 2, y), (x + side * end / 2, y)) for side in (-1, 1)])
    return tab.run("visualViewport.scale")


def swipe(tab, start, across, down=0):
    """Returns how far the view has moved to the right."""
    before = tab.run("visualViewport.pageLeft")
    tab.touch((start, (start[0] + across, start[1] + down)))
    return tab.run("visualViewport.pageLeft") - before


def swipe_left(tab):
    return swipe(tab, (300, tab.middle(".sling")[1]), -100)


def tap(tab, target):
    tab.each(target, "it.scrollIntoView({block: 'nearest', inline: 'nearest'})")
    tab.draw()
    place = tab.middle(target)
    tab.touch((place, place))


def a_swipe_moves_the_view_until_the_page_is_back_to_size(tab):
    open_phone(tab, "/?puzzle=2")
    expect(round(pinch(tab, 100, 170) * 2) / 2, 1.5)
    has_moved = swipe_left(tab) > 20
    expect((has_moved, tab.spots(), tab.sliders()[1]), (True, [], "strength 40"))
    tap(tab, "#send")
    tab.settle()
    expect(tab.spots(), [1294])
    tap(tab, ".retries button:last-child")
    tab.run("scrollTo(0, 0)")
    tab.each(".sling", "it.scrollIntoView({block: 'nearest'})")
    expect((pinch(tab, 250, 60), tab.spots()), (1, []))
    swipe_left(tab)
    expect(len(tab.spots()), 1)


def no_swipe_changes_the_game_even_for_a_moment(tab):
    for scale in [1.05, 1.5, 3]:
        open_phone(tab, "/?puzzle=3")
        tab.call("Emulation.setPageScaleFactor", pageScaleFactor=scale)
        tab.draw()
        tab.run("window.changes = 0; new MutationObserver(() => changes++).observe("
                "document.querySelector('main'), {subtree: true, attributes: true, "
                "childList: true, characterData: true})")
        for target in [".spare", ".hooked", ".ring", ".sling"]:
            for way in [(-18, 0), (-60, 0), (-40, 30), (-40, -30), (60, 0), (0, 40), (0, -40)]:
                tab.each(target, "it.scrollIntoView({block: 'center', inline: 'center'})")
                tab.draw()
                swipe(tab, tab.middle(target), *way)
                expect((scale, target, way, tab.run("changes")), (scale, target, way, 0))


def a_tap_still_chooses_and_a_mouse_still_sends(tab):
    open_phone(tab, "/?puzzle=3")
    pinch(tab, 100, 170)
    tap(tab, ".spare")
    expect(tab.texts(".choice[aria-pressed=true] .order"), ["Sid's pumpkin"])
    x, y = 220, tab.middle(".sling")[1]
    for deed, across in [("mousePressed", 0), ("mouseMoved", -60), ("mouseReleased", -60)]:
        tab.mouse(deed, x + across, y)
    tab.draw()
    expect(len(tab.spots()), 1)


run(
    a_swipe_moves_the_view_until_the_page_is_back_to_size,
    no_swipe_changes_the_game_even_for_a_moment,
    a_tap_still_chooses_and_a_mouse_still_sends,
)
