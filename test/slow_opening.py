#!/usr/bin/env python3
"""One window plays while another is opening a dug town, and none of that may be lost."""
import sys
import time

sys.dont_write_bytecode = True
from chromium import becomes_true, chromium, expect


# Each of these gets a window ready, and returns the step that begins to open R57.
def by_link(opener):
    return lambda: opener.begin_opening("R57")


def by_map(opener):
    opener.open("R57")
    opener.open("3")
    opener.play("t")
    town = opener.middle_of(".town", "R57")
    return lambda: opener.click(town)


def by_next(opener):
    opener.seal_r56()
    button = opener.middle_of("button", "Next")
    return lambda: opener.click(button)


def check(way, player, opener):
    begin = way(opener)
    player.open("1")
    player.play("B>")
    before = player.saved()
    opener.slow_down(12)
    begin()

    # Two saves in the same instant can clash, so this lets any that the opening begins with go by.
    becomes_true(2, lambda: player.saved() != before)

    # That leaves lamps in town 1, and in town 2 a turn, a hint and a game that's put aside.
    player.play("A> n A< B> r A> h")
    played, played_at = player.saved(), time.time()
    opener.await_town("R57")
    assert opener.first_drawn("R57") > played_at, "R57 opened too soon for this to show anything"
    opener.slow_down(1)
    opener.play("t")
    player.await_frames()
    expect((player.turns(), len(player.texts(".hint"))), (1, 1), f"{way.__name__}, town 2")
    expect(dict(played["lamps"]).get(1), 3, f"{way.__name__}, town 1's lamps")
    for name in ["attempts", "put_aside", "lamps"]:
        for window in [player, opener]:
            kept = dict(window.saved()[name])
            lost = [town for town, entry in played[name] if kept.get(town) != entry]
            expect(lost, [], f"{way.__name__}, the towns that lost their {name}")

    lit = sum(lamps for _, lamps in played["lamps"])
    expect(opener.texts(".total"), [f"{lit} lamps lit"], f"{way.__name__}, the opener's map")


with chromium() as browser:
    for way in [by_link, by_map, by_next]:
        with browser.windows(2) as windows:
            check(way, *windows)
