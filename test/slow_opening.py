#!/usr/bin/env python3
"""One window plays while another is opening a dug town, and none of that may be lost."""
import sys

sys.dont_write_bytecode = True
from chromium import becomes_true, chromium, expect

with chromium() as browser, browser.windows(2) as (player, opener):
    player.open("1")
    player.play("B>")
    before = player.stored()
    opener.slow_down(12)
    opener.begin_opening("R57")

    # Two saves in the same instant can clash, so this lets any that the opening begins with go by.
    becomes_true(2, lambda: player.stored() != before)
    player.play("A>")
    opener.await_town("R57")
    opener.slow_down(1)
    player.open("1")
    expect((player.turns(), player.lamps()), (2, 3), "town 1's turns and lamps")
