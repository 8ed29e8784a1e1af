#!/usr/bin/env python3
"""A press that's made while a town is being dug must do nothing to that town."""
import sys
import time

sys.dont_write_bytecode = True
from chromium import chromium, expect

with chromium() as browser, browser.windows(1) as (window,):
    window.seal_r56()
    button = window.middle_of("button", "Next")
    window.slow_down(4)
    window.click(button)

    # The page itself drops a second click that comes within half a second.
    time.sleep(0.6)
    window.click(button)
    pressed_at = time.time()
    window.await_town("R57")
    assert window.first_drawn("R57") > pressed_at, "R57 opened too soon for this to show anything"
    window.slow_down(1)
    expect((window.turns(), window.texts(".advice")), (0, []), "R57's turns and hint")
    window.play("G> G> D> D> A> A> B> D> D> E> E> F> F> E> G> H< E> B> G< D> D> A> B>")
    expect(window.lamps(), 3, "R57's lamps")
