#!/usr/bin/env python3
"""Clicks that a page test can't make: the mouse's middle button, and a screen reader's."""
import sys

sys.dont_write_bytecode = True
from chromium import chromium, expect


def check_buttons(window):
    middle = window.middle_of("#stone-1")
    right_side = {"x": middle["x"] + 25, "y": middle["y"]}
    for button, turns in [("right", 0), ("middle", 0), ("left", 1)]:
        for kind in ["mousePressed", "mouseReleased"]:
            window.call("Input.dispatchMouseEvent", type=kind, button=button, clickCount=1, **right_side)
        window.await_frames()
        expect(window.turns(), turns, f"the turns after the {button} button")


def click_with_no_press(window, stone):
    window.evaluate(f"""document.querySelector('[aria-label="Stone {stone}"]')
        .dispatchEvent(new PointerEvent("click", {{ bubbles: true, cancelable: true }}))""")
    window.await_frames()


def check_screen_reader(window):
    click_with_no_press(window, "A")
    expect(window.texts(".message"), ["Stone A won't turn. B has solid rock in its way."], "A")
    for stone in "BA":
        click_with_no_press(window, stone)
    expect((window.turns(), window.lamps()), (2, 3), "the turns and lamps after B and A")


with chromium() as browser:
    for check in [check_buttons, check_screen_reader]:
        with browser.windows(1) as (window,):
            window.open("1")
            check(window)
