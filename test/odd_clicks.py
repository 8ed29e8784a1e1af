#!/usr/bin/env python3
"""Clicks that a page test can't make: the middle button's, a screen reader's and a triple one."""
import sys
import time

sys.dont_write_bytecode = True
from chromium import chromium, expect


def click(window, point, button="left", count=1):
    for kind in ["mousePressed", "mouseReleased"]:
        window.call("Input.dispatchMouseEvent", type=kind, button=button, clickCount=count, **point)
    window.await_frames()


def check_buttons(window):
    middle = window.middle_of("#stone-1")
    right_side = {"x": middle["x"] + 25, "y": middle["y"]}
    for button, turns in [("right", 0), ("middle", 0), ("left", 1)]:
        click(window, right_side, button)
        expect(window.turns(), turns, f"the turns after the {button} button")


def click_with_no_press(window, stone):
    window.evaluate(f"""document.querySelector('[aria-label="Stone {stone}"]')
        .dispatchEvent(new PointerEvent("click", {{ bubbles: true, cancelable: true }}))""")
    window.await_frames()


def check_screen_reader(window):
    click_with_no_press(window, "A")
    expect(window.texts(".message"), ["Stone A won't turn. B has solid rock in its way."], "A")
    for stone in "BA":
        click_with_no_press(window, stone)
    expect((window.turns(), window.lamps()), (2, 3), "the turns and lamps after B and A")


def check_triple_click(window):
    window.play("B> A>")
    onward = window.middle_of("button", "Next")
    click(window, onward)
    window.await_town("2")

    # Stet itself drops the second of these, but not the third.
    for count in [2, 3]:
        time.sleep(0.3)
        click(window, onward, count=count)
    expect(window.texts(".advice"), [], "the hints after a triple click on Next")
    click(window, onward)
    expect(len(window.texts(".advice")), 1, "the hints after a click of its own")


with chromium() as browser:
    for check in [check_buttons, check_screen_reader, check_triple_click]:
        with browser.windows(1) as (window,):
            window.open("1")
            check(window)
