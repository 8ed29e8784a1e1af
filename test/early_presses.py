#!/usr/bin/env python3
"""A press that's made while a town is being dug must do nothing to that town."""
import sys
import time

sys.dont_write_bytecode = True
from chromium import chromium, expect

SOLUTION = "G> G> D> D> A> A> B> D> D> E> E> F> F> E> G> H< E> B> G< D> D> A> B>"

# Presses could cancel each other out, so this counts the saves that they lead to.
COUNT_SAVES = """{
    window.saves = 0
    const write = Storage.prototype.setItem
    Storage.prototype.setItem = function (key, text) {
        if (key == "progress") saves++
        write.call(this, key, text)
    }
}"""


def choose_r57(window, way):
    """Returns as the digging begins, with the point that was pressed."""
    if way == "map":
        window.play("t")
    point = window.middle_of(".town", "R57") if way == "map" else window.middle_of("button", "Next")
    window.evaluate(COUNT_SAVES)
    window.slow_down(6)
    window.click(point)

    # The page itself drops a second click that comes within half a second.
    time.sleep(0.6)
    return point


def await_r57(window):
    pressed_at = time.time()
    window.await_town("R57")
    assert window.first_drawn("R57") > pressed_at, "R57 opened too soon for this to show anything"
    window.slow_down(1)


def check_second_click(window):
    window.seal_r56()
    window.click(choose_r57(window, "Next"))
    await_r57(window)

    # Nor has the click put the focus on Hint.
    window.play("Enter")
    expect((window.turns(), window.texts(".advice")), (0, []), "R57's turns and hint")
    window.play(SOLUTION)
    expect(window.lamps(), 3, "R57's lamps")


def click_each(window, points):
    for point in points:
        window.click(point)


def tap_each(window, points):
    for point in points:
        window.tap(point)


def drag_each(window, points):
    for point in points:
        window.mouse("mousePressed", {"x": point["x"], "y": point["y"] - 20})
        window.mouse("mouseMoved", {"x": point["x"] + 20, "y": point["y"]})
        window.mouse("mouseReleased", {"x": point["x"] + 20, "y": point["y"]})


def press_each_key(window, _):
    for key in ["h", "u", "r", "t"] + ["Tab", "Enter", " ", "ArrowLeft"] * 16:
        window.press(key)


def check_every_control(window, way, press):
    # With a turn made, Undo and Restart can be pressed too.
    window.open("R57")
    window.play("G>")
    points = [window.middle_of(f"#stone-{stone}") for stone in range(8)]
    points += [window.middle_of("button", name) for name in ["Hint", "Undo", "Restart", "Towns"]]
    shown = window.texts(".panel, dialog")
    window.seal_r56()
    choose_r57(window, way)
    press(window, points)
    await_r57(window)

    # The one save is of the visit.
    case = f"{press.__name__} after {way}"
    expect((window.evaluate("saves"), window.texts(".panel, dialog")), (1, shown), case)
    window.click(window.middle_of("button", "Hint"))
    window.await_frames()
    expect([it[-15:] for it in window.texts(".advice")], ["takes 22 turns."], f"a hint after {case}")


with chromium() as browser:
    with browser.windows(1) as (window,):
        check_second_click(window)
    for way, press in [
        ("Next", click_each), ("map", tap_each), ("map", drag_each), ("Next", press_each_key)
    ]:
        with browser.windows(1) as (window,):
            check_every_control(window, way, press)
