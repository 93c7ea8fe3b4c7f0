#!/usr/bin/env -S python3 -B
"""A double tap is timed by when the finger came down, however late the page hears of it."""
import time

from support.chromium import expect, open_tab

REVISE = '[aria-label="Revise The Miser’s Farewell"]'


def ratings_after_two_taps(tab, size, pause, delay=0.0):
    tab.open(*size, is_phone=True)
    tab.ask("scrollTo(0, 9000)")
    x, y = tab.middle(REVISE)
    first = time.time()
    for moment, heard in [(first, first), (first + pause, first + pause + delay)]:
        time.sleep(max(0.0, heard - time.time()))
        for kind, points in [("touchStart", [{"x": x, "y": y}]), ("touchEnd", [])]:
            tab.call("Input.dispatchTouchEvent", type=kind, touchPoints=points, timestamp=moment)
    return tab.read(".ratings input", "valueAsNumber")


with open_tab() as tab:
    for size in [(390, 800), (360, 740)]:
        for pause in [0.15, 0.4]:
            expect(ratings_after_two_taps(tab, size, pause), [4, 3, 5, 5], f"{pause} s at {size}")

    expect(ratings_after_two_taps(tab, (390, 800), 0.15, delay=1.0), [4, 3, 5, 5], "a slow phone")
    expect(ratings_after_two_taps(tab, (390, 800), 0.47), [4, 3, 5, 5], "just under half a second")
    expect(ratings_after_two_taps(tab, (390, 800), 0.53), [4, 3, 5, 2], "just over half a second")
