#!/usr/bin/env -S python3 -B
"""What's held stays still on the screen, with scrollbars that take up room."""
import json

from support.chromium import expect, open_tab
from support.room import flip_short_list, named, on_plan, winner

SURPRISE = named("Weight of Surprise")


def drag(tab, held, start, end, case, steps=10):
    """Expects `held` to stay still all the way, and leaves the button down."""
    before = tab.box(held)
    tab.mouse("Pressed", *start)
    for step in range(1, steps + 1):
        tab.mouse("Moved", *(a + (b - a) * step / steps for a, b in zip(start, end)))
        expect(tab.box(held), before, f"{held} at step {step} in {case}")


def ends_of(tab, slider):
    box = tab.box(slider)
    y = box["y"] + box["height"] / 2
    return (box["left"] + 8, y), (box["right"] - 8, y)


def saved_evening(tab):
    return json.loads(tab.ask("localStorage.evening"))


def fill_the_book(tab):
    """Sends Little Ivy home, copies the first three tricks, and sets every weight to 0."""
    tab.read(named("Little Ivy"), "focus()")
    tab.press("ArrowRight")
    evening = saved_evening(tab)
    evening["guests"].pop()
    for trick in evening["tricks"][:3]:
        evening["tricks"].append({**trick, "id": evening["next_id"], "name": f"{trick['name']} II"})
        evening["next_id"] += 1
    evening["weights"] = dict.fromkeys(evening["weights"], 0)
    tab.ask(f"localStorage.evening = {json.dumps(json.dumps(evening))}")
    tab.load()


def little_ivy_lands_where_she_is_taken(tab, size):
    tab.open(*size)
    tab.ask("scrollTo(0, 9000)")
    end = on_plan(tab, -60, 175)
    drag(tab, ".plan", on_plan(tab, -95, 175), end, size)
    tab.mouse("Released", *end)
    expect(saved_evening(tab)["guests"][4]["spot"], {"bearing": 300, "distance": 175}, size)


def a_slider_stays_while_eight_columns_fall_to_two(tab, size):
    tab.open(*size)
    fill_the_book(tab)
    flip_short_list(tab)
    tab.read(".weights", "scrollIntoView()")
    expect(len(tab.read(".entry", "tagName")), 8, size)
    drag(tab, SURPRISE, *ends_of(tab, SURPRISE), size)
    expect(winner(tab), ["The Wandering Olive", "50"], size)
    expect(tab.read(".entry:not(.is-winner) :is(h3, .standing, .total)", "textContent"),
           ["The Miser’s Farewell", "Runner-up", "40"], size)


def whatever_is_held_stays_still(tab, size, is_short, scroll):
    """Each drag changes the height of the verdict or the columns."""
    tab.open(*size)
    fill_the_book(tab)
    if is_short:
        flip_short_list(tab)
    slider = named("Weight of Pocket space")
    drags = [(slider, lambda: ends_of(tab, slider)),
             (".plan", lambda: (on_plan(tab, 55, 190), on_plan(tab, 170, 90))),
             (".plan", lambda: (tab.middle(named("Wedge’s start")), on_plan(tab, -60, 200))),
             (".plan", lambda: (tab.middle(".knob"), on_plan(tab, -60, 200)))]
    for held, route in drags:
        tab.ask(f"scrollTo(0, {scroll})")
        tab.ask(f"scrollBy(0, {min(0, route()[0][1] - 20)})")  # As far as leaves it in reach.
        start, end = route()
        saved = saved_evening(tab)
        drag(tab, held, start, end, (size, is_short, scroll), steps=4)
        tab.mouse("Released", *end)
        expect(saved_evening(tab) != saved, True, f"a change by {held} in {size}")
        if held != slider:
            tab.read(".history button:first-child", "click()")


with open_tab() as tab:
    for size in [(2560, 1300), (1080, 1400)]:
        little_ivy_lands_where_she_is_taken(tab, size)
    for size in [(1080, 1800), (1280, 1400)]:
        a_slider_stays_while_eight_columns_fall_to_two(tab, size)
    for size in [(800, 1500), (1080, 1400), (1280, 1700), (2560, 2000)]:
        for is_short in [False, True]:
            for scroll in [0, 9000]:
                whatever_is_held_stays_still(tab, size, is_short, scroll)
