#!/usr/bin/env -S python3 -B
"""What's held stays still on the screen, with scrollbars that take up room."""
import json

from support.chromium import expect, open_tab
from support.room import flip_short_list, named, on_plan, winner

SURPRISE = named("Weight of Surprise")


def drag(tab, held, start, end, case, steps=10):
    """Expects `held` to stay still all the way, and leaves the button down."""
    before = tab.box(held)
    tab.mouse("Pressed", *start)
    for step in range(1, steps + 1):
        tab.mouse("Moved", *(a + (b - a) * step / steps for a, b in zip(start, end)))
        expect(tab.box(held), before, f"{held} at step {step} in {case}")


def ends_of(tab, slider):
    box = tab.box(slider)
    y = box["y"] + box["height"] / 2
    return (box["left"] + 8, y), (box["right"] - 8, y)


def saved_evening(tab):
    return json.loads(tab.ask("localStorage.evening"))


def fill_the_book(tab):
    """Sends Little Ivy home, copies the first three tricks, and sets every weight to 0."""
    tab.read(named("Little Ivy"), "focus()")
    tab.press("ArrowRight")
    evening = saved_evening(tab)
    evening["guests"].pop()
    for trick in evening["tricks"][:3]:
        evening["tricks"].append({**trick, "id": evening["next_id"], "name": f"{trick['name']} II"})
        evening["next_id"] += 1
    evening["weights"] = dict.fromkeys(evening["weights"], 0)
    tab.ask(f"localStorage.evening = {json.dumps(json.dumps(evening))}")
    tab.load()


def little_ivy_lands_where_she_is_taken(tab, size):
    tab.open(*size)
    tab.ask("scrollTo(0, 9000)")
    end = on_plan(tab, -60, 175)
    drag(tab, ".plan", on_plan(tab, -95, 175), end, size)
    tab.mouse("Released", *end)
    expect(saved_evening(tab)["guests"][4]["spot"], {"bearing": 300, "distance": 175}, size)


def a_slider_stays_while_eight_columns_fall_to_two(tab, size):
    tab.open(*size)
    fill_the_book(tab)
    flip_short_list(tab)
    tab.read(".weights", "scrollIntoView()")
    expect(len(tab.read(".entry", "tagName")), 8, size)
    drag(tab, SURPRISE, *ends_of(tab, SURPRISE), size)
    expect(winner(tab), ["The Wandering Olive", "50"], size)
    expect(tab.read(".entry:not(.is-winner) :is(h3, .standing, .total)", "textContent"),
           ["The Miser’s Farewell", "Runner-up", "40"], size)


with open_tab() as tab:
    for size in [(2560, 1300), (1080, 1400)]:
        little_ivy_lands_where_she_is_taken(tab, size)
    for size in [(1080, 1800), (1280, 1400)]:
        a_slider_stays_while_eight_columns_fall_to_two(tab, size)
