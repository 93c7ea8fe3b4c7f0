#!/usr/bin/env -S python3 -B
"""A press that ends where it began leaves its piece where it was, with scrollbars that take room."""
from support.chromium import expect, open_tab
from support.room import flip_short_list, named, on_plan, value_of, winner


def click_with_tremor(tab, x, y):
    for kind, aside in [("Pressed", 0), ("Moved", 1), ("Moved", 0), ("Released", 0)]:
        tab.mouse(kind, x + aside, y)


def a_click_moves_neither_the_uncle_nor_the_arrow(tab, size):
    tab.open(*size)
    flip_short_list(tab)
    tab.read(named("Uncle Ray"), "focus()")
    for _ in range(4):
        tab.press("ArrowRight")
    tab.press("ArrowLeft", shift=True)
    saved = tab.ask("localStorage.evening")

    click_with_tremor(tab, *on_plan(tab, 74, 190))
    expect(value_of(tab, "Uncle Ray"), "74° right, 1.9 m away", size)
    expect(winner(tab), ["The Miser’s Farewell", "72"], size)
    click_with_tremor(tab, *tab.middle(".knob"))
    expect(value_of(tab, "Your facing"), "Facing the hearth", size)
    expect(tab.ask("localStorage.evening"), saved, size)


with open_tab() as tab:
    for size in [(1080, 1800), (1400, 1700), (3840, 2000)]:
        a_click_moves_neither_the_uncle_nor_the_arrow(tab, size)
