#!/usr/bin/env -S python3 -B
"""A press that ends where it began leaves its piece where it was, with scrollbars that take room."""
from support.chromium import expect, open_tab
from support.room import flip_short_list, named, on_plan, value_of, winner


def click_with_tremor(tab, x, y):
    for kind, aside in [("Pressed", 0), ("Moved", 1), ("Moved", 0), ("Released", 0)]:
        tab.mouse(kind, x + aside, y)


def a_click_moves_neither_the_uncle_nor_the_arrow(tab, size):
    tab.open(*size)
    flip_short_list(tab)
    tab.read(named("Uncle Ray"), "focus()")
    for _ in range(4):
        tab.press("ArrowRight")
    tab.press("ArrowLeft", shift=True)
    saved = tab.ask("localStorage.evening")

    click_with_tremor(tab, *on_plan(tab, 74, 190))
    expect(value_of(tab, "Uncle Ray"), "74° right, 1.9 m away", size)
    expect(winner(tab), ["The Miser’s Farewell", "72"], size)
    click_with_tremor(tab, *tab.middle(".knob"))
    expect(value_of(tab, "Your facing"), "Facing the hearth", size)
    expect(tab.ask("localStorage.evening"), saved, size)


def no_press_that_comes_back_moves_a_piece(tab, width, is_short, spare):
    """The window is `spare` pixels taller than the page, so a scrollbar is about to come or go."""
    tab.open(width, 600)
    if is_short:
        flip_short_list(tab)
    tab.resize(width, round(tab.box("html")["height"]) + spare)
    for piece in [".guest .head", ".handle path", ".knob", ".magician circle"]:
        box = tab.read(piece, "getBoundingClientRect().toJSON()")[0]
        x, y = box["x"] + box["width"] / 2, box["y"] + box["height"] / 2
        for detour in [(x + 1, y), on_plan(tab, 100, 200), on_plan(tab, -40, 150)]:
            for kind, point in [("Pressed", (x, y)), ("Moved", detour), ("Moved", (x, y)),
                                ("Released", (x, y))]:
                tab.mouse(kind, *point)
            can_undo = not tab.read(".history button", "disabled")[0]
            expect(can_undo, False, f"a change by {piece} in {width, is_short, spare}")


with open_tab() as tab:
    for size in [(1080, 1800), (1400, 1700), (3840, 2000)]:
        a_click_moves_neither_the_uncle_nor_the_arrow(tab, size)
    for width in [800, 1400]:
        for is_short in [False, True]:
            for spare in [-10, 10]:
                no_press_that_comes_back_moves_a_piece(tab, width, is_short, spare)
