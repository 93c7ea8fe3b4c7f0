"""Finds and reads back the parts of the page, for the scripts that hold them."""
import math


def named(label):
    return f'[aria-label="{label}"]'


def value_of(tab, label):
    [text] = tab.read(named(label), "ariaValueText")
    return text


def winner(tab):
    return tab.read(".is-winner h3, .is-winner .total", "textContent")


def flip_short_list(tab):
    tab.read(".short-list input", "click()")


def on_plan(tab, bearing, distance):
    """Where a spot of the room is in the window just now."""
    box = tab.box(".plan")
    scale, angle = box["width"] / 670, math.radians(bearing)
    return (box["x"] + (335 + distance * math.sin(angle)) * scale,
            box["y"] + (255 - distance * math.cos(angle)) * scale)
