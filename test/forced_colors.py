#!/usr/bin/env -S python3 -B
"""Reads the page's pictures back from the screen, in a dark and a light high-contrast theme."""
from collections import Counter

from chromium import open_page

# These are WCAG's least contrasts.
SHAPE, TEXT = 3, 4.5


def luminance(color):
    red, green, blue = (c / 3294.6 if c <= 10 else ((c + 14.025) / 269.025) ** 2.4 for c in color)
    return 0.2126 * red + 0.7152 * green + 0.0722 * blue


def contrast(one, other):
    darker, lighter = sorted([luminance(one), luminance(other)])
    return (lighter + 0.05) / (darker + 0.05)


def commonest(rows):
    return Counter(color for row in rows for color in row).most_common(1)[0][0]


class Shape:
    """A bar or a step, as it's drawn."""

    def __init__(self, found, rows, paper):
        self.name, self.classes, self.rows, self.paper = found["name"], found["classes"], rows, paper
        self.fill = commonest(rows)

    def is_inked(self, colors):
        return any(contrast(color, self.paper) >= SHAPE for color in colors)

    def shows_its_extent(self):
        """It has both ends, and a top edge between them, which may be dashed."""
        top = [self.is_inked(column) for column in zip(*self.rows[:2])]
        return (sum(top) >= 0.3 * len(top)
                and self.is_inked(color for row in self.rows for color in row[:2])
                and self.is_inked(color for row in self.rows for color in row[-2:]))


def shapes_in(tab, picture, selector=".bar"):
    found = tab.call(
        """(picture, selector) => {
          const whole = document.querySelector(picture)
          whole.scrollIntoView({ block: "nearest" })
          const edges = element => {
            const { left, top, right, bottom } = element.getBoundingClientRect()
            return [left + scrollX, top + scrollY, right + scrollX, bottom + scrollY].map(Math.round)
          }
          return {
            edges: edges(whole),
            shapes: [...whole.querySelectorAll(selector)].map(it => ({
              name: it.ariaLabel ?? it.textContent, classes: [...it.classList], edges: edges(it),
            })),
          }
        }""", picture, selector)
    x, y, right, bottom = found["edges"]
    screen = tab.pixels(x, y, right - x, bottom - y)

    def within(left, top, right, bottom):
        return [row[left - x:right - x] for row in screen[top - y:bottom - y]]

    paper = tab.pixels(0, y, 1, 1)[0][0]
    return [Shape(shape, within(*shape["edges"]), paper) for shape in found["shapes"]]


def drawn(shapes):
    return [shape.name for shape in shapes if shape.shows_its_extent()]


def stand_out(shapes, letters):
    chosen = [shape for shape in shapes if shape.name[0] in letters]
    return all(contrast(one.fill, other.fill) >= SHAPE
               for one in chosen for other in shapes if other not in chosen)


def a_card_the_picks_and_the_proof_have_bars(tab):
    tab.press("Is it right?")
    tab.press("Keep it in my notebook")
    tab.wait_for(".entry")
    card = shapes_in(tab, ".entry .rows")
    assert drawn(card) == ["A, 0 to 1", "B, 0 to 2", "C, 1 to 2"], drawn(card)
    assert stand_out(card, "B")

    tab.press("Pick for me")
    tab.wait_for(".picker", "On to the proof")
    choices = shapes_in(tab, ".picker", ".timeline > .track .bar")
    assert [name[0] for name in drawn(choices)] == list("ABCDEFGHIJ"), drawn(choices)
    assert stand_out(choices, "BDGJ")

    tab.press("On to the proof")
    tab.wait_for(".stage", "Step 1 of 10")
    for lane, letters in [("rule", "ACFH"), ("yours", "BDGJ")]:
        pieces = drawn(shapes_in(tab, ".stage", f".lane-{lane} .bar"))
        assert [name[0] for name in pieces] == list(letters), pieces


for scheme in ["dark", "light"]:
    media = {"forced-colors": "active", "prefers-color-scheme": scheme, "prefers-reduced-motion": "reduce"}
    with open_page(1280, 900, media) as tab:
        a_card_the_picks_and_the_proof_have_bars(tab)
