#!/usr/bin/env -S python3 -B
"""Reads the page's pictures back from the screen, in a dark and a light high-contrast theme."""
import re
from collections import Counter

from chromium import open_page

# These are WCAG's least contrasts.
SHAPE, TEXT = 3, 4.5


def luminance(color):
    red, green, blue = (c / 3294.6 if c <= 10 else ((c + 14.025) / 269.025) ** 2.4 for c in color)
    return 0.2126 * red + 0.7152 * green + 0.0722 * blue


def contrast(one, other):
    darker, lighter = sorted([luminance(one), luminance(other)])
    return (lighter + 0.05) / (darker + 0.05)


def commonest(rows):
    return Counter(color for row in rows for color in row).most_common(1)[0][0]


class Shape:
    """A bar or a step, as it's drawn."""

    def __init__(self, name, classes, rows, labels, paper):
        self.name, self.classes, self.rows, self.labels, self.paper = name, classes, rows, labels, paper
        self.fill = commonest(rows)

    def is_inked(self, colors):
        return any(contrast(color, self.paper) >= SHAPE for color in colors)

    def shows_its_extent(self):
        """It has both ends, and a top edge between them, which may be dashed."""
        top = [self.is_inked(column) for column in zip(*self.rows[:2])]
        return (sum(top) >= 0.3 * len(top)
                and self.is_inked(color for row in self.rows for color in row[:2])
                and self.is_inked(color for row in self.rows for color in row[-2:]))

    def can_be_read(self):
        """Its letter and its weight lie straight on its fill, and contrast with that."""
        return all(commonest(label) == self.fill
                   and any(contrast(color, self.fill) >= TEXT for row in label for color in row)
                   for label in self.labels)


def paper_of(tab):
    color = tab.call("() => getComputedStyle(document.body).backgroundColor")
    return tuple(map(int, re.findall(r"\d+", color)[:3]))


def shapes_in(tab, picture, selector=".bar"):
    found = tab.call(
        """(picture, selector) => {
          const whole = document.querySelector(picture)
          whole.scrollIntoView({ block: "nearest" })
          const edges = element => {
            const { left, top, right, bottom } = element.getBoundingClientRect()
            return [left + scrollX, top + scrollY, right + scrollX, bottom + scrollY].map(Math.round)
          }
          return {
            edges: edges(whole),
            shapes: [...whole.querySelectorAll(selector)].filter(it => !it.closest(".gone")).map(it => ({
              name: it.ariaLabel ?? it.textContent, classes: [...it.classList], edges: edges(it),
              labels: [...it.children].filter(label => label.checkVisibility()).map(edges),
            })),
          }
        }""", picture, selector)
    x, y, right, bottom = found["edges"]
    screen = tab.pixels(x, y, right - x, bottom - y)

    def within(left, top, right, bottom):
        return [row[left - x:right - x] for row in screen[top - y:bottom - y]]

    paper = paper_of(tab)
    return [Shape(shape["name"], shape["classes"], within(*shape["edges"]),
                  [within(*label) for label in shape["labels"]], paper)
            for shape in found["shapes"]]


def drawn(shapes):
    return [shape.name for shape in shapes if shape.shows_its_extent()]


def stand_out(shapes, letters):
    chosen = [shape for shape in shapes if shape.name[0] in letters]
    return all(contrast(one.fill, other.fill) >= SHAPE
               for one in chosen for other in shapes if other not in chosen)


def a_card_the_picks_and_the_proof_have_bars(tab):
    tab.press("Is it right?")
    tab.press("Keep it in my notebook")
    tab.press("Dismiss")
    card = shapes_in(tab, ".entry .rows")
    assert drawn(card) == ["A, 0 to 1", "B, 0 to 2", "C, 1 to 2"], drawn(card)
    assert stand_out(card, "B")

    tab.press("Pick for me")
    tab.wait_for(".picker", "On to the proof")
    choices = shapes_in(tab, ".picker", ".timeline > .track .bar")
    assert [name[0] for name in drawn(choices)] == list("ABCDEFGHIJ"), drawn(choices)
    assert stand_out(choices, "BDGJ")

    tab.press("On to the proof")
    tab.wait_for(".stage", "Step 1 of 10")
    for lane, letters in [("rule", "ACFH"), ("yours", "BDGJ")]:
        pieces = drawn(shapes_in(tab, ".stage", f".lane-{lane} .bar"))
        assert [name[0] for name in pieces] == list(letters), pieces


def faults_in(tab, place):
    """Whatever can't be made out in the pictures that are there, which have to be some."""
    count = tab.call(
        """place => {
          const pictures = document.querySelectorAll(`${place} .timeline`)
          pictures.forEach((it, at) => { it.dataset.picture = at })
          return pictures.length
        }""", place)
    assert count > 0, place
    for at in range(count):
        bars = shapes_in(tab, f"{place} [data-picture='{at}']")
        idle = [bar for bar in bars if "tone-idle" in bar.classes]
        for bar in bars:
            if not bar.shows_its_extent():
                yield f"{place} {at}: {bar.name} has no bar"
            if not bar.can_be_read():
                yield f"{place} {at}: {bar.name} can't be read"
            if bar not in idle and any(contrast(bar.fill, other.fill) < SHAPE for other in idle):
                yield f"{place} {at}: {bar.name} doesn't stand out"


def faults_all_over(tab):
    """This carries on from the proof's first step."""
    for step in range(2, 11):
        tab.press("Next step")
        tab.wait_for(".stage", f"Step {step} of 10")
        yield from faults_in(tab, ".stage")

    tab.press("Make B heavier")
    tab.wait_for(".exhibit s", "Earliest finish, with weights")
    for place in ["#shortcuts", "#choosing", "#weights", "#remedy", "#own", "#notebook"]:
        yield from faults_in(tab, place)

    steps = shapes_in(tab, ".staircase", ".stair")
    assert len(steps) == 25
    for hour, step in enumerate(steps):
        if not step.shows_its_extent():
            yield f"the staircase has no step at {hour}"

    tab.press("Try the swap")
    for caption in ["Borrow a best answer", "The swaps stop"]:
        tab.wait_for("dialog", caption)
        yield from faults_in(tab, "dialog")
        tab.press("Next", within="dialog")
    tab.press("Close", within="dialog")

    # A trimming that has ended stays still.
    tab.press("Trim it to its essentials", within="#weights")
    tab.wait_for("dialog .kind")
    yield from faults_in(tab, "dialog")


for scheme, width, height in [("dark", 1000, 800), ("light", 375, 700)]:
    media = {"forced-colors": "active", "prefers-color-scheme": scheme, "prefers-reduced-motion": "reduce"}
    with open_page(width, height, media) as tab:
        a_card_the_picks_and_the_proof_have_bars(tab)
        faults = list(faults_all_over(tab))
        assert not faults, f"{len(faults)} faults, {scheme} at {width} wide:\n" + "\n".join(faults)
