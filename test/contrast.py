#!/usr/bin/env python3
"""Checks what's painted in high-contrast mode, light and dark."""
import collections
import concurrent.futures
import functools
import random

from browser import contrast, open_page, paste_in, ringed_sides, show_progress, shrug, turn

TEXT = "The lazy queen buried six jars of figs. The proud judge seized a bronze plow."

open_forced = functools.partial(open_page, forced_colors="active")


def ink_test(page):
    """A test for a color that stands out from the page's ground, whether darker or lighter."""
    [ground] = page.pixels(1, 1, 1, 1)
    return lambda color: not 1 / 3 < contrast(color, ground) < 3


def ink(page, x, y, width, height):
    """The color at each place in a box that has ink."""
    is_ink, width = ink_test(page), round(width)
    return {
        (at % width, at // width): color
        for at, color in enumerate(page.pixels(x, y, width, height))
        if is_ink(color)
    }


def marks(page, selector):
    """What's painted on each of these, besides its strokes: "ring", or else the places with ink."""
    page.each(".glyph", "it.style.visibility = 'hidden'")
    page.photograph()
    page.each(".glyph", "it.style.visibility = ''")
    is_ink, found = ink_test(page), []
    for box in page.boxes(selector):
        x, y, width, height = box
        # A neighbor's ring may reach a little way in, so the middle is narrower than any sign.
        middle = (x + width / 2 - 7, y, 14, height + 3)
        is_ringed = len(ringed_sides(page, box, is_ink)) == 4
        found.append("ring" if is_ringed else set(ink(page, *middle)))
    return found


def check_the_signs(page):
    """A miss has a ring, a find and a false tap each have a mark, and the rest have nothing."""
    labels = page.each(".sign", "it.ariaLabel")
    painted = collections.defaultdict(list)
    for label, mark in zip(labels, marks(page, ".sign")):
        kind = label.partition(", ")[2]
        assert (mark == "ring") == (kind == "missed"), f"'{label}' is ringed wrongly"
        if kind != "missed":
            assert len(mark) >= 12 if kind else not mark, f"'{label}' is marked wrongly"
        painted[kind].append(mark)
    for find in painted["found"]:
        for false_tap in painted["false tap"]:
            assert len(find & false_tap) < len(find | false_tap) / 2, "two marks look alike"


def check_the_key(page):
    """Each direction's dot in the key has the color of its dots on the chart, and of no others."""
    page.photograph()
    colors = set()
    directions = page.each(".series", "it.classList[1]")
    for direction in directions:
        [(x, y, _, height)] = page.boxes(f".trend li.{direction}")
        key = collections.Counter(ink(page, x, y, 9, height).values()).most_common(1)[0][0]
        for dot in page.boxes(f".series.{direction} circle"):
            assert key in page.pixels(*dot), f"the key's {direction} dot isn't the chart's"
        colors.add(key)
    assert len(colors) == len(directions) >= 2


def check_a_pasted_text(theme):
    with open_forced((1280, 800), theme=theme) as page:
        page.type(".practice input", "jz")
        paste_in(page, TEXT)
        sample = zip("THE OX PLOWS" "THEN RETURNS", marks(page, ".sample .inscription > span"))
        assert [(sign, mark) for sign, mark in sample if mark] == [("P", "ring"), ("R", "ring")]

        page.click("#plow")
        for letter in ["T", "J", "J", None]:
            if letter:
                page.click(f".open [aria-label='{letter}']")
            turn(page)
        shrug(page)
        marked = sorted(page.each(".sign[aria-label*=', ']", "it.ariaLabel"))
        assert marked == ["J, found", "J, found", "T, false tap", "Z, missed", "Z, missed"]
        check_the_signs(page)
        show_progress(page)
        check_the_key(page)


def check_any_play(theme, size):
    """Taps a made-up tablet at random, and looks at every sign, on open, dimmed and final lines."""
    with open_forced(size, theme=theme) as page:
        page.click("#plow")
        for lines_left in reversed(range(len(page.boxes(".line")))):
            for sign in page.each(".open .sign:enabled", "it.id"):
                if random.random() < 0.5:
                    page.click(f"#{sign}")
            if lines_left == 0:
                check_the_signs(page)
            turn(page)
        shrug(page)
        check_the_signs(page)


def check_any_progress(theme):
    """Whatever Progress tells by a color or a shadow has to be there still."""
    def tally(ms):
        found, missed = (random.choices("BCDEFG", k=3) for _ in range(2))
        return {"letters": 50, "ms": ms, "found": found, "missed": missed + ["Z"]}

    scores = [
        {"return_way": way, "forward": tally(10_000), "back": tally(ms)}
        for way, ms in [("mirrored", 15_000), ("mirrored", 20_000), ("inverted", 30_000)]
    ]
    with open_forced((1280, 1200), scores, theme) as page:
        show_progress(page)
        check_the_key(page)
        for bar in page.boxes(".bar rect:not([width='0']), .gauge div:not([style$=' 0%;'])"):
            assert ink(page, *bar), "a bar can't be seen"
        is_named = page.each(".letters .stone", "it.classList.contains('hardly-noticed')")
        assert [mark == "ring" for mark in marks(page, ".letters .stone")] == is_named


def check(theme):
    check_a_pasted_text(theme)
    check_any_progress(theme)
    for size in [(390, 1000), (1280, 800)]:
        check_any_play(theme, size)


# Most of the time goes in waiting for the ox, so the themes are checked side by side.
with concurrent.futures.ThreadPoolExecutor() as pool:
    list(pool.map(check, ["light", "dark"]))
