#!/usr/bin/env python3
"""Checks what's painted in ordinary colors. No check here rests on a hue."""
import contextlib

from browser import (
    contrast, luminance, open_page, paste_in, ringed_sides, show_progress, shrug, turn,
)


def ground_of(page, box):
    """The color in a box that's of median lightness."""
    colors = sorted(page.pixels(*box), key=luminance)
    return colors[len(colors) // 2]


def contrasts(page, box, ground):
    return [contrast(color, ground) for color in page.pixels(*box)]


@contextlib.contextmanager
def plowed(size, text, turns):
    """The page and its picture, after so many turns of a pasted text and any questions."""
    with open_page(size) as page:
        paste_in(page, text)
        page.click("#plow")
        for _ in range(turns):
            turn(page)
        shrug(page)
        page.photograph()
        yield page


def skimmed(letters, seconds, wrong_answers):
    """A saved tablet on which nothing was found, with these letters forward and back."""
    forward, back = (
        {"letters": count, "ms": seconds * 1000, "missed": ["L"], "wrong_answers": wrong_answers}
        for count in letters
    )
    return {"return_way": "mirrored", "forward": forward, "back": back}


def check_the_table_has_a_margin(size):
    # Speeds of over 1,000 that are unconfirmed make a wide row.
    with open_page(size, [skimmed((52, 51), 3, wrong_answers=2)]) as page:
        show_progress(page)
        page.each("table", "it.scrollIntoView()")
        page.photograph()
        [(left, _, across, _)] = page.boxes(".panel > header")
        for row in page.boxes("tr"):
            _, y, width, height = row
            ground = ground_of(page, row)
            assert width < across + 1, f"at {size}, the table doesn't fit its panel"
            inside = contrasts(page, (left, y + 4, across, height - 8), ground)
            assert max(inside) > 3, "a row is blank"
            for x in (left, left + across - 8):
                edge = contrasts(page, (x, y + 4, 8, height - 8), ground)
                assert max(edge) < 1.5, f"at {size}, text is within 8 pixels of the table's edge"


def check_every_sign_shows(size, turns):
    with plowed(size, "The lazy ox, it seems. Buried six jars", turns) as page:
        for sign in page.boxes(".sign"):
            dark = sum(ratio >= 2 for ratio in contrasts(page, sign, ground_of(page, sign)))
            assert dark >= 6, f"at {size}, after {turns} turns, {sign} has only {dark} dark pixels"


def check_just_the_missed_are_ringed(size):
    with plowed(size, "Hello world", 2) as page:
        missed = page.boxes(".sign[aria-label='L, missed']")
        assert len(missed) == 2
        for sign in page.boxes(".sign"):
            ground = ground_of(page, sign)
            sides = ringed_sides(page, sign, lambda color: contrast(color, ground) >= 3)
            if sign in missed:
                assert len(sides) == 4, f"at {size}, a missed letter has no ring"
            else:
                # Its left or right may be a neighbor's ring.
                assert sides <= {"left", "right"}, f"at {size}, a sign is ringed but not missed"


def check_just_unconfirmed_dots_are_hollow():
    scores = [skimmed((4, 5), 1, wrong_answers=0), skimmed((5, 5), 1, wrong_answers=1)]
    with open_page((1280, 800), scores) as page:
        show_progress(page)
        page.photograph()
        [chart] = page.boxes(".trend svg")
        ground = ground_of(page, chart)
        hollow, dots = page.boxes(".series .hollow"), page.boxes(".series circle")
        assert len(hollow) == 2 and len(dots) == 4
        for dot in dots:
            x, y, width, height = dot
            assert max(contrasts(page, dot, ground)) >= 3, "a dot can't be seen"
            middle = max(contrasts(page, (x + width / 2 - 1, y + height / 2 - 1, 2, 2), ground))
            assert middle < 1.2 if dot in hollow else middle >= 3, "a dot is filled the wrong way"


check_just_unconfirmed_dots_are_hollow()

for size in [(390, 800), (1280, 800)]:
    check_just_the_missed_are_ringed(size)

# A finished line is dimmed while another is open. On a wide screen, two turns finish the tablet.
for size, turns in [((390, 800), 2), ((1280, 800), 1), ((1280, 800), 2)]:
    check_every_sign_shows(size, turns)

for size in [(769, 800), (800, 800), (1280, 800)]:
    check_the_table_has_a_margin(size)
