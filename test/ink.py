#!/usr/bin/env python3
"""Checks what's painted, in pictures of the page. A page test can see only where each box lies."""
import json
import re
import statistics
import struct
import subprocess
import zlib


def read_png(path):
    """Returns the luminance of each pixel, row by row. Hue is dropped, so no check rests on it."""
    with open(path, "rb") as file:
        data = file.read()
    width, height, depth, kind = struct.unpack(">IIBB", data[16:26])
    assert depth == 8 and kind in (2, 6), "Chromium's pictures are 8-bit RGB or RGBA"
    step, packed, at = 3 if kind == 2 else 4, b"", 8
    while at < len(data):
        size, name = struct.unpack(">I4s", data[at:at + 8])
        if name == b"IDAT":
            packed += data[at + 8:at + 8 + size]
        at += size + 12

    linear = [v / 3294.6 if v <= 10 else ((v / 255 + 0.055) / 1.055) ** 2.4 for v in range(256)]
    raw, stride = zlib.decompress(packed), width * step + 1
    rows, above = [], bytes(step + stride)
    for start in range(0, height * stride, stride):
        method, row = raw[start], bytearray(step) + raw[start + 1:start + stride]
        for i in range(step, len(row)):
            left, up, corner = row[i - step], above[i], above[i - step]
            if method == 4:
                guess = min(left, up, corner, key=lambda near: abs(left + up - corner - near))
            else:
                guess = (0, left, up, (left + up) // 2)[method]
            row[i] = (row[i] + guess) % 256
        rows.append([
            0.2126 * linear[row[i]] + 0.7152 * linear[row[i + 1]] + 0.0722 * linear[row[i + 2]]
            for i in range(step, len(row), step)
        ])
        above = row
    return rows


def photograph(size, steps, *selectors):
    """Takes a page test's steps. Returns the picture, and then the boxes of each selector."""
    boxes = ", ".join(f'tab.bounding_boxes(css("{selector}"))' for selector in selectors)
    line = (
        f'tab = open_blank_tab(); tab.resize{size}; tab.set_reduced_motion(true); tab.visit("/"); '
        f'{steps}; tab.screenshot("ink"); [{boxes}]'
    )
    run = subprocess.run(
        ["stet", "eval", "site/src/app.stet", "--for", "2m", "-v"],
        input=line, capture_output=True, text=True,
    )
    answer = re.search(r"=> (\[\[.*\]\])$", run.stdout, re.MULTILINE)
    assert answer, run.stdout + run.stderr
    found = json.loads(re.sub(r"BoundingBox |\w+: ", "", answer[1]).translate({123: "[", 125: "]"}))
    assert all(found), f"one of {selectors} matches nothing"
    return read_png("tmp/screenshots/ink.png"), *found


def pixels(picture, x, y, width, height):
    rows = picture[round(y):round(y + height)]
    return [pixel for row in rows for pixel in row[round(x):round(x + width)]]


def contrasts(picture, part, whole):
    """How well each pixel of one box stands out from the ground of another, by WCAG's ratio."""
    ground = statistics.median(pixels(picture, *whole))
    return [(ground + 0.05) / (pixel + 0.05) for pixel in pixels(picture, *part)]


def check_the_table_has_a_margin(size):
    steps = 'skim(tab); tab.click("Progress"); tab.scroll_by(css(".trend"), 0.0, 3000.0); wait(1s)'
    picture, [(left, _, across, _)], rows = photograph(size, steps, ".panel > header", "tr")
    for row in rows:
        _, y, width, height = row
        assert width < across + 1, f"at {size}, the table doesn't fit its panel"
        assert max(contrasts(picture, (left, y + 4, across, height - 8), row)) > 3, "a row is blank"
        for x in (left, left + across - 8):
            ink = max(contrasts(picture, (x, y + 4, 8, height - 8), row))
            assert ink < 1.5, f"at {size}, text is within 8 pixels of the table's edge"


def check_every_sign_shows(size, turns):
    steps = (
        'paste_in(tab, "The lazy ox, it seems. Buried six jars"); tab.click("Start plowing"); '
        f"for _ in 0..{turns} {{ turn_after(tab, 1s) }}; shrug(tab)"
    )
    picture, signs = photograph(size, steps, ".sign")
    for sign in signs:
        dark = sum(ratio >= 2 for ratio in contrasts(picture, sign, sign))
        assert dark >= 6, f"at {size}, after {turns} turns, {sign} has only {dark} dark pixels"


def check_just_the_missed_are_ringed(size):
    steps = (
        'paste_in(tab, "Hello world"); tab.click("Start plowing"); '
        "for _ in 0..2 { turn_after(tab, 1s) }; shrug(tab)"
    )
    flipped = ".sign[aria-label='L, missed']"
    picture, missed, signs = photograph(size, steps, flipped, ".sign")
    assert len(missed) == 2
    for sign in signs:
        x, y, width, height = sign
        sides = [
            (x + width / 2, y, 2, 3), (x + width / 2, y + height - 3, 2, 3),
            (x, y + height / 2, 3, 2), (x + width - 3, y + height / 2, 3, 2),
        ]
        top, bottom, left, right = [max(contrasts(picture, side, sign)) >= 3 for side in sides]
        if sign in missed:
            assert top and bottom and left and right, f"at {size}, a missed letter has no ring"
        else:
            # Its left or right may be a neighbor's ring.
            assert not top and not bottom, f"at {size}, a sign that wasn't missed has a ring"


def check_just_unconfirmed_dots_are_hollow():
    steps = (
        'paste_in(tab, "Plow, plows"); skim(tab); paste_in(tab, "Hello world"); skim(tab); '
        'tab.click("Progress")'
    )
    picture, [chart], hollow, dots = photograph(
        (1280, 800), steps, ".trend svg", ".series .hollow", ".series circle"
    )
    assert len(hollow) == 2 and len(dots) == 4
    for dot in dots:
        x, y, width, height = dot
        assert max(contrasts(picture, dot, chart)) >= 3, "a dot can't be seen"
        middle = max(contrasts(picture, (x + width / 2 - 1, y + height / 2 - 1, 2, 2), chart))
        assert middle < 1.2 if dot in hollow else middle >= 3, "a dot is filled the wrong way"


check_just_unconfirmed_dots_are_hollow()

for size in [(390, 800), (1280, 800)]:
    check_just_the_missed_are_ringed(size)

# A finished line is dimmed while another is open. On a wide screen, two turns finish the tablet.
for size, turns in [((390, 800), 2), ((1280, 800), 1), ((1280, 800), 2)]:
    check_every_sign_shows(size, turns)

for size in [(769, 800), (800, 800), (1280, 800)]:
    check_the_table_has_a_margin(size)
