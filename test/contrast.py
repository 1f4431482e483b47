#!/usr/bin/env python3
"""Checks what's painted in high-contrast mode, light and dark.

A page test can't turn on forced colors, so this drives Chromium itself, on the built site.
"""
import collections
import concurrent.futures
import contextlib
import functools
import http.server
import json
import os
import random
import shutil
import subprocess
import tempfile
import threading
import time

BROWSERS = ["chromium", "chromium-browser", "google-chrome", "chrome-headless-shell"]
TEXT = "The lazy queen buried six jars of figs. The proud judge seized a bronze plow."


class Page:
    """One tab, reached by the DevTools protocol over Chromium's pipes."""

    def __init__(self, chromium):
        self.chromium, self.session, self.sent = chromium, {}, 0
        target = self.call("Target.createTarget", url="about:blank")
        self.session = self.call("Target.attachToTarget", flatten=True, **target)

    def call(self, method, **params):
        self.sent += 1
        request = {"id": self.sent, "method": method, "params": params, **self.session}
        self.chromium.stdin.write(json.dumps(request).encode() + b"\0")
        self.chromium.stdin.flush()
        while True:
            message = bytearray()
            while (byte := self.chromium.stdout.read(1)) != b"\0":
                assert byte, "Chromium has stopped"
                message += byte
            reply = json.loads(message)
            if reply.get("id") == self.sent:
                assert "result" in reply, reply
                return reply["result"]

    def run(self, script):
        reply = self.call(
            "Runtime.evaluate", expression=script, awaitPromise=True, returnByValue=True
        )
        assert "exceptionDetails" not in reply, reply
        return reply["result"].get("value")

    def each(self, selector, script):
        """What a script gives for each element that matches, which it calls `it`."""
        matches = f"[...document.querySelectorAll({json.dumps(selector)})]"
        return self.run(f"{matches}.map(it => {script})")

    def wait_for(self, selector):
        for _ in range(600):
            if self.each(selector, "1"):
                return
            time.sleep(0.05)
        raise AssertionError(f"nothing matches {selector}")

    def click(self, selector):
        self.wait_for(selector)
        self.run(f"document.querySelector({json.dumps(selector)}).click()")

    def type(self, selector, text):
        self.wait_for(selector)
        self.each(selector, "it.focus()")
        self.call("Input.insertText", text=text)

    def boxes(self, selector):
        self.wait_for(selector)
        found = self.each(selector, "it.getBoundingClientRect().toJSON()")
        return [(box["x"], box["y"], box["width"], box["height"]) for box in found]

    def photograph(self):
        """Takes the picture that `pixels` reads. The browser decodes it."""
        png = self.call("Page.captureScreenshot")["data"]
        self.run(f"""
            createImageBitmap(new Blob([Uint8Array.from(atob("{png}"), c => c.charCodeAt(0))]))
              .then(image => {{
                window.picture = new OffscreenCanvas(image.width, image.height).getContext("2d")
                picture.drawImage(image, 0, 0)
              }})""")

    def pixels(self, *box):
        data = self.run(f"[...picture.getImageData(...{[round(n) for n in box]}).data]")
        return [tuple(data[at:at + 3]) for at in range(0, len(data), 4)]


@contextlib.contextmanager
def open_page(theme, size, scores=()):
    names = [os.environ.get("CHROME"), os.environ.get("CHROME_PATH"), *BROWSERS]
    program = next(name for name in names if name and shutil.which(name))
    with tempfile.TemporaryDirectory(ignore_cleanup_errors=True) as profile, subprocess.Popen(
        ["sh", "-c", 'exec "$@" 3<&0 4>&1 >/dev/null', "sh", program, "--headless", "--no-sandbox",
         "--remote-debugging-pipe", f"--user-data-dir={profile}"],
        stdin=subprocess.PIPE, stdout=subprocess.PIPE, stderr=subprocess.DEVNULL,
    ) as chromium:
        try:
            page = Page(chromium)
            media = {
                "forced-colors": "active",
                "prefers-color-scheme": theme,
                "prefers-reduced-motion": "reduce",
            }
            page.call("Emulation.setEmulatedMedia", features=[
                {"name": name, "value": value} for name, value in media.items()
            ])
            page.call(
                "Emulation.setDeviceMetricsOverride",
                width=size[0], height=size[1], deviceScaleFactor=1, mobile=False,
            )
            page.call("Page.enable")
            saved = json.dumps(json.dumps({"scores": scores}))
            page.call(
                "Page.addScriptToEvaluateOnNewDocument",
                source=f'localStorage.setItem("ox-plows.scores", {saved})',
            )
            page.call("Page.navigate", url=f"http://127.0.0.1:{server.server_port}/")
            page.wait_for("#plow")
            yield page
        finally:
            chromium.terminate()


def luminance(color):
    linear = [v / 3294.6 if v <= 10 else ((v / 255 + 0.055) / 1.055) ** 2.4 for v in color]
    return 0.2126 * linear[0] + 0.7152 * linear[1] + 0.0722 * linear[2]


def ink(page, x, y, width, height):
    """The color at each place in a box that stands out from the page's ground, by WCAG's ratio."""
    ground, width = luminance(page.pixels(1, 1, 1, 1)[0]) + 0.05, round(width)
    return {
        (at % width, at // width): color
        for at, color in enumerate(page.pixels(x, y, width, height))
        if not 1 / 3 < (luminance(color) + 0.05) / ground < 3
    }


def marks(page, selector):
    """What's painted on each of these, besides its strokes: "ring", or else the places with ink."""
    page.each(".glyph", "it.style.visibility = 'hidden'")
    page.photograph()
    page.each(".glyph", "it.style.visibility = ''")
    found = []
    for x, y, width, height in page.boxes(selector):
        across, down = x + width / 2, y + height / 2
        sides = [
            (across, y - 2, 1, 4), (across, y + height - 2, 1, 4),
            (x - 2, down, 4, 1), (x + width - 2, down, 4, 1),
        ]
        # A neighbor's ring may reach a little way in, so the middle is narrower than any sign.
        is_ringed = all(ink(page, *side) for side in sides)
        found.append("ring" if is_ringed else set(ink(page, across - 7, y, 14, height + 3)))
    return found


def check_the_signs(page):
    """A miss has a ring, a find and a false tap each have a mark, and the rest have nothing."""
    labels = page.each(".sign", "it.ariaLabel")
    painted = collections.defaultdict(list)
    for label, mark in zip(labels, marks(page, ".sign")):
        kind = label.partition(", ")[2]
        assert (mark == "ring") == (kind == "missed"), f"'{label}' is ringed wrongly"
        if kind != "missed":
            assert len(mark) >= 12 if kind else not mark, f"'{label}' is marked wrongly"
        painted[kind].append(mark)
    for find in painted["found"]:
        for false_tap in painted["false tap"]:
            assert len(find & false_tap) < len(find | false_tap) / 2, "two marks look alike"


def check_the_key(page):
    """Each direction's dot in the key has the color of its dots on the chart, and of no others."""
    page.wait_for(".trend")
    page.photograph()
    colors = set()
    directions = page.each(".series", "it.classList[1]")
    for direction in directions:
        [(x, y, _, height)] = page.boxes(f".trend li.{direction}")
        key = collections.Counter(ink(page, x, y, 9, height).values()).most_common(1)[0][0]
        for dot in page.boxes(f".series.{direction} circle"):
            assert key in page.pixels(*dot), f"the key's {direction} dot isn't the chart's"
        colors.add(key)
    assert len(colors) == len(directions) >= 2


def turn(page):
    time.sleep(0.7)
    page.click("[aria-label='Turn the ox']")


def shrug(page):
    while page.each(".question", "1"):
        page.click(".question > .choice")


def check_a_pasted_text(theme):
    with open_page(theme, (1280, 800)) as page:
        page.type(".practice input", "jz")
        page.click("[aria-label='Your own text']")
        page.type("#draft", TEXT)
        page.click("dialog .primary:enabled")
        page.wait_for(".signpost .link")
        sample = zip("THE OX PLOWS" "THEN RETURNS", marks(page, ".sample .inscription > span"))
        assert [(sign, mark) for sign, mark in sample if mark] == [("P", "ring"), ("R", "ring")]

        page.click("#plow")
        for letter in ["T", "J", "J", None]:
            if letter:
                page.click(f".open [aria-label='{letter}']")
            turn(page)
        shrug(page)
        marked = sorted(page.each(".sign[aria-label*=', ']", "it.ariaLabel"))
        assert marked == ["J, found", "J, found", "T, false tap", "Z, missed", "Z, missed"]
        check_the_signs(page)
        page.click("[role=tab]:last-of-type")
        check_the_key(page)


def check_any_play(theme, size):
    """Taps a made-up tablet at random, and looks at every sign, on open, dimmed and final lines."""
    with open_page(theme, size) as page:
        page.click("#plow")
        for lines_left in reversed(range(len(page.boxes(".line")))):
            for sign in page.each(".open .sign:enabled", "it.id"):
                if random.random() < 0.5:
                    page.click(f"#{sign}")
            if lines_left == 0:
                check_the_signs(page)
            turn(page)
        shrug(page)
        check_the_signs(page)


def check_any_progress(theme):
    """Whatever Progress tells by a color or a shadow has to be there still."""
    def tally(ms):
        found, missed = (random.choices("BCDEFG", k=3) for _ in range(2))
        return {"letters": 50, "ms": ms, "found": found, "missed": missed + ["Z"]}

    scores = [
        {"return_way": way, "forward": tally(10_000), "back": tally(ms)}
        for way, ms in [("mirrored", 15_000), ("mirrored", 20_000), ("inverted", 30_000)]
    ]
    with open_page(theme, (1280, 1200), scores) as page:
        page.click("[role=tab]:last-of-type")
        check_the_key(page)
        for bar in page.boxes(".bar rect:not([width='0']), .gauge div:not([style$=' 0%;'])"):
            assert ink(page, *bar), "a bar can't be seen"
        is_blind = page.each(".letters .stone", "it.classList.contains('blind')")
        assert [mark == "ring" for mark in marks(page, ".letters .stone")] == is_blind


def check(theme):
    check_a_pasted_text(theme)
    check_any_progress(theme)
    for size in [(390, 1000), (1280, 800)]:
        check_any_play(theme, size)


class Site(http.server.SimpleHTTPRequestHandler):
    def log_message(self, *_):
        pass


server = http.server.ThreadingHTTPServer(
    ("127.0.0.1", 0), functools.partial(Site, directory=os.environ["SITE"])
)
threading.Thread(target=server.serve_forever, daemon=True).start()

# Most of the time goes in waiting for the ox, so the themes are checked side by side.
with concurrent.futures.ThreadPoolExecutor() as pool:
    list(pool.map(check, ["light", "dark"]))
