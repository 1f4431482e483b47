"""Plays the built site in Chromium, and reads pictures of it, for the scripts beside this file.

A page test sees only where each box lies, and can't turn on forced colors.
"""
import contextlib
import functools
import http.server
import json
import os
import shutil
import subprocess
import tempfile
import threading
import time

BROWSERS = ["chromium", "chromium-browser", "google-chrome", "chrome-headless-shell"]


class Site(http.server.SimpleHTTPRequestHandler):
    def log_message(self, *_):
        pass


server = http.server.ThreadingHTTPServer(
    ("127.0.0.1", 0), functools.partial(Site, directory=os.environ["SITE"])
)
threading.Thread(target=server.serve_forever, daemon=True).start()


class Page:
    """One tab, reached by the DevTools protocol over Chromium's pipes."""

    def __init__(self, chromium):
        self.chromium, self.session, self.sent = chromium, {}, 0
        target = self.call("Target.createTarget", url="about:blank")
        self.session = self.call("Target.attachToTarget", flatten=True, **target)

    def call(self, method, **params):
        self.sent += 1
        request = {"id": self.sent, "method": method, "params": params, **self.session}
        self.chromium.stdin.write(json.dumps(request).encode() + b"\0")
        self.chromium.stdin.flush()
        while True:
            message = bytearray()
            while (byte := self.chromium.stdout.read(1)) != b"\0":
                assert byte, "Chromium has stopped"
                message += byte
            reply = json.loads(message)
            if reply.get("id") == self.sent:
                assert "result" in reply, reply
                return reply["result"]

    def run(self, script):
        reply = self.call(
            "Runtime.evaluate", expression=script, awaitPromise=True, returnByValue=True
        )
        assert "exceptionDetails" not in reply, reply
        return reply["result"].get("value")

    def each(self, selector, script):
        """What a script gives for each element that matches, which it calls `it`."""
        matches = f"[...document.querySelectorAll({json.dumps(selector)})]"
        return self.run(f"{matches}.map(it => {script})")

    def wait_for(self, selector):
        for _ in range(600):
            if self.each(selector, "1"):
                return
            time.sleep(0.05)
        raise AssertionError(f"nothing matches {selector}")

    def click(self, selector):
        self.wait_for(selector)
        self.run(f"document.querySelector({json.dumps(selector)}).click()")

    def type(self, selector, text):
        self.wait_for(selector)
        self.each(selector, "it.focus()")
        self.call("Input.insertText", text=text)

    def boxes(self, selector):
        self.wait_for(selector)
        found = self.each(selector, "it.getBoundingClientRect().toJSON()")
        return [(box["x"], box["y"], box["width"], box["height"]) for box in found]

    def photograph(self):
        """Takes the picture that `pixels` reads. The browser decodes it."""
        png = self.call("Page.captureScreenshot")["data"]
        self.run(f"""
            createImageBitmap(new Blob([Uint8Array.from(atob("{png}"), c => c.charCodeAt(0))]))
              .then(image => {{
                window.picture = new OffscreenCanvas(image.width, image.height).getContext("2d")
                picture.drawImage(image, 0, 0)
              }})""")

    def pixels(self, *box):
        """The colors in a box of the last picture, row by row."""
        data = self.run(f"[...picture.getImageData(...{[round(n) for n in box]}).data]")
        return [tuple(data[at:at + 3]) for at in range(0, len(data), 4)]


@contextlib.contextmanager
def open_page(size, scores=(), theme="light", forced_colors="none"):
    """The built site, for a player who has these saved tablets."""
    names = [os.environ.get("CHROME"), os.environ.get("CHROME_PATH"), *BROWSERS]
    program = next(name for name in names if name and shutil.which(name))
    with tempfile.TemporaryDirectory(ignore_cleanup_errors=True) as profile, subprocess.Popen(
        ["sh", "-c", 'exec "$@" 3<&0 4>&1 >/dev/null', "sh", program, "--headless", "--no-sandbox",
         "--remote-debugging-pipe", f"--user-data-dir={profile}"],
        stdin=subprocess.PIPE, stdout=subprocess.PIPE, stderr=subprocess.DEVNULL,
    ) as chromium:
        try:
            page = Page(chromium)
            media = {
                "forced-colors": forced_colors,
                "prefers-color-scheme": theme,
                "prefers-reduced-motion": "reduce",
            }
            page.call("Emulation.setEmulatedMedia", features=[
                {"name": name, "value": value} for name, value in media.items()
            ])
            page.call(
                "Emulation.setDeviceMetricsOverride",
                width=size[0], height=size[1], deviceScaleFactor=1, mobile=False,
            )
            page.call("Page.enable")
            saved = json.dumps(json.dumps({"scores": scores}))
            page.call(
                "Page.addScriptToEvaluateOnNewDocument",
                source=f'localStorage.setItem("ox-plows.scores", {saved})',
            )
            page.call("Page.navigate", url=f"http://127.0.0.1:{server.server_port}/")
            page.wait_for("#plow")
            yield page
        finally:
            chromium.terminate()


def paste_in(page, text):
    page.click("[aria-label='Your own text']")
    page.type("#draft", text)
    page.click("dialog .primary:enabled")
    page.wait_for(".signpost .link")


def turn(page):
    time.sleep(0.7)  # The ox can't turn until it has crossed the line.
    page.click("[aria-label='Turn the ox']")


def shrug(page):
    while page.each(".question", "1"):
        page.click(".question > .choice")


def show_progress(page):
    page.click("[role=tab]:last-of-type")
    page.wait_for(".trend")


def luminance(color):
    """How light a color is, by WCAG's formula."""
    linear = [v / 3294.6 if v <= 10 else ((v / 255 + 0.055) / 1.055) ** 2.4 for v in color]
    return 0.2126 * linear[0] + 0.7152 * linear[1] + 0.0722 * linear[2]


def contrast(color, ground):
    """WCAG's ratio for a color that's darker than its ground, and one over that for a lighter."""
    return (luminance(ground) + 0.05) / (luminance(color) + 0.05)


def ringed_sides(page, box, is_ink):
    """Which sides of a box have ink at their middles. A ring may lie just inside it or outside."""
    x, y, width, height = box
    across, down = x + width / 2, y + height / 2
    strips = {
        "top": (across, y - 2, 2, 5),
        "bottom": (across, y + height - 3, 2, 5),
        "left": (x - 2, down, 5, 2),
        "right": (x + width - 3, down, 5, 2),
    }
    return {side for side, strip in strips.items() if any(map(is_ink, page.pixels(*strip)))}
