#!/usr/bin/env python3
"""Looks at the built page with forced colours on, as in a Windows contrast theme.

A page test can't turn those on, so this drives Chromium itself, and judges the pixels. Set PICTURES
to a folder to keep a picture of each screen.
"""
import base64
import collections
import contextlib
import fcntl
import functools
import http.server
import json
import os
import shutil
import struct
import subprocess
import sys
import tempfile
import threading
import time
import zlib

# This is what WCAG asks of ordinary text.
READABLE = 4.5


class QuietFiles(http.server.SimpleHTTPRequestHandler):
    def log_message(self, *_):
        pass


@contextlib.contextmanager
def serve(folder):
    files = functools.partial(QuietFiles, directory=folder)
    with http.server.ThreadingHTTPServer(("127.0.0.1", 0), files) as server:
        threading.Thread(target=server.serve_forever, daemon=True).start()
        yield f"http://127.0.0.1:{server.server_port}/"
        server.shutdown()


@contextlib.contextmanager
def open_chromium(program):
    (its_input, commands), (replies, its_output) = os.pipe(), os.pipe()

    # Chromium reads its commands from descriptor 3, and replies on 4.
    def connect():
        ends = [fcntl.fcntl(end, fcntl.F_DUPFD, 5) for end in (its_input, its_output)]
        os.dup2(ends[0], 3)
        os.dup2(ends[1], 4)

    with tempfile.TemporaryDirectory(ignore_cleanup_errors=True) as profile:
        flags = ["--headless", "--remote-debugging-pipe", f"--user-data-dir={profile}"]
        # Chromium won't start as root with its sandbox on, and it only loads this site.
        flags += ["--no-sandbox"] if os.geteuid() == 0 else []
        process = subprocess.Popen(
            [program, *flags], preexec_fn=connect, close_fds=False, stderr=subprocess.DEVNULL
        )
        os.close(its_input)
        os.close(its_output)
        try:
            yield Tab(commands, replies)
        finally:
            process.terminate()
            process.wait()


class Tab:
    def __init__(self, commands, replies):
        self.commands, self.replies = commands, replies
        self.unread, self.count, self.session = b"", 0, {}
        target = self.call("Target.createTarget", url="about:blank")
        self.session = self.call("Target.attachToTarget", flatten=True, **target)

    def call(self, method, **params):
        self.count += 1
        message = {"id": self.count, "method": method, "params": params, **self.session}
        os.write(self.commands, json.dumps(message).encode() + b"\0")
        while True:
            while b"\0" not in self.unread:
                self.unread += os.read(self.replies, 1 << 20) or sys.exit("Chromium has gone")
            text, self.unread = self.unread.split(b"\0", 1)
            reply = json.loads(text)
            if reply.get("id") == self.count:
                return reply["result"] if "result" in reply else sys.exit(f"{method}: {reply}")

    def run(self, script):
        reply = self.call("Runtime.evaluate", expression=script, returnByValue=True, awaitPromise=True)
        assert "exceptionDetails" not in reply, reply
        return reply["result"].get("value")

    def open(self, address, theme):
        media = {"forced-colors": "active", "prefers-color-scheme": theme}
        features = [{"name": name, "value": value} for name, value in media.items()]
        self.call("Emulation.setEmulatedMedia", features=features)
        size = {"width": 1280, "height": 800, "deviceScaleFactor": 2, "mobile": False}
        self.call("Emulation.setDeviceMetricsOverride", **size)
        self.call("Page.navigate", url=address)
        deadline = time.monotonic() + 60
        while not self.run("document.querySelector('.tag') !== null"):
            assert time.monotonic() < deadline, "the page didn't load"
            time.sleep(0.05)

    def press(self, label):
        self.run(f"""(async () => {{
            {button(label)}.click()
            for (const _ of [1, 2]) await new Promise(requestAnimationFrame)
            while (document.querySelector('.tag.sliding')) await new Promise(requestAnimationFrame)
            await Promise.allSettled(document.getAnimations().map(it => it.finished))
        }})()""")

    def picture(self, **options):
        return base64.b64decode(self.call("Page.captureScreenshot", **options)["data"])

    def pixels(self, box):
        clip = {key: box[key] for key in ("x", "y", "width", "height")}
        return decode(self.picture(clip={**clip, "scale": 1}))


def button(label):
    return f"""[...document.querySelectorAll('button')]
        .find(it => (it.ariaLabel ?? it.textContent) === {json.dumps(label)})"""


def decode(png):
    """Gives a PNG's pixels, as (red, green, blue)."""
    width, height, _, kind = struct.unpack(">IIBB", png[16:26])
    step, at, packed = {2: 3, 6: 4}[kind], 8, b""
    while at < len(png):
        size, name = struct.unpack(">I4s", png[at : at + 8])
        packed += png[at + 8 : at + 8 + size] if name == b"IDAT" else b""
        at += size + 12

    raw, stride, found = zlib.decompress(packed), width * step + 1, []
    above = bytes(step + stride)
    for start in range(0, height * stride, stride):
        row = bytearray(step) + raw[start + 1 : start + stride]
        for i in range(step, len(row)):
            a, b, c = row[i - step], above[i], above[i - step]
            nearest = min(a, b, c, key=lambda it: abs(a + b - c - it))
            row[i] = (row[i] + (0, a, b, (a + b) // 2, nearest)[raw[start]]) % 256
        found += [tuple(row[i : i + 3]) for i in range(step, len(row), step)]
        above = row
    return found


def contrast(one, other):
    def light(colour):
        shares = (part / 255 for part in colour)
        linear = (it / 12.92 if it <= 0.04045 else ((it + 0.055) / 1.055) ** 2.4 for it in shares)
        return sum(it * weight for it, weight in zip(linear, (0.2126, 0.7152, 0.0722))) + 0.05

    return max(light(one), light(other)) / min(light(one), light(other))


def commonest(pixels):
    return collections.Counter(pixels).most_common(1)[0][0]


def words_on(tab, buttons):
    """Gives each run of text, with a box that's just inside it. A star that isn't won is faint."""
    return tab.run(f"""{buttons}.flatMap(button => {{
        const walker = document.createTreeWalker(button, NodeFilter.SHOW_TEXT), found = []
        while (walker.nextNode()) {{
            const text = walker.currentNode, range = new Range()
            range.selectNode(text)
            const {{ x, y, width, height }} = range.getBoundingClientRect()
            const box = {{ x: x + 1, y: y + 3, width: width - 2, height: height - 6 }}
            if (width > 2 && !text.parentElement.matches('.to-win')) found.push([text.data, box])
        }}
        return found
    }})""")


def unreadable(tab, buttons):
    for words, box in words_on(tab, buttons):
        pixels = tab.pixels(box)
        paper = commonest(pixels)
        best = max(contrast(paper, ink) for ink in set(pixels))
        if best < READABLE:
            yield f"“{words}” has a contrast of {best:.1f}"


def fill_of(tab, label):
    return commonest(tab.pixels(tab.run(f"{button(label)}.getBoundingClientRect().toJSON()")))


def check_labels(tab):
    names = ["Mina’s sofa", "Theo’s sofa"]
    page = commonest(tab.pixels({"x": 0, "y": 0, "width": 4, "height": 4}))
    for selected in names:
        tab.press(selected)
        for name in names:
            yield from unreadable(tab, f"[{button(name)}]")
            if (contrast(fill_of(tab, name), page) >= 3) != (name == selected):
                yield f"“{name}” looks wrong while “{selected}” is selected"


# Each of these presses leads to a screen that's checked. They reach every kind of pressed button.
TOUR = ["Room 1", "Shove!", "Hint", "Show the numbers", "Back to the furniture", "Make a room"]

ENABLED_BUTTONS = """
    [...(document.querySelector('dialog[open]') ?? document).querySelectorAll('button:enabled')]"""


def check_theme(tab, theme):
    for label in TOUR:
        tab.press(label)
        if label in ("Room 1", "Make a room"):
            yield from check_labels(tab)
        yield from unreadable(tab, ENABLED_BUTTONS)
        if folder := os.environ.get("PICTURES"):
            with open(f"{folder}/{theme} {label}.png", "wb") as file:
                file.write(tab.picture())


def main():
    chromium = os.environ.get("CHROME_PATH") or shutil.which("chromium") or sys.exit("no Chromium")
    faults = set()
    with open_chromium(chromium) as tab, serve(os.environ["SITE"]) as address:
        for theme in ("light", "dark"):
            tab.open(f"{address}?{theme}", theme)
            faults |= {f"{theme}: {fault}" for fault in check_theme(tab, theme)}

    sys.exit("\n".join(sorted(faults)) or 0)


main()
