#!/usr/bin/env python3
"""Looks at the built page in forced colours, light and dark, and judges it by its pixels.

A page test can't force colours, so this drives Chromium itself, by its DevTools protocol.
"""
import collections
import contextlib
import functools
import http.server
import json
import os
import shutil
import subprocess
import sys
import tempfile
import threading
import time

DANCES = ["Minuet", "Gavotte", "Cotillion", "Reel", "Interval", "Quadrille", "Waltz", "Boulanger"]

# WCAG's least contrast for words, and for a line or a fill that has to be seen.
READABLE = 4.5
VISIBLE = 3

# Each CSS pixel is drawn this many across, so that thin strokes have their full colour.
SCALE = 2

# Cuts boxes out of a screenshot, each as rows of colours, with red in the lowest byte.
CUT_OUT = """async (png, boxes) => {
  const bytes = Uint8Array.from(atob(png), letter => letter.charCodeAt())
  const picture = await createImageBitmap(new Blob([bytes]))
  const pen = new OffscreenCanvas(picture.width, picture.height).getContext("2d")
  pen.drawImage(picture, 0, 0)
  return boxes.map(([left, top, right, bottom]) => Array.from({length: bottom - top}, (_, y) =>
    [...new Uint32Array(pen.getImageData(left, top + y, right - left, 1).data.buffer)]))
}"""


class Tab:
    def __init__(self, chromium, address):
        self.chromium, self.address = chromium, address
        self.session, self.calls, self.unread = {}, 0, b""
        target = self.call("Target.createTarget", url="about:blank")
        self.session = self.call("Target.attachToTarget", **target, flatten=True)

    def call(self, method, **params):
        self.calls += 1
        request = {"id": self.calls, "method": method, "params": params, **self.session}
        self.chromium.stdin.write(json.dumps(request).encode() + b"\0")
        self.chromium.stdin.flush()
        while True:
            while b"\0" not in self.unread:
                more = self.chromium.stdout.read1(1 << 20)
                assert more, "Chromium has gone"
                self.unread += more
            message, _, self.unread = self.unread.partition(b"\0")
            reply = json.loads(message)
            if reply.get("id") == self.calls:
                assert "result" in reply, reply
                return reply["result"]

    def run(self, function, *arguments):
        code = f"({function})(...{json.dumps(arguments)})"
        reply = self.call(
            "Runtime.evaluate", expression=code, awaitPromise=True, returnByValue=True
        )
        assert "exceptionDetails" not in reply, reply
        return reply["result"].get("value")

    def wait_for(self, selector):
        deadline = time.monotonic() + 30
        while not self.run("selector => !!document.querySelector(selector)", selector):
            assert time.monotonic() < deadline, f"{selector} never came"
            time.sleep(0.02)

    def open(self, theme, width):
        features = {
            "forced-colors": "active",
            "prefers-color-scheme": theme,
            "prefers-reduced-motion": "reduce",
        }
        self.call(
            "Emulation.setEmulatedMedia",
            features=[{"name": name, "value": value} for name, value in features.items()],
        )
        self.call(
            "Emulation.setDeviceMetricsOverride",
            width=width, height=1400, deviceScaleFactor=SCALE, mobile=False,
        )
        self.call("Page.navigate", url="about:blank")
        self.call("Storage.clearDataForOrigin", origin=self.address, storageTypes="local_storage")
        self.call("Page.navigate", url=self.address)
        self.wait_for(".narration")

    def press(self, *labels):
        for label in labels:
            self.run(
                """async label => {
                  [...document.querySelectorAll("button, [role=button]")]
                    .find(it => (it.ariaLabel ?? it.textContent) == label)
                    .dispatchEvent(new MouseEvent("click", {bubbles: true}))
                  await new Promise(requestAnimationFrame)
                }""",
                label,
            )

    def boxes(self, selector):
        self.wait_for(selector)
        return self.run(
            """selector => [...document.querySelectorAll(selector)]
              .map(it => it.getBoundingClientRect())
              .map(box => [box.left, box.top, box.right, box.bottom].map(Math.round))""",
            selector,
        )

    def hover(self, selector):
        [(left, top, right, bottom)] = self.boxes(selector)
        x, y = (left + right) / 2, (top + bottom) / 2
        self.call("Input.dispatchMouseEvent", type="mouseMoved", x=x, y=y)

    def pictures(self, selector):
        boxes = self.boxes(selector)
        lefts, tops, rights, bottoms = zip(*boxes)
        x, y = min(lefts), min(tops)
        clip = {"x": x, "y": y, "width": max(rights) - x, "height": max(bottoms) - y, "scale": 1}
        png = self.call("Page.captureScreenshot", clip=clip, optimizeForSpeed=True)["data"]
        in_clip = [[SCALE * (side - at) for side, at in zip(box, [x, y, x, y])] for box in boxes]
        return self.run(CUT_OUT, png, in_clip)


@contextlib.contextmanager
def open_tab():
    class Site(http.server.SimpleHTTPRequestHandler):
        def log_message(self, *_):
            pass

    names = [os.environ.get("CHROME"), os.environ.get("CHROME_PATH"), "chromium", "google-chrome"]
    program = next((name for name in names if name and shutil.which(name)), None)
    assert program, "this needs Chromium, on PATH or in CHROME_PATH"
    handler = functools.partial(Site, directory=os.environ["SITE"])
    server = http.server.ThreadingHTTPServer(("127.0.0.1", 0), handler)
    threading.Thread(target=server.serve_forever, daemon=True).start()
    with tempfile.TemporaryDirectory(ignore_cleanup_errors=True) as profile:
        # Chromium reads descriptor 3 and answers on 4. It can't sandbox itself as root.
        command = ["sh", "-c", 'exec "$@" 3<&0 4>&1 >/dev/null 2>&1', "sh", program, "--headless"]
        command += ["--remote-debugging-pipe", f"--user-data-dir={profile}"]
        command += ["--no-sandbox"] if os.getuid() == 0 else []
        with subprocess.Popen(command, stdin=subprocess.PIPE, stdout=subprocess.PIPE) as chromium:
            try:
                yield Tab(chromium, f"http://127.0.0.1:{server.server_port}")
            finally:
                chromium.terminate()


def luminance(colour):
    shares = [(colour >> shift & 255) / 255 for shift in [0, 8, 16]]
    red, green, blue = (s / 12.92 if s <= 0.04045 else ((s + 0.055) / 1.055) ** 2.4 for s in shares)
    return 0.2126 * red + 0.7152 * green + 0.0722 * blue


def contrast(a, b):
    darker, lighter = sorted([luminance(a), luminance(b)])
    return (lighter + 0.05) / (darker + 0.05)


def commonest(rows):
    return collections.Counter(pixel for row in rows for pixel in row).most_common(1)[0][0]


faults = []


def expect(is_so, fault):
    if not is_so:
        faults.append(fault)


def expect_card(tab, where, framed, picked_out):
    *dances, hint = tab.pictures(".dance-card li, .hint")
    page = commonest(hint)
    seen_framed, seen_filled = [], []
    for dance, rows in zip(DANCES, dances, strict=True):
        # Down the middle from the top edge, there's any frame and then the ground behind the words.
        *edge, ground = [row[len(row) // 2] for row in rows[: 3 * SCALE]]
        if any(contrast(pixel, ground) >= VISIBLE for pixel in edge):
            seen_framed.append(dance)
        if contrast(ground, page) >= VISIBLE:
            seen_filled.append(dance)
    expect(seen_framed == framed, f"{where}: {seen_framed} are framed, and not {framed}")
    expect(seen_filled == picked_out, f"{where}: {seen_filled} stand out, and not {picked_out}")


def expect_readable(tab, where, selector):
    for rows in tab.pictures(selector):
        ground = commonest(rows)
        best = max(contrast(colour, ground) for colour in {pixel for row in rows for pixel in row})
        expect(best >= READABLE, f"{where}: {selector} has a contrast of {best:.1f}")


# The words of whatever is chosen: a dance, a belonging, a room and a leaf of the notebook.
CHOSEN_WORDS = [
    "[aria-current=step] :is(small, span)",
    "button[aria-pressed=true] :is(b, small)",
    ".room[aria-pressed=true] .plaque + text",
    "[aria-selected=true]",
]


def after_two_dances(tab, where):
    tab.press("Skip ahead", "Sit this one out", "Skip ahead", "Sit this one out", "Skip ahead")
    expect_card(tab, where, framed=["Minuet", "Gavotte"], picked_out=["Cotillion"])
    expect_readable(tab, where, "[aria-label=Handkerchief][aria-pressed=true] b")
    tab.press("Reconsider the Minuet")
    expect_card(tab, where, framed=["Minuet", "Gavotte"], picked_out=["Minuet"])


def whatever_is_chosen(tab, where):
    for item, room, leaf in [
        ("Handkerchief", "Terrace", "Aunt’s letter"),
        ("Fan", "Ballroom", "Who’s who"),
        ("Book", "Orangery", "Diary"),
    ]:
        tab.press(item, room, leaf)
        for words in CHOSEN_WORDS:
            expect_readable(tab, where, words)
    for chosen in ["[aria-current=step]", "button[aria-pressed=true]"]:
        tab.hover(chosen)
        expect_readable(tab, f"{where}, under the pointer", f"{chosen} :is(b, small, span)")
    tab.hover("h1")


def through_a_ball(tab, where):
    for made, dance in enumerate(DANCES):
        tab.press("Skip ahead")
        expect_card(tab, f"{where}, at the {dance}", framed=DANCES[:made], picked_out=[dance])
        expect_readable(tab, f"{where}, at the {dance}", CHOSEN_WORDS[0])
        tab.press("Sit this one out")
    tab.press("Skip ahead")
    expect_card(tab, f"{where}, at the paper", framed=DANCES, picked_out=[])
    for dance in DANCES:
        tab.press(f"Reconsider the {dance}")
        expect_card(tab, f"{where}, back at the {dance}", framed=DANCES, picked_out=[dance])
    whatever_is_chosen(tab, where)
    tab.press("Leave it as it was")


def main():
    with open_tab() as tab:
        for theme in ["light", "dark"]:
            tab.open(theme, 390)
            after_two_dances(tab, f"{theme}, on a phone")
            tab.open(theme, 1280)
            through_a_ball(tab, f"{theme}, the Assembly")
            tab.press("Confide in Mr Usher", "Skip ahead", "Sit this one out")
            expect_card(tab, f"{theme}, the Masquerade", framed=["Minuet"], picked_out=["Gavotte"])
    print("\n".join(faults) or "The page can be read in forced colours.")
    return 1 if faults else 0


if __name__ == "__main__":
    sys.exit(main())
