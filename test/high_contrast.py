#!/usr/bin/env python3
"""Looks at the built page in forced colours, light and dark, and judges it by its pixels.

A page test can't force colours, so this drives Chromium itself, by its DevTools protocol.
"""
import collections
import contextlib
import functools
import http.server
import json
import os
import shutil
import subprocess
import sys
import tempfile
import threading
import time

DANCES = ["Minuet", "Gavotte", "Cotillion", "Reel", "Interval", "Quadrille", "Waltz", "Boulanger"]

# WCAG's least contrast for words, and for a line or a fill that has to be seen.
READABLE = 4.5
VISIBLE = 3

# Decodes a screenshot into rows of [red, green, blue].
DECODE = """async png => {
  const picture = await createImageBitmap(new Blob([Uint8Array.from(atob(png), c => c.charCodeAt())]))
  const {width, height} = picture, pen = new OffscreenCanvas(width, height).getContext("2d")
  pen.drawImage(picture, 0, 0)
  return Array.from({length: height}, (_, y) => {
    const row = pen.getImageData(0, y, width, 1).data
    return Array.from({length: width}, (_, x) => [...row.slice(4 * x, 4 * x + 3)])
  })
}"""


class Tab:
    def __init__(self, chromium, address):
        self.chromium, self.address, self.session, self.calls = chromium, address, {}, 0
        target = self.call("Target.createTarget", url="about:blank")
        self.session = self.call("Target.attachToTarget", **target, flatten=True)

    def call(self, method, **params):
        self.calls += 1
        request = {"id": self.calls, "method": method, "params": params, **self.session}
        self.chromium.stdin.write(json.dumps(request).encode() + b"\0")
        self.chromium.stdin.flush()
        while True:
            message = bytearray()
            while (byte := self.chromium.stdout.read(1)) != b"\0":
                assert byte, "Chromium has gone"
                message += byte
            reply = json.loads(message)
            if reply.get("id") == self.calls:
                assert "result" in reply, reply
                return reply["result"]

    def run(self, function, *arguments):
        code = f"({function})(...{json.dumps(arguments)})"
        reply = self.call("Runtime.evaluate", expression=code, awaitPromise=True, returnByValue=True)
        assert "exceptionDetails" not in reply, reply
        return reply["result"].get("value")

    def wait_for(self, selector):
        deadline = time.monotonic() + 30
        while not self.run("selector => !!document.querySelector(selector)", selector):
            assert time.monotonic() < deadline, f"{selector} never came"
            time.sleep(0.02)

    def open(self, theme, width):
        features = {
            "forced-colors": "active",
            "prefers-color-scheme": theme,
            "prefers-reduced-motion": "reduce",
        }
        self.call(
            "Emulation.setEmulatedMedia",
            features=[{"name": name, "value": value} for name, value in features.items()],
        )
        self.call(
            "Emulation.setDeviceMetricsOverride",
            width=width, height=1600, deviceScaleFactor=2, mobile=False,
        )
        self.call("Page.navigate", url="about:blank")
        self.call("Storage.clearDataForOrigin", origin=self.address, storageTypes="local_storage")
        self.call("Page.navigate", url=self.address)
        self.wait_for(".narration")

    def press(self, *labels):
        for label in labels:
            self.run(
                """async label => {
                  [...document.querySelectorAll("button, [role=button]")]
                    .find(it => (it.ariaLabel ?? it.textContent) == label)
                    .dispatchEvent(new MouseEvent("click", {bubbles: true}))
                  await new Promise(requestAnimationFrame)
                }""",
                label,
            )

    def box(self, selector):
        self.wait_for(selector)
        return self.run("it => document.querySelector(it).getBoundingClientRect().toJSON()", selector)

    def pixels(self, selector):
        box = self.box(selector)
        left, top, right, bottom = (round(box[side]) for side in ["left", "top", "right", "bottom"])
        clip = {"x": left, "y": top, "width": right - left, "height": bottom - top, "scale": 1}
        rows = self.run(DECODE, self.call("Page.captureScreenshot", clip=clip)["data"])
        return [[tuple(pixel) for pixel in row] for row in rows]


@contextlib.contextmanager
def open_tab():
    class Site(http.server.SimpleHTTPRequestHandler):
        def log_message(self, *_):
            pass

    names = [os.environ.get("CHROME"), os.environ.get("CHROME_PATH"), "chromium", "google-chrome"]
    program = next((name for name in names if name and shutil.which(name)), None)
    assert program, "this needs Chromium, on PATH or in CHROME_PATH"
    handler = functools.partial(Site, directory=os.environ["SITE"])
    server = http.server.ThreadingHTTPServer(("127.0.0.1", 0), handler)
    threading.Thread(target=server.serve_forever, daemon=True).start()
    with tempfile.TemporaryDirectory(ignore_cleanup_errors=True) as profile:
        # Chromium takes its orders on descriptor 3 and answers on 4. It can't sandbox itself as root.
        command = ["sh", "-c", 'exec "$@" 3<&0 4>&1 >/dev/null 2>&1', "sh", program, "--headless"]
        command += ["--remote-debugging-pipe", f"--user-data-dir={profile}"]
        command += ["--no-sandbox"] if os.getuid() == 0 else []
        with subprocess.Popen(command, stdin=subprocess.PIPE, stdout=subprocess.PIPE) as chromium:
            try:
                yield Tab(chromium, f"http://127.0.0.1:{server.server_port}")
            finally:
                chromium.terminate()


def luminance(colour):
    shares = [part / 255 for part in colour]
    red, green, blue = (s / 12.92 if s <= 0.04045 else ((s + 0.055) / 1.055) ** 2.4 for s in shares)
    return 0.2126 * red + 0.7152 * green + 0.0722 * blue


def contrast(a, b):
    darker, lighter = sorted([luminance(a), luminance(b)])
    return (lighter + 0.05) / (darker + 0.05)


def commonest(rows):
    return collections.Counter(pixel for row in rows for pixel in row).most_common(1)[0][0]


faults = []


def expect(is_so, fault):
    if not is_so:
        faults.append(fault)


def expect_card(tab, where, framed, picked_out):
    page = commonest(tab.pixels(".hint"))
    seen_framed, seen_picked_out = [], []
    for at, dance in enumerate(DANCES):
        rows = tab.pixels(f".dance-card li:nth-child({at + 1})")

        # Down the middle from the top edge, there's any frame and then the ground behind the words.
        *edge, ground = [row[len(row) // 2] for row in rows[:6]]
        if any(contrast(pixel, ground) >= VISIBLE for pixel in edge):
            seen_framed.append(dance)
        if contrast(ground, page) >= VISIBLE:
            seen_picked_out.append(dance)
    expect(seen_framed == framed, f"{where}: {seen_framed} are framed, and not {framed}")
    expect(seen_picked_out == picked_out, f"{where}: {seen_picked_out} stand out, and not {picked_out}")


def expect_readable(tab, where, selector):
    rows = tab.pixels(selector)
    ground = commonest(rows)
    best = max(contrast(colour, ground) for colour in {pixel for row in rows for pixel in row})
    expect(best >= READABLE, f"{where}: {selector} has a contrast of {best:.1f}")


def after_two_dances(tab, where):
    tab.press("Skip ahead", "Sit this one out", "Skip ahead", "Sit this one out", "Skip ahead")
    expect_card(tab, where, framed=["Minuet", "Gavotte"], picked_out=["Cotillion"])
    expect_readable(tab, where, "[aria-label=Handkerchief][aria-pressed=true] b")
    tab.press("Reconsider the Minuet")
    expect_card(tab, where, framed=["Minuet", "Gavotte"], picked_out=["Minuet"])


def main():
    with open_tab() as tab:
        for theme in ["light", "dark"]:
            tab.open(theme, 1280)
            after_two_dances(tab, theme)
    print("\n".join(faults) or "The page can be read in forced colours.")
    return 1 if faults else 0


if __name__ == "__main__":
    sys.exit(main())
