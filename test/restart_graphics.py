#!/usr/bin/env python3
"""Restarts Chromium's graphics under the built page. A page test can't do that to a 2D canvas."""
import contextlib
import functools
import http.server
import json
import os
import shutil
import subprocess
import tempfile
import threading
import time

# Canvases are lost only if the GPU process draws them, so this gives it a GPU in software.
CHROMIUM_FLAGS = """
  --headless --no-sandbox --remote-debugging-pipe --window-size=1280,800 --use-gl=angle
  --use-angle=swiftshader --enable-unsafe-swiftshader --ignore-gpu-blocklist
  --enable-gpu-rasterization --disable-gpu-watchdog --disable-gpu-process-crash-limit
""".split()


class QuietHandler(http.server.SimpleHTTPRequestHandler):
    def log_message(self, *_):
        pass


class Tab:
    def __init__(self, chromium):
        self.chromium, self.calls, self.unread, self.session = chromium, 0, b"", None
        target = self.call("Target.createTarget", url="about:blank")["targetId"]
        self.session = self.call("Target.attachToTarget", targetId=target, flatten=True)["sessionId"]

    def call(self, method, **params):
        self.calls += 1
        request = {"id": self.calls, "method": method, "params": params}
        if self.session and not method.startswith("Browser."):
            request["sessionId"] = self.session
        self.chromium.stdin.write(json.dumps(request).encode() + b"\0")
        while True:
            while b"\0" not in self.unread:
                more = self.chromium.stdout.read(65536)
                assert more, "Chromium has gone"
                self.unread += more
            line, self.unread = self.unread.split(b"\0", 1)
            reply = json.loads(line)
            if reply.get("id") == self.calls:
                assert "error" not in reply, reply
                return reply["result"]

    def run(self, script):
        reply = self.call("Runtime.evaluate", expression=script, returnByValue=True)
        assert "exceptionDetails" not in reply, reply
        return reply["result"].get("value")

    def text(self, selector):
        return self.run(f"document.querySelector('{selector}')?.textContent ?? ''")

    def press(self, code):
        for kind in ["keyDown", "keyUp"]:
            self.call("Input.dispatchKeyEvent", type=kind, code=code)

    def restart_graphics(self):
        self.run("""
          window.was_lost = false
          addEventListener("contextlost", () => was_lost = true, { capture: true })
        """)
        self.call("Browser.crashGpuProcess")
        wait_until("a canvas is lost", lambda: self.run("was_lost"))

    # The average red, green, blue and opacity of each canvas. This reads a copy, since Chromium
    # takes a canvas off the GPU if it's read often.
    def pictures(self):
        return self.run("""
          [...document.querySelectorAll("canvas")].map(canvas => {
            const copy = new OffscreenCanvas(canvas.width, canvas.height)
            const pen = copy.getContext("2d", { willReadFrequently: true })
            try { pen.drawImage(canvas, 0, 0) } catch { return [0, 0, 0, 0] }
            const { data } = pen.getImageData(0, 0, copy.width, copy.height)
            const sums = [0, 0, 0, 0]
            for (let i = 0; i < data.length; i++) sums[i % 4] += data[i]
            return sums.map(sum => 4 * sum / data.length)
          })
        """)


@contextlib.contextmanager
def open_tab():
    program = os.environ.get("CHROME_PATH") or os.environ.get("CHROME") or shutil.which("chromium")
    with tempfile.TemporaryDirectory(ignore_cleanup_errors=True) as profile:
        # Chromium takes requests on descriptor 3, and replies on 4.
        chromium = subprocess.Popen(
            ["sh", "-c", 'exec timeout 550 "$@" 3<&0 4>&1 </dev/null >/dev/null 2>&1', "sh"]
            + [program, f"--user-data-dir={profile}", *CHROMIUM_FLAGS],
            stdin=subprocess.PIPE,
            stdout=subprocess.PIPE,
            bufsize=0,
        )
        try:
            yield Tab(chromium)
        finally:
            chromium.terminate()
            chromium.wait()


def wait_until(what, is_so):
    deadline = time.monotonic() + 150
    while not is_so():
        assert time.monotonic() < deadline, f"gave up waiting until {what}"
        time.sleep(0.1)


def are_alike(pictures, others):
    return len(pictures) == len(others) and all(
        abs(a - b) < 1 for one, other in zip(pictures, others) for a, b in zip(one, other)
    )


def settled_pictures(tab, count):
    seen = [[]]

    def has_settled():
        time.sleep(0.5)
        seen.append(tab.pictures())
        is_painted = len(seen[-1]) == count and all(opacity > 10 for *_, opacity in seen[-1])
        return is_painted and are_alike(seen[-1], seen[-2])

    wait_until(f"{count} pictures are painted", has_settled)
    return seen[-1]


def is_standing_back(tab):
    return tab.run("""
      [...document.querySelectorAll("button[aria-pressed=true]")]
        .some(button => button.textContent == "Stand back")
    """)


def sketch(floor, pace, notch, is_home=False, **rest):
    stance = {"floor": floor, "pace": pace, "notch": notch}
    return {"stance": stance, "favors": 0, "is_home": [is_home, False, False], **rest}


def open_with_bathtub_home(tab, address):
    sketches = [
        sketch(0, 0, 4),
        sketch(0, 0, 5, carried=0, cause={"lifted": 0}),
        sketch(1, 10, 5, is_home=True, cause={"delivered": 0}),
    ]
    saved = json.dumps(json.dumps({"sketches": sketches}))
    source = f"localStorage.setItem('sketchbook/cottage', {saved})"
    tab.call("Page.enable")
    tab.call("Page.addScriptToEvaluateOnNewDocument", source=source)
    tab.call("Page.navigate", url=address)
    wait_until("the climb has opened", lambda: tab.text(".tally") == "1 of 3 home")


def expect_pictures_back(tab, before):
    wait_until("the pictures are back", lambda: are_alike(tab.pictures(), before))
    assert is_standing_back(tab) and tab.text(".tally") == "1 of 3 home"


def main():
    handler = functools.partial(QuietHandler, directory=os.environ["SITE"])
    server = http.server.ThreadingHTTPServer(("127.0.0.1", 0), handler)
    threading.Thread(target=server.serve_forever, daemon=True).start()
    with open_tab() as tab:
        open_with_bathtub_home(tab, f"http://127.0.0.1:{server.server_port}/")

        # These are the plate, the portrait and the three things that are moving in.
        plate, portrait, *things = settled_pictures(tab, 5)
        tab.restart_graphics()
        expect_pictures_back(tab, [plate, portrait, *things])

        tab.press("KeyP")
        wait_until("the game is going", lambda: not is_standing_back(tab))
        tab.restart_graphics()
        expect_pictures_back(tab, [plate, *things])


main()
