"""Plays the built page in Chromium, in real time, for the scripts beside this file.

A page test can't act while the page is busy, since each of its steps waits for the page. Nor does it
have every kind of click.
"""
import contextlib
import functools
import http.server
import json
import os
import select
import shutil
import subprocess
import tempfile
import threading
import time

PATIENCE = 120

# Notes when each town's title is first put in the page.
NOTE_TOWNS = """
    window.drawnAt = {}
    new MutationObserver(() => drawnAt[document.querySelector("h2 small")?.textContent] ??= Date.now())
        .observe(document, { subtree: true, childList: true, characterData: true })
"""


class Site(http.server.SimpleHTTPRequestHandler):
    def log_message(self, *_):
        pass


class Chromium:
    """Speaks the DevTools protocol, which Chromium reads from file 3 and writes to file 4."""

    def __init__(self, process, address):
        self.process, self.address = process, address
        self.last_id, self.replies, self.received = 0, {}, b""

    def send(self, method, session=None, **params):
        self.last_id += 1
        call = {"id": self.last_id, "method": method, "params": params}
        if session:
            call["sessionId"] = session
        self.process.stdin.write(json.dumps(call).encode() + b"\0")
        self.process.stdin.flush()
        return self.last_id

    def reply_to(self, call):
        while call not in self.replies:
            ready, _, _ = select.select([self.process.stdout], [], [], PATIENCE)
            more = os.read(self.process.stdout.fileno(), 1 << 16) if ready else b""
            assert more, "Chromium has stopped answering"
            *messages, self.received = (self.received + more).split(b"\0")
            self.replies.update((it.get("id"), it) for it in map(json.loads, messages))
        reply = self.replies.pop(call)
        assert "error" not in reply, reply
        return reply["result"]

    def call(self, method, session=None, **params):
        return self.reply_to(self.send(method, session, **params))

    @contextlib.contextmanager
    def windows(self, count):
        """Windows that share their storage, which begins empty."""
        profile = self.call("Target.createBrowserContext")
        yield [Window(self, profile) for _ in range(count)]
        self.call("Target.disposeBrowserContext", **profile)


@contextlib.contextmanager
def chromium():
    program = os.environ.get("CHROME_PATH") or os.environ.get("CHROME") or shutil.which("chromium")
    assert program, "there's no chromium on PATH, and CHROME_PATH isn't set"
    site = functools.partial(Site, directory=os.environ["SITE"])
    server = http.server.ThreadingHTTPServer(("127.0.0.1", 0), site)
    threading.Thread(target=server.serve_forever, daemon=True).start()
    with tempfile.TemporaryDirectory(ignore_cleanup_errors=True) as folder:
        flags = ["--headless", "--no-sandbox", "--remote-debugging-pipe", f"--user-data-dir={folder}"]
        command = ["sh", "-c", 'exec "$@" 3<&0 4>&1 </dev/null >/dev/null 2>&1', "sh", program]
        with subprocess.Popen(command + flags, stdin=subprocess.PIPE, stdout=subprocess.PIPE) as it:
            browser = Chromium(it, f"http://127.0.0.1:{server.server_port}")
            try:
                yield browser
            finally:
                browser.send("Browser.close")


class Window:
    def __init__(self, browser, profile):
        self.browser = browser
        target = browser.call("Target.createTarget", url="about:blank", newWindow=True, **profile)
        self.session = browser.call("Target.attachToTarget", flatten=True, **target)["sessionId"]
        size = {"width": 1100, "height": 700, "deviceScaleFactor": 1, "mobile": False}
        self.call("Emulation.setDeviceMetricsOverride", **size)

        self.call("Page.enable")
        self.call("Page.addScriptToEvaluateOnNewDocument", source=NOTE_TOWNS)

        # The wind's animation would keep a slowed processor busy.
        still = {"name": "prefers-reduced-motion", "value": "reduce"}
        self.call("Emulation.setEmulatedMedia", features=[still])

    def send(self, method, **params):
        return self.browser.send(method, self.session, **params)

    def call(self, method, **params):
        return self.browser.call(method, self.session, **params)

    def evaluate(self, code):
        answer = self.call("Runtime.evaluate", expression=code, returnByValue=True, awaitPromise=True)
        assert "exceptionDetails" not in answer, answer
        return answer["result"].get("value")

    def slow_down(self, times):
        self.call("Emulation.setCPUThrottlingRate", rate=times)

    def texts(self, selector):
        return self.evaluate(f"[...document.querySelectorAll({selector!r})].map(it => it.textContent)")

    def turns(self):
        return int(self.texts(".tally dd")[1])

    def lamps(self):
        return len(self.texts(".panel .lamps .lit"))

    def saved(self):
        return json.loads(self.evaluate("localStorage.getItem('progress')"))

    def first_drawn(self, town):
        return self.evaluate(f"drawnAt['Town {town}']") / 1000

    def begin_opening(self, town):
        self.call("Page.navigate", url=f"{self.browser.address}/?town={town}")

    def await_town(self, town):
        assert becomes_true(PATIENCE, lambda: self.texts("h2 small") == [f"Town {town}"]), town
        self.await_frames()

    def await_frames(self):
        for _ in range(3):
            self.evaluate("new Promise(requestAnimationFrame)")

    def open(self, town):
        self.begin_opening(town)
        self.await_town(town)

    def middle_of(self, selector, text=""):
        return self.evaluate(f"""{{
            const found = [...document.querySelectorAll({selector!r})]
                .find(it => it.textContent.includes({text!r}))
            found.scrollIntoView({{ block: "nearest" }})
            const box = found.getBoundingClientRect();
            ({{ x: box.x + box.width / 2, y: box.y + box.height / 2 }})
        }}""")

    # These four don't wait for the page, which may be busy.
    def mouse(self, kind, point):
        self.send("Input.dispatchMouseEvent", type=kind, button="left", clickCount=1, **point)

    def click(self, point):
        for kind in ["mousePressed", "mouseReleased"]:
            self.mouse(kind, point)

    def tap(self, point):
        self.send("Input.dispatchTouchEvent", type="touchStart", touchPoints=[point])
        self.send("Input.dispatchTouchEvent", type="touchEnd", touchPoints=[])

    def press(self, key):
        """Returns the call that lets the key go."""
        code = {"Tab": 9, "Enter": 13, " ": 32}.get(key, 0)
        named = {"key": key, "windowsVirtualKeyCode": code}
        self.send("Input.dispatchKeyEvent", type="keyDown", text=chr(code) if code else "", **named)
        return self.send("Input.dispatchKeyEvent", type="keyUp", **named)

    def play(self, steps):
        """"B> A< h" turns B clockwise and A counterclockwise, and then presses H."""
        for step in steps.split():
            if step[-1] in "<>":
                self.evaluate(f"document.querySelector('[aria-label=\"Stone {step[0]}\"]').focus()")
                step = "ArrowRight" if step[-1] == ">" else "ArrowLeft"
            self.browser.reply_to(self.press(step))
        self.await_frames()

    def seal_r56(self):
        self.open("R56")
        self.play("E> E> D> D> E< F> F> G> C> C> B> G> F> F> E< A> E> F> F> G>")


def becomes_true(seconds, condition):
    end = time.monotonic() + seconds
    while not condition():
        if time.monotonic() > end:
            return False
        time.sleep(0.02)
    return True


def expect(seen, right, case):
    assert seen == right, f"{case}: saw {seen}, and not {right}"
