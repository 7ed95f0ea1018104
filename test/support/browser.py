"""Serves the built site on the loopback address, and drives it in Chromium over a pipe."""
import base64
import contextlib
import functools
import http.server
import json
import os
import shutil
import signal
import subprocess
import tempfile
import threading
import time


class QuietHandler(http.server.SimpleHTTPRequestHandler):
    def log_message(self, *_):
        pass


class Tab:
    def __init__(self, chromium):
        self.chromium, self.last_id, self.session, self.unread = chromium, 0, {}, b""
        target = self.call("Target.createTarget", url="about:blank")
        self.session = self.call("Target.attachToTarget", **target, flatten=True)

    def call(self, method, **params):
        self.last_id += 1
        request = {"id": self.last_id, "method": method, "params": params, **self.session}
        self.chromium.stdin.write(json.dumps(request).encode() + b"\0")
        self.chromium.stdin.flush()
        while (reply := self.next_message()).get("id") != self.last_id:
            pass
        assert "error" not in reply, f"{method}: {reply}"
        return reply["result"]

    def next_message(self):
        while b"\0" not in self.unread:
            more = self.chromium.stdout.read1()
            assert more, "Chromium has stopped"
            self.unread += more
        message, self.unread = self.unread.split(b"\0", 1)
        return json.loads(message)

    def run(self, script):
        reply = self.call(
            "Runtime.evaluate", expression=script, returnByValue=True, awaitPromise=True
        )
        assert "exceptionDetails" not in reply, f"{script}: {reply}"
        return reply["result"].get("value")

    def wait_for(self, condition):
        deadline = time.monotonic() + 60
        while not self.run(f"Boolean({condition})"):
            assert time.monotonic() < deadline, f"this never came true: {condition}"
            time.sleep(0.05)

    def settle(self):
        for _ in range(4):
            self.run("new Promise(requestAnimationFrame)")

    def click(self, label):
        self.run(f"{control(label)}.click()")
        self.settle()

    def slide(self, label, value):
        self.run(f"{control(label)}.value = {value}")
        self.run(f"{control(label)}.dispatchEvent(new Event('input', {{ bubbles: true }}))")
        self.settle()

    def press(self, key, **details):
        """Presses a real key, so that the browser acts on it too."""
        for kind in ["keyDown", "keyUp"]:
            self.call("Input.dispatchKeyEvent", type=kind, key=key, **details)
        self.settle()

    def pdf(self, width_mm, height_mm):
        """Prints on paper of this size. The page's styles choose its margins and direction."""
        reply = self.call(
            "Page.printToPDF",
            paperWidth=width_mm / 25.4,
            paperHeight=height_mm / 25.4,
            preferCSSPageSize=True,
        )
        return base64.b64decode(reply["data"])


def control(label):
    return (
        "[...document.querySelectorAll('button, input')]"
        ".find(it => (it.ariaLabel ?? (it.labels[0] ?? it).textContent.trim())"
        f" === {json.dumps(label)})"
    )


def start_chromium(profile):
    names = [os.environ.get("CHROME"), os.environ.get("CHROME_PATH")]
    names += ["chromium", "chromium-browser", "google-chrome", "chrome-headless-shell"]
    program = next((name for name in names if name and shutil.which(name)), None)
    assert program, "This test needs Chromium."
    flags = ["--headless", "--remote-debugging-pipe", f"--user-data-dir={profile}"]
    flags += ["--disable-background-networking", "--disable-component-update"]
    if os.environ.get("STET_NO_BROWSER_SANDBOX") == "1":
        flags.append("--no-sandbox")

    # Chromium reads requests from descriptor 3, and writes replies to 4.
    command = ["sh", "-c", 'exec "$@" 3<&0 4>&1 </dev/null >/dev/null 2>&1', "sh", program, *flags]
    return subprocess.Popen(
        command, stdin=subprocess.PIPE, stdout=subprocess.PIPE, start_new_session=True
    )


@contextlib.contextmanager
def new_device():
    """Gives a function that opens the site in a new Chromium, with what the last one left on disk."""
    handler = functools.partial(QuietHandler, directory=os.environ["SITE"])
    server = http.server.ThreadingHTTPServer(("127.0.0.1", 0), handler)
    threading.Thread(target=server.serve_forever, daemon=True).start()
    with tempfile.TemporaryDirectory(ignore_cleanup_errors=True) as profile:
        try:
            yield lambda: visit(f"http://127.0.0.1:{server.server_port}/", profile)
        finally:
            server.shutdown()


@contextlib.contextmanager
def visit(address, profile):
    """At the end, Chromium is killed without warning."""
    chromium = start_chromium(profile)
    try:
        tab = Tab(chromium)
        tab.call("Page.navigate", url=address)
        tab.wait_for("document.readyState === 'complete' && document.querySelector('.sheet')")
        yield tab
    finally:
        os.killpg(chromium.pid, signal.SIGKILL)
        chromium.wait()


@contextlib.contextmanager
def open_site():
    with new_device() as start_browser, start_browser() as tab:
        yield tab
