"""Opens the built site in Chromium, for what a page test can't do: drop files on a point of the
window, and time the page by a real clock."""
import contextlib
import functools
import http.server
import json
import os
import shutil
import subprocess
import tempfile
import threading
import time


class Quiet(http.server.SimpleHTTPRequestHandler):
    def log_message(self, *_):
        pass


class Tab:
    """Speaks Chromium's DevTools protocol, in which a zero byte ends each message."""

    def __init__(self, chromium, folder):
        self.chromium, self.folder = chromium, folder
        self.unread, self.sent, self.session = b"", 0, {}
        target = self.call("Target.createTarget", url="about:blank")
        self.session = self.call("Target.attachToTarget", flatten=True, **target)

    def call(self, method, **params):
        self.sent += 1
        message = {"id": self.sent, "method": method, "params": params, **self.session}
        self.chromium.stdin.write(json.dumps(message).encode() + b"\0")
        while True:
            while b"\0" not in self.unread:
                more = self.chromium.stdout.read(1 << 16)
                assert more, "Chromium has gone"
                self.unread += more
            text, self.unread = self.unread.split(b"\0", 1)
            reply = json.loads(text)
            assert reply.get("method") != "Inspector.targetCrashed", "the tab has crashed"
            if reply.get("id") == self.sent:
                assert "result" in reply, reply
                return reply["result"]

    def run(self, code):
        """Runs JavaScript, and returns its value once the page has been drawn again."""
        drawn = "new Promise(done => requestAnimationFrame(() => setTimeout(done)))"
        reply = self.call(
            "Runtime.evaluate",
            expression=f"(value => {drawn}.then(() => value))({code})",
            awaitPromise=True,
            returnByValue=True,
        )
        assert "exceptionDetails" not in reply, reply
        return reply["result"].get("value")

    def texts(self, selector):
        return self.run(f"[...document.querySelectorAll({selector!r})].map(it => it.textContent)")

    def becomes_true(self, condition, seconds=20):
        deadline = time.monotonic() + seconds
        while not condition():
            if time.monotonic() > deadline:
                return False
        return True

    def click(self, label):
        buttons = "[...document.querySelectorAll('button')]"
        self.run(f"{buttons}.find(it => it.textContent == {label!r}).click()")

    def slide(self, label, value):
        slider = f"document.querySelector('input[aria-label=\"{label}\"]')"
        moved = "new Event('input', { bubbles: true })"
        self.run(f"Object.assign({slider}, {{ value: {value} }}).dispatchEvent({moved})")

    def box(self, selector):
        self.run("Promise.allSettled(document.getAnimations().map(it => it.finished))")
        return self.run(f"document.querySelector({selector!r}).getBoundingClientRect().toJSON()")

    def add_file(self, name, text):
        with open(os.path.join(self.folder, name), "w") as file:
            file.write(text)

    def drop(self, x, y, names):
        files = [os.path.join(self.folder, name) for name in names]
        for kind in ["dragEnter", "dragOver", "drop"]:
            data = {"items": [], "files": files, "dragOperationsMask": 1}
            self.call("Input.dispatchDragEvent", type=kind, x=x, y=y, data=data)


@contextlib.contextmanager
def open_tab(width, height):
    program = os.environ.get("CHROME_PATH") or os.environ.get("CHROME") or shutil.which("chromium")
    assert program, "Put chromium on PATH, or set CHROME_PATH."
    handler = functools.partial(Quiet, directory=os.environ["SITE"])
    server = http.server.ThreadingHTTPServer(("127.0.0.1", 0), handler)
    threading.Thread(target=server.serve_forever, daemon=True).start()
    with tempfile.TemporaryDirectory(ignore_cleanup_errors=True) as folder:
        # It only opens our own page, and its sandbox can't start in a container.
        flags = ["--headless", "--no-sandbox", "--remote-debugging-pipe", f"--user-data-dir={folder}"]
        chromium = subprocess.Popen(
            ["sh", "-c", 'exec "$@" 3<&0 4>&1 </dev/null >/dev/null 2>&1', "sh", program, *flags],
            stdin=subprocess.PIPE,
            stdout=subprocess.PIPE,
            bufsize=0,
        )
        try:
            tab = Tab(chromium, folder)
            size = {"width": width, "height": height, "deviceScaleFactor": 1, "mobile": False}
            tab.call("Emulation.setDeviceMetricsOverride", **size)
            tab.call("Page.navigate", url=f"http://127.0.0.1:{server.server_port}/")
            assert tab.becomes_true(lambda: tab.texts("h1"), 60), "the page didn't open"
            yield tab
        finally:
            chromium.terminate()
            chromium.wait()
