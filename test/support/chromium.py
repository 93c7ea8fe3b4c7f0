"""Drives the built page in Chromium, on the real clock and with scrollbars that take up room.

Stet's page tests have neither. The page is the one in the folder that SITE names.
"""
import contextlib
import functools
import http.server
import json
import os
import shutil
import subprocess
import sys
import tempfile
import threading


def expect(found, wanted, case):
    if found != wanted:
        sys.exit(f"{case}: wanted {wanted}, but found {found}")


class Tab:
    def __init__(self, browser, address):
        self.browser, self.address = browser, address
        self.calls, self.target, self.session = 0, {}, {}

    def read_until(self, is_wanted):
        while True:
            text = b""
            while (byte := self.browser.stdout.read(1)) != b"\0":
                text += byte or sys.exit("Chromium has gone.")
            if is_wanted(message := json.loads(text)):
                return message

    def call(self, method, **params):
        self.calls += 1
        request = {"id": self.calls, "method": method, "params": params, **self.session}
        self.browser.stdin.write(json.dumps(request).encode() + b"\0")
        self.browser.stdin.flush()
        reply = self.read_until(lambda message: message.get("id") == self.calls)
        assert "result" in reply, reply
        return reply["result"]

    def ask(self, script):
        """Evaluates a script, once the page has drawn what came before."""
        reply = self.call("Runtime.evaluate", awaitPromise=True, returnByValue=True,
                          expression=f"new Promise(requestAnimationFrame).then(() => {script})")
        assert "exceptionDetails" not in reply, reply
        return reply["result"].get("value")

    def open(self, width, height, is_phone=False):
        """Starts afresh from the example."""
        self.session = {}
        if self.target:
            self.call("Target.closeTarget", **self.target)
        self.target = self.call("Target.createTarget", url="about:blank")
        self.session = self.call("Target.attachToTarget", flatten=True, **self.target)
        self.call("Storage.clearDataForOrigin", origin=self.address, storageTypes="local_storage")
        self.resize(width, height, is_phone)
        self.call("Emulation.setTouchEmulationEnabled", enabled=is_phone)
        self.call("Page.enable")
        self.load()

    def load(self):
        self.call("Page.navigate", url=self.address)
        self.read_until(lambda message: message.get("method") == "Page.loadEventFired")
        while not self.read(".plan", "tagName"):
            pass

    def resize(self, width, height, is_phone=False):
        self.call("Emulation.setDeviceMetricsOverride",
                  width=width, height=height, deviceScaleFactor=1, mobile=is_phone)

    def read(self, selector, member):
        matches = f"[...document.querySelectorAll({json.dumps(selector)})]"
        return self.ask(f"{matches}.map(it => it.{member})")

    def box(self, selector):
        [box] = self.read(selector, "getBoundingClientRect().toJSON()")
        return box

    def middle(self, selector):
        box = self.box(selector)
        return box["x"] + box["width"] / 2, box["y"] + box["height"] / 2

    def mouse(self, kind, x, y):
        """The kind is "Pressed", "Moved" or "Released"."""
        self.call("Input.dispatchMouseEvent", type=f"mouse{kind}", x=x, y=y, button="left",
                  buttons=int(kind != "Released"), clickCount=int(kind != "Moved"))

    def press(self, key, shift=False):
        for kind in ["keyDown", "keyUp"]:
            self.call("Input.dispatchKeyEvent", type=kind, key=key, modifiers=8 * shift)


class QuietHandler(http.server.SimpleHTTPRequestHandler):
    def log_message(self, *_):
        pass


@contextlib.contextmanager
def open_tab():
    handler = functools.partial(QuietHandler, directory=os.environ["SITE"])
    with http.server.ThreadingHTTPServer(("127.0.0.1", 0), handler) as server, \
            tempfile.TemporaryDirectory(ignore_cleanup_errors=True) as profile:
        threading.Thread(target=server.serve_forever, daemon=True).start()
        chromium = [os.environ.get("CHROME_PATH") or shutil.which("chromium"),
                    "--headless", "--remote-debugging-pipe", f"--user-data-dir={profile}"]
        if os.geteuid() == 0:
            chromium.append("--no-sandbox")  # Root can't have one.

        # Chromium talks on descriptors 3 and 4, and quits when they're closed.
        command = ["sh", "-c", 'exec "$@" 3<&0 4>&1 >/dev/null 2>&1', "sh", *chromium]
        with subprocess.Popen(command, stdin=subprocess.PIPE, stdout=subprocess.PIPE) as browser:
            yield Tab(browser, f"http://127.0.0.1:{server.server_port}")
