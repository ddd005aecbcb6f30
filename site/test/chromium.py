"""Opens the built site in Chromium, for what a page test can't read: pixels, motion and markup."""
import contextlib
import functools
import http.server
import json
import os
import pathlib
import shutil
import subprocess
import tempfile
import threading

NAMES = ["Augusta", "Bertie", "Cosmo", "Dolly", "Ezra", "Farida"]
ROOMS = ["Library", "Drawing Room", "Music Room", "Conservatory", "Gallery", "Terrace"]

# This runs first in each page that's opened. With no save, a party opens without a question.
PRELUDE = f"""
localStorage.clear()
const ROOMS = {json.dumps(ROOMS)}
{pathlib.Path(__file__).with_name("player.js").read_text()}
"""

CROWDS = """() => all(".frame").map(
  frame => all(".name-tag", frame).map(tag => [tag.className, tag.style.cssText])
)"""


class Page:
    """One tab, which is driven by Chromium's DevTools protocol."""

    def __init__(self, browser, origin):
        self.browser, self.origin = browser, origin
        self.unread, self.last_id, self.session = b"", 0, {}
        target = self.send("Target.createTarget", url="about:blank")
        self.session = self.send("Target.attachToTarget", flatten=True, **target)
        self.send("Page.enable")
        self.send("Page.addScriptToEvaluateOnNewDocument", source=PRELUDE)

    def send(self, method, **params):
        self.last_id += 1
        request = {"id": self.last_id, "method": method, "params": params, **self.session}
        self.browser.stdin.write(json.dumps(request).encode() + b"\0")
        self.browser.stdin.flush()
        while (reply := self.receive()).get("id") != self.last_id:
            pass
        assert "error" not in reply, reply
        return reply["result"]

    def receive(self):
        while b"\0" not in self.unread:
            more = self.browser.stdout.read1()
            assert more, "Chromium has stopped"
            self.unread += more
        message, self.unread = self.unread.split(b"\0", 1)
        return json.loads(message)

    def call(self, function, *arguments):
        """Calls a JavaScript function in the page, and waits for its result."""
        expression = f"({function})(...{json.dumps(arguments)})"
        reply = self.send(
            "Runtime.evaluate", expression=expression, awaitPromise=True, returnByValue=True
        )
        thrown = reply.get("exceptionDetails")
        assert not thrown, thrown["exception"]["description"]
        return reply["result"].get("value")

    def resize(self, width, height):
        size = {"width": width, "height": height, "deviceScaleFactor": 1, "mobile": False}
        self.send("Emulation.setDeviceMetricsOverride", **size)

    def set_phone(self, is_phone):
        """A phone has taller buttons, and no scrollbar to take some of the window's width."""
        self.send("Emulation.setTouchEmulationEnabled", enabled=is_phone)
        self.send("Emulation.setScrollbarsHidden", hidden=is_phone)

    def reduce_motion(self, color_scheme="light"):
        """Chromium takes both wishes in one call, which replaces any earlier ones."""
        wishes = {"prefers-reduced-motion": "reduce", "prefers-color-scheme": color_scheme}
        features = [{"name": name, "value": value} for name, value in wishes.items()]
        self.send("Emulation.setEmulatedMedia", features=features)

    def open_party(self, number):
        self.send("Page.navigate", url=f"{self.origin}/?party={number}")
        while self.receive().get("method") != "Page.loadEventFired":
            pass
        self.call("appears", ".watch")
        assert self.call("() => all('.issue')[0].textContent") == f"Party No. {number}"

    def gather_crowds(self):
        """Gives the class and the style of each name in a crowd, by the crowd's size."""
        crowds = {}
        for party in [1, 2, 39, 73]:  # Between them, these begin with a crowd of each size.
            self.open_party(party)
            crowds.update((len(places), places) for places in self.call(CROWDS))
        return crowds


class QuietHandler(http.server.SimpleHTTPRequestHandler):
    def log_message(self, *_):
        pass


def chromium_command(profile):
    program = shutil.which("chromium") or shutil.which("google-chrome")
    assert program, "This test needs chromium or google-chrome on the PATH"
    flags = ["--headless", "--remote-debugging-pipe", "--disable-background-networking"]
    flags.append("--disable-lcd-text")  # Otherwise gray letters have colored fringes.
    if os.geteuid() == 0:
        flags.append("--no-sandbox")  # Root can't have Chromium's sandbox.

    # Chromium reads requests from descriptor 3, and writes replies to 4.
    redirect = 'exec "$@" 3<&0 4>&1 </dev/null >/dev/null 2>&1'
    return ["sh", "-c", redirect, "sh", program, f"--user-data-dir={profile}", *flags]


@contextlib.contextmanager
def open_page():
    handler = functools.partial(QuietHandler, directory=os.environ["SITE"])
    server = http.server.ThreadingHTTPServer(("127.0.0.1", 0), handler)
    threading.Thread(target=server.serve_forever, daemon=True).start()
    pipes = {"stdin": subprocess.PIPE, "stdout": subprocess.PIPE}

    # Chromium exits when its pipes are closed.
    with tempfile.TemporaryDirectory(ignore_cleanup_errors=True) as profile:
        with subprocess.Popen(chromium_command(profile), **pipes) as browser:
            yield Page(browser, f"http://127.0.0.1:{server.server_port}")
