"""Plays the built site in Chromium, with the settings that a page test has no way to change."""
import contextlib
import functools
import http.server
import json
import os
import shutil
import signal
import subprocess
import sys
import tempfile
import threading


class QuietFiles(http.server.SimpleHTTPRequestHandler):
    def log_message(self, *_):
        pass


@contextlib.contextmanager
def open_tab():
    names = [os.environ.get("CHROME_PATH"), "chromium", "chromium-browser", "google-chrome"]
    program = next((name for name in names if name and shutil.which(name)), None)
    if program is None:
        sys.exit("Chromium isn't on PATH, and CHROME_PATH doesn't name it.")
    files = functools.partial(QuietFiles, directory=os.environ["SITE"])
    server = http.server.ThreadingHTTPServer(("127.0.0.1", 0), files)
    threading.Thread(target=server.serve_forever, daemon=True).start()
    with tempfile.TemporaryDirectory(ignore_cleanup_errors=True) as profile:
        # Chromium takes its orders on descriptor 3, answers on 4, and quits when they close.
        browser = subprocess.Popen(
            ["sh", "-c", 'exec "$@" 3<&0 4>&1 </dev/null >/dev/null 2>&1', "sh", program,
             "--headless", "--no-sandbox", "--remote-debugging-pipe", f"--user-data-dir={profile}"],
            stdin=subprocess.PIPE, stdout=subprocess.PIPE)
        try:
            yield Tab(browser, f"http://127.0.0.1:{server.server_port}/")
        finally:
            browser.stdin.close()
            browser.wait()


class Tab:
    def __init__(self, browser, address):
        self.browser, self.address = browser, address
        self.unread, self.calls, self.session = b"", 0, {}
        target = self.call("Target.createTarget", url="about:blank")
        self.session = self.call("Target.attachToTarget", flatten=True, **target)
        self.call("Page.enable")
        with open(os.path.join(os.path.dirname(__file__), "in_page.js")) as helpers:
            self.call("Page.addScriptToEvaluateOnNewDocument", source=helpers.read())
        self.set_colors()
        self.call("Page.navigate", url="about:blank")

    def call(self, method, **params):
        self.calls += 1
        order = {"id": self.calls, "method": method, "params": params, **self.session}
        self.browser.stdin.write(json.dumps(order).encode() + b"\0")
        self.browser.stdin.flush()
        reply = self.wait_for(lambda message: message.get("id") == self.calls)
        assert "error" not in reply, reply
        return reply["result"]

    def wait_for(self, is_wanted):
        signal.alarm(120)  # A browser that hangs ends the script.
        while True:
            while b"\0" not in self.unread:
                more = self.browser.stdout.read1()
                assert more, "Chromium has quit."
                self.unread += more
            text, self.unread = self.unread.split(b"\0", 1)
            message = json.loads(text)
            if is_wanted(message):
                return message

    def ask(self, helper, *arguments):
        """Calls a function of in_page.js."""
        code = f"{helper}(...{json.dumps(arguments)})"
        reply = self.call("Runtime.evaluate", expression=code, awaitPromise=True, returnByValue=True)
        assert "exceptionDetails" not in reply, reply["result"].get("description")
        return reply["result"].get("value")

    def set_window(self, width, height, font=16):
        self.call("Page.setFontSizes", fontSizes={"standard": font})
        self.call("Emulation.setDeviceMetricsOverride",
                  width=width, height=height, deviceScaleFactor=1, mobile=False)
        self.ask("settle")

    def set_colors(self, forced=None):
        """`forced` is a contrast theme, "light" or "dark"."""
        features = {
            "forced-colors": "active" if forced else "none",
            "prefers-color-scheme": forced or "light",
            "prefers-reduced-motion": "reduce",
        }
        self.call("Emulation.setEmulatedMedia",
                  features=[{"name": name, "value": value} for name, value in features.items()])

    def begin(self, week, posted=(), draft=()):
        """Begins a new game, and plays it as far as this draft."""
        self.call("Storage.clearDataForOrigin", origin=self.address, storageTypes="local_storage")
        self.call("Page.navigate", url=self.address)
        self.press(f"#week-{week}", ".mail .seal")
        for letter in posted:
            self.write(letter)
            self.press(".desk .seal", ".mail .seal")
        self.write(draft)

    def press(self, *selectors):
        for selector in selectors:
            self.ask("press", selector)

    def write(self, letter):
        for sentence, words in letter:
            self.ask("writeLine", sentence, words)

    def click_at(self, x, y):
        for kind in ["mousePressed", "mouseReleased"]:
            self.call("Input.dispatchMouseEvent", type=kind, x=x, y=y, button="left", clickCount=1)
        self.ask("settle")

    def picture(self, **options):
        return self.call("Page.captureScreenshot", **options)["data"]


def finish(faults):
    """Ends the script, which fails if there are any faults."""
    for fault in faults:
        print(fault)
    sys.exit(1 if faults else 0)
