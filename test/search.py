#!/usr/bin/env python3
"""Searches in the built site, in Chromium. Page tests have no real workers, so only this shows how
long a search takes, and that the page stays usable meanwhile."""
import functools, http.server, json, os, shutil, signal, subprocess, sys, tempfile, threading, time


class QuietHandler(http.server.SimpleHTTPRequestHandler):
    def log_message(self, *_):
        pass


class Tab:
    """Drives Chromium over its debugging pipe, which it expects as descriptors 3 and 4."""

    def __init__(self, chromium, profile):
        flags = ["--headless", "--no-sandbox", "--remote-debugging-pipe", "--window-size=1440,900"]
        self.browser = subprocess.Popen(
            ["sh", "-c", 'exec "$@" 3<&0 4>&1 </dev/null >/dev/null 2>&1', "sh", chromium, *flags,
             "--disable-background-networking", f"--user-data-dir={profile}"],
            stdin=subprocess.PIPE, stdout=subprocess.PIPE)
        self.unread, self.calls, self.session = b"", 0, {}
        target = self.call("Target.createTarget", url="about:blank")
        self.session = self.call("Target.attachToTarget", flatten=True, **target)

    def call(self, method, **params):
        self.calls += 1
        request = {"id": self.calls, "method": method, "params": params, **self.session}
        self.browser.stdin.write(json.dumps(request).encode() + b"\0")
        self.browser.stdin.flush()
        while True:
            while b"\0" not in self.unread:
                self.unread += self.browser.stdout.read1() or sys.exit("Chromium has gone")
            message, self.unread = self.unread.split(b"\0", 1)
            reply = json.loads(message)
            if reply.get("id") == self.calls:
                return reply["result"]

    def run(self, code):
        reply = self.call("Runtime.evaluate", expression=code, returnByValue=True)
        assert "exceptionDetails" not in reply, reply
        return reply["result"].get("value")

    def text(self, selector):
        return self.run(f"document.querySelector({json.dumps(selector)})?.textContent ?? ''")

    def click(self, selector):
        self.run(f"document.querySelector({json.dumps(selector)}).click()")

    def open(self, url, study=None):
        if study:
            self.run(f"localStorage.draft = {json.dumps(json.dumps(study))}; document.body.remove()")
        self.call("Page.navigate", url=url)
        while not self.text(".find"):
            time.sleep(0.1)
        assert not self.text(".alert"), "the study couldn't be read"

    def search(self, name):
        """Returns how long the search took, and the longest that the page took to answer."""
        self.click(".find")
        start, slowest = time.monotonic(), 0
        assert self.text(".search").startswith("Searching")
        while True:
            asked = time.monotonic()
            outcome = self.text(".search p")
            if not outcome.startswith("Searching"):
                print(f"{name}: {asked - start:.1f} s, answering within {slowest:.2f} s. {outcome}")
                return asked - start, slowest
            slowest = max(slowest, time.monotonic() - asked)
            time.sleep(0.1)


def largest_study():
    """It has 24 stages and 12 zones in the deepest shaft, and takes most of an hour."""
    ramps = [{"ramp": {"to": 1 + i % 2, "time": 75, "easing": 2}} for i in range(22)]
    moves = ramps[:11] + ["cruise"] + ramps[11:] + [{"ramp": {"to": 0, "time": 75, "easing": 2}}]
    zones = [{"id": i + 1, "name": f"Zone {i + 1}", "from": 300 * i, "to": 300 * i + 100,
              "limit": 3 + i, "binds": "both"} for i in range(12)]
    return {
        "plan": {"loading": 300, "dumping": 300, "changeover": 300,
                 "stages": [{"id": i + 1, "move": move} for i, move in enumerate(moves)]},
        "shaft": {"depth": 4000, "top_speed": 30, "zones": zones},
        "hoist": {"payload": 30, "skip_mass": 28, "turning_mass": 40, "rope_mass": 36,
                  "rope_stiffness": 440, "damping": 2, "rated_pull": 400, "peak_pull": 900,
                  "allowed_bounce": 900},
    }


def check(tab, url):
    tab.open(url)
    took, _ = tab.search("Today")
    assert took <= 10 and tab.text(".search").startswith("Found 2 offers")

    tab.open(url, largest_study())
    tab.click(".find")
    time.sleep(1)
    tab.click(".progress button")
    assert tab.text(".search") == ""

    took, slowest = tab.search("The largest study")
    assert slowest < took / 10 and tab.text(".search").startswith("Found")
    tab.click(".offer:last-child button")
    assert tab.text(".verdict").startswith("Accepted.") and not tab.text(".caution")

    # The availability has to reach the worker: at 100%, Today's first offer would still give 540.
    tab.run("localStorage.clear(); localStorage.availability = '75'; document.body.remove()")
    tab.open(url)
    took, _ = tab.search("Today at 75%")
    assert took <= 10 and tab.text(".output .value") == "540 t/h"
    tab.click(".offer:first-child button")
    assert tab.text(".output .value") == "570 t/h"


chromium = os.environ.get("CHROME_PATH") or shutil.which("chromium")
if not chromium:
    open(os.environ["SKIP_FILE"], "w").write("Chromium wasn't found")
    sys.exit()

signal.signal(signal.SIGALRM, lambda *_: sys.exit("It took over five minutes"))
signal.alarm(300)
handler = functools.partial(QuietHandler, directory=os.environ["SITE"])
server = http.server.ThreadingHTTPServer(("127.0.0.1", 0), handler)
threading.Thread(target=server.serve_forever, daemon=True).start()
with tempfile.TemporaryDirectory(ignore_cleanup_errors=True) as profile:
    tab = Tab(chromium, profile)
    try:
        check(tab, f"http://127.0.0.1:{server.server_port}/")
    finally:
        tab.browser.terminate()
        tab.browser.wait()
