#!/usr/bin/env python3
"""Opens heavy games in Chromium, on a real clock, and times the page's longest stall."""
import functools, http.server, json, os, shutil, subprocess, sys, tempfile, threading, time

# Each has 100,000 players a day, all from US East, with ten minutes' patience and the loosest limits.
GAMES = {
    "6v6 with every server closed": "gv4-BLSHlxcjGl19uKrpuSPB1OZGAAAAAAAAg_RhFMhh2hnoAxnoAxnQBxlYAhlYAkYAAQAAAAChA98wAVM2wEJNMBgyBoP0YRTIYdoZkAEYyBmQAYTtK7xOW3fp7AAAGqCGAQE.f5453c89",
    "5v5 with everyone among friends": "gv4-BLSHlxcjGl19uKrpuSPB1OZGAQEBAQEBg_RhFMhh2hnoAxnoAxnQBxlYAhlYAkYAAQAAAAChA98wAVM2wEJNMBgyBYP0YRTIYdoZkAEYyBmQAYTtK7xOW3fp7AAYZBqghgEB.83b76f6c",
}

# Stalls are about 0.3 seconds. This leaves room for a busy machine, where unsliced work takes far more.
LONGEST_STALL_MS = 3000

WATCH = """
window.longestStall = 0;
let last = performance.now();
setInterval(() => {
  const now = performance.now();
  longestStall = Math.max(longestStall, now - last);
  last = now;
}, 10);
"""


class QuietHandler(http.server.SimpleHTTPRequestHandler):
    def log_message(self, *arguments):
        pass


class Browser:
    def __init__(self, program, profile):
        # Chromium reads its commands from descriptor 3, and answers on 4.
        self.process = subprocess.Popen(
            ["sh", "-c", 'exec "$@" 3<&0 4>&1 </dev/null >/dev/null 2>&1', "sh", "timeout", "400", program,
             "--headless", "--no-sandbox", "--remote-debugging-pipe", f"--user-data-dir={profile}"],
            stdin=subprocess.PIPE, stdout=subprocess.PIPE)
        self.calls, self.unread, self.session = 0, b"", {}

    def call(self, method, **params):
        self.calls += 1
        message = {"id": self.calls, "method": method, "params": params, **self.session}
        self.process.stdin.write(json.dumps(message).encode() + b"\0")
        self.process.stdin.flush()
        while True:
            while b"\0" not in self.unread:
                self.unread += self.process.stdout.read1() or sys.exit("Chromium stopped")
            line, self.unread = self.unread.split(b"\0", 1)
            answer = json.loads(line)
            if answer.get("id") == self.calls:
                return answer["result"]

    def open(self, address):
        self.session = {}
        target = self.call("Target.createTarget", url="about:blank")["targetId"]
        self.session = self.call("Target.attachToTarget", targetId=target, flatten=True)
        self.call("Page.enable")
        self.call("Page.addScriptToEvaluateOnNewDocument", source=WATCH)
        self.call("Page.navigate", url=address)

    def run(self, script):
        return self.call("Runtime.evaluate", expression=script)["result"].get("value")

    def wait_for(self, selector):
        while not self.run(f"!!document.querySelector('{selector}')"):
            time.sleep(0.1)

    def click(self, selector):
        self.wait_for(selector)
        self.run(f"document.querySelector('{selector}').click()")


def play(browser, name, address):
    began = time.monotonic()
    browser.open(address)
    browser.wait_for(".deck")
    run_up = time.monotonic() - began
    assert browser.run("document.querySelector('.clock .time').textContent").startswith("23:0")
    assert browser.run("document.querySelectorAll('.party').length") > 250

    browser.click("[aria-label=Speed] button:last-child")
    time.sleep(2)
    browser.click(".party:last-of-type")
    browser.wait_for(".outlook")

    # Once that party has left, it's sent back in.
    browser.click("[aria-label=Speed] button:last-child")
    browser.click(".why > button:first-of-type:enabled")
    browser.wait_for(".outlook")
    assert browser.run("document.querySelector('.facts dt:last-of-type').textContent") == "Last time"
    stall = browser.run("longestStall")
    print(f"{name}: 23:00 after {run_up:.1f} s, and the longest stall was {stall:.0f} ms")
    assert stall < LONGEST_STALL_MS


def main():
    program = os.environ.get("CHROME_PATH") or shutil.which("chromium")
    if not program:
        with open(os.environ["SKIP_FILE"], "w") as reason:
            reason.write("Chromium wasn't found")
        return

    handler = functools.partial(QuietHandler, directory=os.environ["SITE"])
    server = http.server.ThreadingHTTPServer(("127.0.0.1", 0), handler)
    threading.Thread(target=server.serve_forever, daemon=True).start()
    with tempfile.TemporaryDirectory(ignore_cleanup_errors=True) as profile:
        browser = Browser(program, profile)
        try:
            for name, link in GAMES.items():
                play(browser, name, f"http://127.0.0.1:{server.server_port}/#{link}")
        finally:
            browser.process.terminate()
            browser.process.wait()


main()
