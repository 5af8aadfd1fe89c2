"""Drives the built site in Chromium, for the scripts beside this file."""
import contextlib, functools, http.server, json, os, shutil, subprocess, sys, tempfile, threading, time


class QuietHandler(http.server.SimpleHTTPRequestHandler):
    def log_message(self, *arguments):
        pass


class Browser:
    def __init__(self, program, profile, origin):
        # Chromium reads its commands from descriptor 3, and answers on 4.
        self.process = subprocess.Popen(
            ["sh", "-c", 'exec "$@" 3<&0 4>&1 </dev/null >/dev/null 2>&1', "sh", "timeout", "400", program,
             "--headless", "--no-sandbox", "--remote-debugging-pipe", f"--user-data-dir={profile}"],
            stdin=subprocess.PIPE, stdout=subprocess.PIPE)
        self.origin, self.calls, self.unread, self.session = origin, 0, b"", {}

    def call(self, method, **params):
        self.calls += 1
        message = {"id": self.calls, "method": method, "params": params, **self.session}
        self.process.stdin.write(json.dumps(message).encode() + b"\0")
        self.process.stdin.flush()
        while True:
            while b"\0" not in self.unread:
                self.unread += self.process.stdout.read1() or sys.exit("Chromium stopped")
            line, self.unread = self.unread.split(b"\0", 1)
            answer = json.loads(line)
            if answer.get("id") == self.calls:
                return answer["result"]

    def open(self, link, first_script=""):
        self.session = {}
        target = self.call("Target.createTarget", url="about:blank")["targetId"]
        self.session = self.call("Target.attachToTarget", targetId=target, flatten=True)
        self.call("Page.enable")
        self.call("Page.addScriptToEvaluateOnNewDocument", source=first_script)
        self.paste(link)

    def paste(self, link):
        self.call("Page.navigate", url=f"{self.origin}/#{link}")

    def run(self, script):
        answer = self.call("Runtime.evaluate", expression=script, returnByValue=True, awaitPromise=True)
        assert "exceptionDetails" not in answer, answer
        return answer["result"].get("value")

    def texts(self, selector):
        return self.run(f"[...document.querySelectorAll('{selector}')].map(each => each.textContent)")

    def wait_for(self, selector):
        while not self.run(f"!!document.querySelector('{selector}')"):
            time.sleep(0.1)

    def click(self, selector):
        self.wait_for(selector)
        self.run(f"document.querySelector('{selector}').click()")

    def type(self, selector, text):
        self.wait_for(selector)
        self.run(f"""{{
          const field = document.querySelector('{selector}');
          field.value = {json.dumps(text)};
          for (const name of ['input', 'change']) field.dispatchEvent(new Event(name, {{ bubbles: true }}));
        }}""")


@contextlib.contextmanager
def chromium():
    """Serves the site and opens a browser on it, or skips the script if there's no Chromium."""
    program = os.environ.get("CHROME_PATH") or shutil.which("chromium")
    if not program:
        with open(os.environ["SKIP_FILE"], "w") as reason:
            reason.write("Chromium wasn't found")
        sys.exit(0)

    handler = functools.partial(QuietHandler, directory=os.environ["SITE"])
    server = http.server.ThreadingHTTPServer(("127.0.0.1", 0), handler)
    threading.Thread(target=server.serve_forever, daemon=True).start()
    with tempfile.TemporaryDirectory(ignore_cleanup_errors=True) as profile:
        browser = Browser(program, profile, f"http://127.0.0.1:{server.server_port}")
        try:
            yield browser
        finally:
            browser.process.terminate()
            browser.process.wait()
