"""Shows the built site in Chromium, for what a page test can't set, such as forced colours."""
import contextlib
import functools
import http.server
import json
import os
import shutil
import signal
import subprocess
import tempfile
import threading
import time

TIME_LIMIT_SECONDS = 240


class Tab:
    """Talks to one tab, by the DevTools protocol."""

    def __init__(self, requests, replies):
        self.requests, self.replies, self.unread = requests, replies, b""
        self.sent, self.session = 0, {}
        target = self.call("Target.createTarget", url="about:blank")
        self.session = self.call("Target.attachToTarget", flatten=True, **target)

    def call(self, method, **params):
        self.sent += 1
        request = {"id": self.sent, "method": method, "params": params, **self.session}
        self.requests.write(json.dumps(request).encode() + b"\0")
        self.requests.flush()
        while True:
            while b"\0" not in self.unread:
                more = self.replies.read1()
                assert more, "Chromium has gone"
                self.unread += more
            message, self.unread = self.unread.split(b"\0", 1)
            reply = json.loads(message)
            if reply.get("id") == self.sent:
                assert "error" not in reply, reply
                return reply["result"]

    def run(self, script):
        reply = self.call("Runtime.evaluate", expression=script, awaitPromise=True, returnByValue=True)
        assert "exceptionDetails" not in reply, reply
        return reply["result"].get("value")

    def wait_for(self, selector):
        while not self.run(f"document.querySelector({json.dumps(selector)}) !== null"):
            time.sleep(0.05)

    def click(self, label):
        self.run(f"""[...document.querySelectorAll("button, [role=tab]")]
            .find(control => (control.ariaLabel ?? control.textContent.trim()) === {json.dumps(label)})
            .click()""")

    def type(self, selector, text):
        self.wait_for(selector)
        self.run(f"document.querySelector({json.dumps(selector)}).focus()")
        self.call("Input.insertText", text=text)


class QuietFiles(http.server.SimpleHTTPRequestHandler):
    def log_message(self, *_):
        pass


def give_up(*_):
    raise TimeoutError(f"still running after {TIME_LIMIT_SECONDS} seconds")


@contextlib.contextmanager
def open_site():
    """Yields a new reader's tab, at the site that $SITE names."""
    signal.signal(signal.SIGALRM, give_up)
    signal.alarm(TIME_LIMIT_SECONDS)
    files = functools.partial(QuietFiles, directory=os.environ["SITE"])
    server = http.server.ThreadingHTTPServer(("127.0.0.1", 0), files)
    threading.Thread(target=server.serve_forever, daemon=True).start()

    program = os.environ.get("CHROME_PATH") or shutil.which("chromium")
    assert program, "this needs Chromium, on PATH or at CHROME_PATH"
    with tempfile.TemporaryDirectory(ignore_cleanup_errors=True) as profile:
        flags = ["--headless", "--remote-debugging-pipe", f"--user-data-dir={profile}"]
        if os.environ.get("STET_NO_BROWSER_SANDBOX"):
            flags.append("--no-sandbox")

        # Chromium reads requests from descriptor 3, and writes its replies to 4.
        command = ["sh", "-c", 'exec "$0" "$@" 3<&0 4>&1 >/dev/null 2>&1', program, *flags]
        with subprocess.Popen(command, stdin=subprocess.PIPE, stdout=subprocess.PIPE) as browser:
            try:
                tab = Tab(browser.stdin, browser.stdout)
                tab.call("Page.navigate", url=f"http://127.0.0.1:{server.server_port}/")
                tab.wait_for("#answer")
                yield tab
            finally:
                browser.terminate()
                server.shutdown()
