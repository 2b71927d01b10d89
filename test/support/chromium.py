"""Drives the built site in Chromium, for what a page test can't do: tabs that really run at the
same moment, and the browser's own font size."""
import functools
import http.server
import json
import os
import shutil
import subprocess
import tempfile
import threading
import time


class QuietHandler(http.server.SimpleHTTPRequestHandler):
    def log_message(self, *_):
        pass


class Browser:
    def __enter__(self):
        handler = functools.partial(QuietHandler, directory=os.environ["SITE"])
        self.server = http.server.ThreadingHTTPServer(("127.0.0.1", 0), handler)
        threading.Thread(target=self.server.serve_forever, daemon=True).start()
        self.site = f"http://127.0.0.1:{self.server.server_port}/"
        self.profile = tempfile.TemporaryDirectory(ignore_cleanup_errors=True)
        command = [
            os.environ.get("CHROME_PATH") or shutil.which("chromium"),
            "--headless",
            "--remote-debugging-pipe",
            "--disable-background-networking",
            f"--user-data-dir={self.profile.name}",
        ]
        if os.environ.get("STET_NO_BROWSER_SANDBOX"):
            command.append("--no-sandbox")

        # Chromium takes commands on descriptor 3, and answers on 4.
        self.process = subprocess.Popen(
            ["sh", "-c", 'exec "$@" 3<&0 4>&1 </dev/null >/dev/null 2>&1', "sh", *command],
            stdin=subprocess.PIPE,
            stdout=subprocess.PIPE,
        )
        self.last_id, self.unread = 0, b""
        return self

    def __exit__(self, *_):
        self.process.terminate()
        self.process.wait()
        self.server.shutdown()
        self.profile.cleanup()

    def call(self, method, session=None, **params):
        self.last_id += 1
        request = {"id": self.last_id, "method": method, "params": params}
        if session:
            request["sessionId"] = session
        self.process.stdin.write(json.dumps(request).encode() + b"\0")
        self.process.stdin.flush()
        while True:
            while b"\0" not in self.unread:
                more = self.process.stdout.read1()
                assert more, "Chromium has gone"
                self.unread += more
            text, self.unread = self.unread.split(b"\0", 1)
            reply = json.loads(text)
            if reply.get("id") == self.last_id:
                assert "result" in reply, f"{method}: {reply}"
                return reply["result"]


class Tab:
    """Nothing is animated in it. It starts at the site's icon, which shares the site's storage."""

    def __init__(self, browser):
        self.browser = browser
        self.id = browser.call("Target.createTarget", url="about:blank")["targetId"]
        attached = browser.call("Target.attachToTarget", targetId=self.id, flatten=True)
        self.call = functools.partial(browser.call, session=attached["sessionId"])
        motion = {"name": "prefers-reduced-motion", "value": "reduce"}
        self.call("Emulation.setEmulatedMedia", features=[motion])
        self.leave()

    def run(self, script):
        reply = self.call(
            "Runtime.evaluate", expression=script, returnByValue=True, awaitPromise=True
        )
        assert "exceptionDetails" not in reply, f"{script}: {reply}"
        return reply["result"].get("value")

    def wait_for(self, selector):
        deadline = time.monotonic() + 60
        while not self.texts(selector):
            assert time.monotonic() < deadline, f"{selector} never appeared"
            time.sleep(0.02)

    def leave(self):
        self.call("Page.navigate", url=self.browser.site + "icon.svg")
        self.wait_for("svg:root")

    def visit(self, fragment, logbook=None):
        self.leave()
        if logbook:
            self.run(f"localStorage.clear(); localStorage.logbook = {json.dumps(json.dumps(logbook))}")
        self.call("Page.navigate", url=self.browser.site + fragment)
        self.wait_for("main")

    def texts(self, selector):
        return self.run(f"{matches(selector)}.map(it => it.textContent)")

    def click(self, selector, text=""):
        self.wait_for(selector)
        self.run(f"{matches(selector)}.find(it => it.textContent.includes({text!r})).click()")

    def close(self):
        self.browser.call("Target.closeTarget", targetId=self.id)


def matches(selector):
    return f"[...document.querySelectorAll({json.dumps(selector)})]"
