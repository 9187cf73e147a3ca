"""Opens the built site in Chromium, for the scripts that need to hear it or to aim a mouse at it."""
import contextlib
import functools
import http.server
import json
import os
import pathlib
import shutil
import subprocess
import tempfile
import threading

STEPS = ["controls.js", "listener.js"]


class QuietFiles(http.server.SimpleHTTPRequestHandler):
    def log_message(self, *_):
        pass


class Tab:
    """Speaks the DevTools protocol, whose messages are JSON that ends in a zero byte."""

    def __init__(self, commands, replies, address):
        self.commands, self.replies, self.address = commands, replies, address
        self.unread, self.sent, self.session = b"", 0, {}
        target = self.call("Target.createTarget", url="about:blank")
        self.session = self.call("Target.attachToTarget", flatten=True, **target)
        self.call("Page.enable")
        source = "".join(pathlib.Path(__file__).with_name(name).read_text() for name in STEPS)
        self.call("Page.addScriptToEvaluateOnNewDocument", source=source)

    def send(self, method, **params):
        self.sent += 1
        message = {"id": self.sent, "method": method, "params": params, **self.session}
        self.commands.write(json.dumps(message).encode() + b"\0")
        self.commands.flush()

    def wait_for(self, field, value):
        while True:
            while b"\0" not in self.unread:
                more = self.replies.read1()
                assert more, "Chromium has gone"
                self.unread += more
            text, self.unread = self.unread.split(b"\0", 1)
            message = json.loads(text)
            assert "error" not in message, message
            if message.get(field) == value:
                return message

    def call(self, method, **params):
        self.send(method, **params)
        return self.wait_for("id", self.sent)["result"]

    def open_afresh(self):
        self.send("Page.navigate", url=self.address)
        self.wait_for("method", "Page.loadEventFired")

    def do(self, step, *arguments):
        """Takes one of the steps in controls.js or listener.js, and returns its answer."""
        return self.run(f"steps.{step}", *arguments)

    def run(self, function, *arguments):
        """Calls a function that's written in JavaScript, and returns its answer."""
        expression = f"({function})(...{json.dumps(arguments)})"
        reply = self.call(
            "Runtime.evaluate", expression=expression, awaitPromise=True, returnByValue=True
        )
        assert "exceptionDetails" not in reply, (expression, reply["result"])
        return reply["result"].get("value")


@contextlib.contextmanager
def open_site():
    program = next(filter(None, map(shutil.which, ["chromium", "chromium-browser", "chrome"])), None)
    assert program, "Chromium isn't on the PATH"
    files = functools.partial(QuietFiles, directory=os.environ["SITE"])
    server = http.server.ThreadingHTTPServer(("127.0.0.1", 0), files)
    threading.Thread(target=server.serve_forever, daemon=True).start()

    with tempfile.TemporaryDirectory(ignore_cleanup_errors=True) as profile:
        flags = ["--headless", "--remote-debugging-pipe", f"--user-data-dir={profile}"]
        # This is the same choice that the page tests go by.
        if os.environ.get("STET_NO_BROWSER_SANDBOX") == "1":
            flags.append("--no-sandbox")

        # Chromium reads its commands from descriptor 3, and replies on 4.
        chromium = subprocess.Popen(
            ["sh", "-c", 'exec "$@" 3<&0 4>&1 >/dev/null 2>&1', "sh", program, *flags],
            stdin=subprocess.PIPE,
            stdout=subprocess.PIPE,
        )
        try:
            yield Tab(chromium.stdin, chromium.stdout, f"http://127.0.0.1:{server.server_port}/")
        finally:
            chromium.terminate()
            chromium.wait()
