"""Drives the built page in Chromium, for what a page test can't arrange: storage that's slow."""
import contextlib
import functools
import http.server
import json
import os
import shutil
import signal
import subprocess
import tempfile
import threading
import time

# This only bounds a failure, so it's generous enough for a busy machine.
PATIENCE_SECONDS = 30


class QuietHandler(http.server.SimpleHTTPRequestHandler):
    def log_message(self, *_):
        pass


@contextlib.contextmanager
def fresh_browser():
    """Serves the built site, and opens a browser that has never seen it."""
    handler = functools.partial(QuietHandler, directory=os.environ["SITE"])
    with http.server.ThreadingHTTPServer(("127.0.0.1", 0), handler) as server:
        threading.Thread(target=server.serve_forever, daemon=True).start()
        with tempfile.TemporaryDirectory(ignore_cleanup_errors=True) as profile:
            browser = Browser(profile, f"http://127.0.0.1:{server.server_port}")
            try:
                yield browser
            finally:
                browser.close()
                server.shutdown()


class Browser:
    def __init__(self, profile, origin):
        program = os.environ.get("CHROME_PATH") or os.environ.get("CHROME") or next(
            filter(shutil.which, ["chromium", "chromium-browser", "google-chrome"]), "chromium")

        # Chromium takes its orders on descriptor 3, and answers on 4.
        self.process = subprocess.Popen(
            ["sh", "-c", 'exec "$@" 3<&0 4>&1 >/dev/null 2>&1', "sh", program, "--headless",
             "--no-sandbox", "--remote-debugging-pipe", f"--user-data-dir={profile}"],
            stdin=subprocess.PIPE, stdout=subprocess.PIPE, start_new_session=True)
        self.origin, self.unread, self.calls = origin, b"", 0

    def close(self):
        os.killpg(self.process.pid, signal.SIGKILL)
        self.process.wait()

    def send(self, method, params, session):
        self.calls += 1
        order = {"id": self.calls, "method": method, "params": params}
        if session:
            order["sessionId"] = session
        self.process.stdin.write(json.dumps(order).encode() + b"\0")
        self.process.stdin.flush()
        return self.calls

    def call(self, method, session=None, **params):
        number = self.send(method, params, session)
        while True:
            while b"\0" not in self.unread:
                more = self.process.stdout.read1()
                assert more, "Chromium has stopped"
                self.unread += more
            text, self.unread = self.unread.split(b"\0", 1)
            message = json.loads(text)
            if message.get("method") == "Page.javascriptDialogOpening":
                self.send("Page.handleJavaScriptDialog", {"accept": True}, message["sessionId"])
            if message.get("id") == number:
                assert "error" not in message, message
                return message["result"]


class Tab:
    def __init__(self, browser, address):
        target = browser.call("Target.createTarget", url="about:blank", newWindow=True)
        session = browser.call("Target.attachToTarget", flatten=True, **target)["sessionId"]
        self.origin, self.call = browser.origin, functools.partial(browser.call, session=session)
        self.call("Page.enable")
        self.call("Emulation.setFocusEmulationEnabled", enabled=True)
        self.call("Emulation.setDeviceMetricsOverride",
                  width=1000, height=700, deviceScaleFactor=1, mobile=False)
        self.visit(address)

    def run(self, script):
        answer = self.call("Runtime.evaluate", expression=script, awaitPromise=True,
                           returnByValue=True)
        assert "exceptionDetails" not in answer, answer
        return answer["result"].get("value")

    def visit(self, address):
        self.call("Page.navigate", url=self.origin + address)
        expect(lambda: self.run("document.readyState"), "complete")

    def address(self):
        return self.run("location.pathname + location.search")

    def reload(self):
        self.visit(self.address())

    def texts(self, selector):
        return self.run(f"""[...document.querySelectorAll({json.dumps(selector)})]
          .map(element => element.textContent)""")

    def find(self, label):
        """The middle of the control that has this label, or None."""
        return self.run(f"""[...document.querySelectorAll("button, input")]
          .filter(control => (control.ariaLabel ?? control.textContent) == {json.dumps(label)})
          .map(control => control.getBoundingClientRect())
          .map(box => ({{x: box.x + box.width / 2, y: box.y + box.height / 2}}))[0]""")

    def click(self, *labels):
        for label in labels:
            expect(lambda: self.find(label) and label, label)
            self.click_at(**self.find(label))

    def click_at(self, x, y):
        for step in ["mousePressed", "mouseReleased"]:
            self.call("Input.dispatchMouseEvent", type=step, x=x, y=y, button="left", clickCount=1)

    def press(self, keys):
        """Types each character, where "\\r" is Enter."""
        for key in keys:
            name = "Enter" if key == "\r" else key
            self.call("Input.dispatchKeyEvent", type="keyDown", key=name, text=key)
            self.call("Input.dispatchKeyEvent", type="keyUp", key=name)


def expect(ask, wanted):
    """Waits until the answer is the one that's wanted."""
    deadline = time.monotonic() + PATIENCE_SECONDS
    while (found := ask()) != wanted:
        assert time.monotonic() < deadline, f"wanted {wanted!r}, but found {found!r}"
        time.sleep(0.05)
