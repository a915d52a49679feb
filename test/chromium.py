"""Opens the built page in Chromium, for what a page test can't do: force colors and read pixels."""
import base64
import contextlib
import functools
import http.server
import json
import os
import shutil
import subprocess
import tempfile
import threading
import time


class QuietFiles(http.server.SimpleHTTPRequestHandler):
    def log_message(self, *_):
        pass


class Tab:
    def __init__(self, commands, replies):
        self.commands, self.replies = commands, replies
        self.unread, self.sent, self.session = b"", 0, {}
        target = self.send("Target.createTarget", url="about:blank")
        self.session = self.send("Target.attachToTarget", flatten=True, **target)

    def send(self, method, **params):
        self.sent += 1
        message = {"id": self.sent, "method": method, "params": params, **self.session}
        self.commands.write(json.dumps(message).encode() + b"\0")
        self.commands.flush()
        while True:
            while b"\0" not in self.unread:
                more = self.replies.read1(1 << 20)
                assert more, "Chromium has gone"
                self.unread += more
            text, self.unread = self.unread.split(b"\0", 1)
            reply = json.loads(text)
            if reply.get("id") == self.sent:
                assert "error" not in reply, reply
                return reply["result"]

    def call(self, function, *arguments):
        """Calls a JavaScript function in the page."""
        code = f"({function})(...{json.dumps(arguments)})"
        reply = self.send("Runtime.evaluate", expression=code, awaitPromise=True, returnByValue=True)
        assert "exceptionDetails" not in reply, reply
        return reply["result"].get("value")

    def wait_until(self, function, *arguments):
        deadline = time.monotonic() + 30
        while not self.call(function, *arguments):
            assert time.monotonic() < deadline, f"waited in vain for {arguments}"
            time.sleep(0.02)

    def wait_for(self, selector, text=""):
        self.wait_until(
            """(selector, text) =>
              [...document.querySelectorAll(selector)].some(it => it.textContent.includes(text))""",
            selector, text)

    def press(self, label, within="body"):
        """Presses the first button that has these words in its label, once there is one."""
        self.wait_until(
            """(label, within) => {
              const button = [...document.querySelectorAll(`${within} button`)]
                .find(it => (it.ariaLabel ?? it.textContent).includes(label))
              button?.click()
              return Boolean(button)
            }""", label, within)

    def pixels(self, x, y, width, height):
        """The rows of (red, green, blue) that are on the screen in this part of the document."""
        clip = {"x": x, "y": y, "width": width, "height": height, "scale": 1}
        data = base64.b64decode(self.call(
            """async png => {
              const bytes = Uint8Array.from(atob(png), it => it.charCodeAt(0))
              const image = await createImageBitmap(new Blob([bytes]))
              const canvas = new OffscreenCanvas(image.width, image.height).getContext("2d")
              canvas.drawImage(image, 0, 0)
              const { data } = canvas.getImageData(0, 0, image.width, image.height)
              return btoa(Array.from(data, it => String.fromCharCode(it)).join(""))
            }""", self.send("Page.captureScreenshot", clip=clip)["data"]))
        colors = list(zip(data[0::4], data[1::4], data[2::4]))
        return [colors[row * width:(row + 1) * width] for row in range(height)]


@contextlib.contextmanager
def open_page(width, height, media):
    """A first visit, with these media features, such as {"forced-colors": "active"}."""
    files = functools.partial(QuietFiles, directory=os.environ["SITE"])
    server = http.server.ThreadingHTTPServer(("127.0.0.1", 0), files)
    threading.Thread(target=server.serve_forever, daemon=True).start()
    program = os.environ.get("CHROME_PATH") or os.environ.get("CHROME") or shutil.which("chromium")
    assert program, "this needs Chromium, on PATH or in CHROME_PATH"

    with tempfile.TemporaryDirectory(ignore_cleanup_errors=True) as profile:
        flags = ["--headless", "--remote-debugging-pipe", "--hide-scrollbars", f"--user-data-dir={profile}"]
        if os.geteuid() == 0:
            flags.append("--no-sandbox")  # It won't start as root otherwise.

        # Chromium reads commands from descriptor 3, and replies on 4.
        browser = subprocess.Popen(
            ["sh", "-c", 'exec "$@" 3<&0 4>&1 </dev/null >/dev/null 2>&1', "sh", program, *flags],
            stdin=subprocess.PIPE, stdout=subprocess.PIPE)
        try:
            tab = Tab(browser.stdin, browser.stdout)
            tab.send("Emulation.setDeviceMetricsOverride",
                     width=width, height=height, deviceScaleFactor=1, mobile=False)
            tab.send("Emulation.setEmulatedMedia",
                     features=[{"name": name, "value": value} for name, value in media.items()])
            tab.send("Page.navigate", url=f"http://127.0.0.1:{server.server_port}/")
            tab.wait_for("h1")
            yield tab
        finally:
            browser.terminate()
            browser.wait()
            server.shutdown()
