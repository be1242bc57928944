"""Drives the built site in Chromium, for what Stet's page tests can't set, such as forced colors."""

import base64
import contextlib
import fcntl
import functools
import http.server
import json
import os
import shutil
import subprocess
import tempfile
import threading

DECODE = """async png => {
  const picture = await createImageBitmap(new Blob([Uint8Array.fromBase64(png)]))
  const pen = new OffscreenCanvas(picture.width, picture.height).getContext('2d')
  pen.drawImage(picture, 0, 0)
  return new Uint8Array(pen.getImageData(0, 0, picture.width, picture.height).data).toBase64()
}"""


class QuietHandler(http.server.SimpleHTTPRequestHandler):
    def log_message(self, *_):
        pass


class Tab:
    def __init__(self, requests, replies, address):
        self.requests, self.replies, self.address = requests, replies, address
        self.unread, self.last_id, self.session = b"", 0, {}
        target = self.send("Target.createTarget", url="about:blank")
        self.session = self.send("Target.attachToTarget", flatten=True, **target)
        self.send("Page.enable")

    def read(self):
        while b"\0" not in self.unread:
            more = self.replies.read(1 << 20)
            if not more:
                raise RuntimeError("Chromium has gone")
            self.unread += more
        message, self.unread = self.unread.split(b"\0", 1)
        return json.loads(message)

    def send(self, method, **params):
        self.last_id += 1
        request = {"id": self.last_id, "method": method, "params": params, **self.session}
        self.requests.write(json.dumps(request).encode() + b"\0")
        self.requests.flush()
        while (reply := self.read()).get("id") != self.last_id:
            pass
        if "error" in reply:
            raise RuntimeError(f"{method}: {reply['error']}")
        return reply["result"]

    def run(self, script):
        reply = self.send("Runtime.evaluate", expression=script, awaitPromise=True, returnByValue=True)
        if "exceptionDetails" in reply:
            raise RuntimeError(reply["result"].get("description"))
        return reply["result"].get("value")

    def set_media(self, media):
        features = [{"name": name, "value": value} for name, value in media.items()]
        self.send("Emulation.setEmulatedMedia", features=features)

    def open(self, width, height):
        """Loads the page, and waits until it's drawn."""
        self.send("Emulation.setDeviceMetricsOverride",
                  width=width, height=height, deviceScaleFactor=2, mobile=False)
        self.send("Page.navigate", url=self.address)
        while self.read().get("method") != "Page.loadEventFired":
            pass
        self.run("(async () => { while (!document.querySelector('main')) await new Promise(requestAnimationFrame) })()")

    def pixels(self, box):
        """The color of each pixel in a box of the page, as (red, green, blue)."""
        png = self.send("Page.captureScreenshot", clip={**box, "scale": 1}, optimizeForSpeed=True)
        values = base64.b64decode(self.run(f"({DECODE})('{png['data']}')"))
        return list(zip(values[0::4], values[1::4], values[2::4]))


def find():
    named = os.environ.get("CHROME") or os.environ.get("CHROME_PATH")
    return named or shutil.which("chromium") or shutil.which("google-chrome")


@contextlib.contextmanager
def open_tab(site):
    """Serves the folder `site` on the loopback address, and gives a tab that can open it."""
    handler = functools.partial(QuietHandler, directory=site)
    server = http.server.ThreadingHTTPServer(("127.0.0.1", 0), handler)
    threading.Thread(target=server.serve_forever, daemon=True).start()

    # Chromium reads requests from descriptor 3, and replies on 4.
    (its_requests, requests), (replies, its_replies) = os.pipe(), os.pipe()

    def hand_over_pipes():
        copies = [fcntl.fcntl(end, fcntl.F_DUPFD, 5) for end in (its_requests, its_replies)]
        os.dup2(copies[0], 3)
        os.dup2(copies[1], 4)

    with tempfile.TemporaryDirectory(ignore_cleanup_errors=True) as profile:
        # Its sandbox doesn't start for root.
        flags = ["--no-sandbox"] if os.geteuid() == 0 else []
        browser = subprocess.Popen(
            [find(), "--headless", "--remote-debugging-pipe", f"--user-data-dir={profile}", *flags],
            preexec_fn=hand_over_pipes, close_fds=False, stderr=subprocess.DEVNULL)
        os.close(its_requests)
        os.close(its_replies)
        try:
            yield Tab(open(requests, "wb"), open(replies, "rb", 0), f"http://127.0.0.1:{server.server_port}/")
        finally:
            browser.terminate()
            browser.wait()
            server.shutdown()
