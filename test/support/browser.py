"""Serves the built site on the loopback address, and drives Chromium over its DevTools pipe.

Unlike a page test, this has real workers, a real clock and a video player.
"""
import contextlib
import http.server
import json
import os
import signal
import socket
import tempfile
import threading
import time
from pathlib import Path

SITE = Path(os.environ.get("SITE", "site/tmp/site")).resolve()


def until(what, look, seconds=60):
    """Gives the first answer that isn't empty or false."""
    end = time.monotonic() + seconds
    while not (found := look()):
        assert time.monotonic() < end, f"gave up waiting for {what}"
        time.sleep(0.02)
    return found


@contextlib.contextmanager
def open_browser(missing=None):
    """A path that has the text `missing` in it isn't served."""
    with tempfile.TemporaryDirectory(ignore_cleanup_errors=True) as name:
        folder = Path(name)
        (folder / "site").symlink_to(SITE)
        (folder / "blank.html").write_text("<!doctype html>")
        with serve(folder, missing) as origin, launch(folder / "profile") as pipe:
            yield Browser(pipe, origin, folder / "downloads")


@contextlib.contextmanager
def serve(folder, missing):
    class Handler(http.server.SimpleHTTPRequestHandler):
        def __init__(self, *arguments):
            super().__init__(*arguments, directory=folder)

        def do_GET(self):
            if missing and missing in self.path:
                return self.send_error(404)
            super().do_GET()

        def log_message(self, *_):
            pass

    with http.server.ThreadingHTTPServer(("127.0.0.1", 0), Handler) as server:
        threading.Thread(target=server.serve_forever).start()
        try:
            yield f"http://127.0.0.1:{server.server_port}"
        finally:
            server.shutdown()


@contextlib.contextmanager
def launch(profile):
    command = [
        os.environ.get("CHROME_PATH", "chromium"),
        "--headless",
        "--remote-debugging-pipe",
        "--disable-background-networking",
        f"--user-data-dir={profile}",
    ]

    # Chromium won't start for root with its sandbox on.
    if os.getuid() == 0:
        command.append("--no-sandbox")

    # It reads commands from descriptor 3, and answers on 4.
    ours, theirs = socket.socketpair()
    descriptors = [(os.POSIX_SPAWN_DUP2, theirs.fileno(), number) for number in (3, 4)]
    descriptors.append((os.POSIX_SPAWN_OPEN, 2, os.devnull, os.O_WRONLY, 0))
    process = os.posix_spawnp(command[0], command, os.environ, file_actions=descriptors)
    theirs.close()
    ours.settimeout(120)
    try:
        yield ours
    finally:
        ours.close()
        os.kill(process, signal.SIGTERM)
        os.waitpid(process, 0)


class Browser:
    def __init__(self, pipe, origin, downloads):
        self.pipe, self.origin, self.downloads = pipe, origin, downloads
        self.sent, self.unread = 0, b""
        self.send("Browser.setDownloadBehavior", behavior="allow", downloadPath=str(downloads))

    def send(self, method, session=None, **params):
        self.sent += 1
        command = {"id": self.sent, "method": method, "params": params, **(session or {})}
        self.pipe.sendall(json.dumps(command).encode() + b"\0")
        while (reply := self.receive()).get("id") != self.sent:
            pass
        assert "result" in reply, f"{method}: {reply}"
        return reply["result"]

    def receive(self):
        while b"\0" not in self.unread:
            more = self.pipe.recv(1 << 20)
            assert more, "Chromium has ended"
            self.unread += more
        message, _, self.unread = self.unread.partition(b"\0")
        return json.loads(message)


class Tab:
    """A phone's window, which asks for less motion. `setup` is JavaScript to run before a page."""

    def __init__(self, browser, setup=""):
        self.browser = browser
        target = browser.send("Target.createTarget", url="about:blank", newWindow=True)
        self.session = browser.send("Target.attachToTarget", flatten=True, **target)
        self.send("Page.enable")
        self.send("Page.addScriptToEvaluateOnNewDocument", source=setup)
        less_motion = {"name": "prefers-reduced-motion", "value": "reduce"}
        self.send("Emulation.setEmulatedMedia", features=[less_motion])
        self.set_pixel_ratio(1)

    def send(self, method, **params):
        return self.browser.send(method, self.session, **params)

    def set_pixel_ratio(self, ratio):
        screen = {"width": 352, "height": 800, "mobile": True, "deviceScaleFactor": ratio}
        self.send("Emulation.setDeviceMetricsOverride", **screen)

    def visit(self, path):
        self.send("Page.navigate", url=self.browser.origin + path)
        until(path, lambda: self.run("() => document.readyState") == "complete")

    def run(self, function, *arguments):
        """Calls a JavaScript function in the page, and waits for its result."""
        call = f"({function})(...{json.dumps(arguments)})"
        reply = self.send(
            "Runtime.evaluate", expression=call, awaitPromise=True, returnByValue=True, userGesture=True
        )
        assert "exceptionDetails" not in reply, reply["result"]
        return reply["result"].get("value")

    def text(self, selector):
        return self.run("selector => document.querySelector(selector)?.textContent", selector)
