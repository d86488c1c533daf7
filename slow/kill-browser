#!/usr/bin/env python3
"""Edits a claim in Chromium, kills the browser, and sees that the last edit is there afterward.

A page test can't kill its browser. Run this from the project's top.
"""
import functools
import http.server
import json
import os
import signal
import socket
import subprocess
import sys
import tempfile
import threading
import time

TITLE = "document.querySelector('.claim-title')"


class Site(http.server.SimpleHTTPRequestHandler):
    def log_message(self, *_):
        pass


class Browser:
    """Chromium with one tab, driven over its debugging pipe."""

    def __init__(self, profile, address):
        self.pipe, far_end = socket.socketpair()
        self.pipe.settimeout(60)
        self.process = subprocess.Popen(
            ["sh", "-c", 'exec "$@" 3<&0 4>&0', "sh", os.environ.get("CHROME_PATH", "chromium"),
             "--headless", "--no-sandbox", "--remote-debugging-pipe", f"--user-data-dir={profile}"],
            stdin=far_end, stdout=subprocess.DEVNULL, stderr=subprocess.DEVNULL, start_new_session=True,
        )
        self.address, self.unread, self.sent, self.session = address, b"", 0, {}

    def __enter__(self):
        return self

    def __exit__(self, *_):
        os.killpg(self.process.pid, signal.SIGKILL)
        self.process.wait()

    def call(self, method, **params):
        self.sent += 1
        request = {"id": self.sent, "method": method, "params": params, **self.session}
        self.pipe.sendall(json.dumps(request).encode() + b"\0")
        while True:
            while b"\0" not in self.unread:
                self.unread += self.pipe.recv(65536)
            message, self.unread = self.unread.split(b"\0", 1)
            if (reply := json.loads(message)).get("id") == self.sent:
                return reply["result"]

    def open_page(self):
        tab = self.call("Target.createTarget", url=self.address)
        self.session = self.call("Target.attachToTarget", **tab, flatten=True)
        time.sleep(5)

    def run(self, script):
        return self.call("Runtime.evaluate", expression=script)["result"].get("value")

    def rename_claim(self, title):
        self.run(f"{TITLE}.focus(); {TITLE}.select()")
        self.call("Input.insertText", text=title)
        self.call("Input.dispatchKeyEvent", type="keyDown", key="Enter", text="\r")


def main():
    subprocess.run(["stet", "build"], check=True, capture_output=True)
    handler = functools.partial(Site, directory="site/tmp/site")
    server = http.server.ThreadingHTTPServer(("127.0.0.1", 0), handler)
    threading.Thread(target=server.serve_forever, daemon=True).start()
    address = f"http://127.0.0.1:{server.server_port}/"

    with tempfile.TemporaryDirectory(ignore_cleanup_errors=True) as profile:
        with Browser(profile, address) as browser:
            browser.open_page()
            for number in range(1, 13):
                browser.rename_claim(f"Edit {number}")
                time.sleep(2)

        with Browser(profile, address) as browser:
            browser.open_page()
            kept = browser.run(f"{TITLE}.value")

    print(f"The browser was killed after Edit 12, and came back with {kept}.")
    return 0 if kept == "Edit 12" else 1


sys.exit(main())
