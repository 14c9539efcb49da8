"""Drives the built site in Chromium, for what a page test can't do."""
import contextlib
import functools
import http.server
import json
import os
import shutil
import signal
import subprocess
import tempfile
import threading

# Canvases are drawn by a GPU that's in software, which may be restarted any number of times.
FLAGS = """--headless --no-sandbox --remote-debugging-pipe --window-size=1000,800
  --use-angle=swiftshader --enable-unsafe-swiftshader --ignore-gpu-blocklist
  --enable-gpu-rasterization --disable-gpu-process-crash-limit --disable-background-networking""".split()


class QuietHandler(http.server.SimpleHTTPRequestHandler):
    def log_message(self, *_):
        pass


class Tab:
    def __init__(self, process, address):
        self.process, self.address = process, address
        self.count, self.unread, self.session = 0, b"", None
        target = self.ask_browser("Target.createTarget", url="about:blank")
        self.session = self.ask_browser("Target.attachToTarget", flatten=True, **target)["sessionId"]

    def send(self, **message):
        self.count += 1
        self.process.stdin.write(json.dumps({"id": self.count, **message}).encode() + b"\0")
        self.process.stdin.flush()
        while True:
            while b"\0" not in self.unread:
                more = self.process.stdout.read1()
                assert more, "Chromium has stopped"
                self.unread += more
            text, self.unread = self.unread.split(b"\0", 1)
            reply = json.loads(text)
            if reply.get("id") == self.count:
                assert "error" not in reply, reply
                return reply["result"]

    def ask_browser(self, method, **params):
        return self.send(method=method, params=params)

    def ask(self, method, **params):
        return self.send(method=method, params=params, sessionId=self.session)

    def run(self, script):
        reply = self.ask("Runtime.evaluate", expression=script, awaitPromise=True, returnByValue=True)
        assert "exceptionDetails" not in reply, reply["exceptionDetails"]
        return reply["result"].get("value")


@contextlib.contextmanager
def open_tab(site):
    program = os.environ.get("CHROME") or os.environ.get("CHROME_PATH") or shutil.which("chromium")
    assert program, "Chromium isn't on PATH, and CHROME_PATH isn't set"
    handler = functools.partial(QuietHandler, directory=site)
    server = http.server.ThreadingHTTPServer(("127.0.0.1", 0), handler)
    threading.Thread(target=server.serve_forever, daemon=True).start()
    with tempfile.TemporaryDirectory(ignore_cleanup_errors=True) as profile:
        # Chromium reads its commands from file 3, and answers on file 4.
        command = ["sh", "-c", 'exec "$@" 3<&0 4>&1 >/dev/null 2>&1', "sh", program, *FLAGS]
        process = subprocess.Popen(
            [*command, f"--user-data-dir={profile}"],
            stdin=subprocess.PIPE,
            stdout=subprocess.PIPE,
            start_new_session=True,
        )
        try:
            yield Tab(process, f"http://127.0.0.1:{server.server_port}")
        finally:
            os.killpg(process.pid, signal.SIGKILL)
            process.wait()
            server.shutdown()
