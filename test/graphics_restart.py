#!/usr/bin/env python3
# Ends Chromium's graphics process under the built page, which wipes every canvas. A page test has
# no step that does that, so this drives Chromium itself.
import functools, http.server, json, os, shutil, subprocess, sys, tempfile, threading, time


class Files(http.server.SimpleHTTPRequestHandler):
    def log_message(self, *_): pass


class Chromium:
    """A browser of its own, with picture 7 in one tab and nothing in another."""

    def __enter__(self):
        self.profile = tempfile.TemporaryDirectory(ignore_cleanup_errors=True)
        flags = ["--headless", "--no-sandbox", "--remote-debugging-pipe", "--window-size=1280,800"]

        # Chromium takes commands on file 3, answers on file 4, and quits when they're closed.
        self.process = subprocess.Popen(
            ["sh", "-c", 'exec "$@" 3<&0 4>&1 >/dev/null 2>&1', "sh", chromium_path, *flags,
             f"--user-data-dir={self.profile.name}"],
            stdin=subprocess.PIPE, stdout=subprocess.PIPE)
        self.unread = b""
        self.other_tab = self.call("Target.createTarget", url="about:blank")["targetId"]
        self.tab = self.call("Target.createTarget", url=f"{site}/?picture=7")["targetId"]
        self.session = self.call("Target.attachToTarget", targetId=self.tab, flatten=True)["sessionId"]
        self.wait_until("!!document.querySelector('.strays')")
        return self

    def __exit__(self, *_):
        self.process.stdin.close()
        self.process.wait()
        self.profile.cleanup()

    def call(self, method, session=None, **params):
        command = {"id": 1, "method": method, "params": params}
        if session: command["sessionId"] = session
        self.process.stdin.write(json.dumps(command).encode() + b"\0")
        self.process.stdin.flush()
        while True:
            while b"\0" not in self.unread:
                self.unread += self.process.stdout.read1() or sys.exit("Chromium has quit")
            message, self.unread = self.unread.split(b"\0", 1)
            if "id" in (reply := json.loads(message)): return reply["result"]

    def run(self, script):
        reply = self.call("Runtime.evaluate", self.session, expression=script, returnByValue=True)
        assert "exceptionDetails" not in reply, reply
        return reply["result"].get("value")

    def wait_until(self, condition):
        deadline = time.monotonic() + 90
        while not self.run(condition):
            assert time.monotonic() < deadline, f"it never came true that {condition}"
            time.sleep(0.05)

    def restart_graphics(self, is_hidden):
        """Returns a second after the page is in sight with its graphics back."""
        self.run("""
            window.isBack = false
            window.witness = document.createElement('canvas')
            witness.getContext('2d').fillRect(0, 0, 9, 9)
            witness.oncontextrestored = () => isBack = true
            document.body.append(witness)""")
        time.sleep(0.5)
        if is_hidden:
            self.call("Target.activateTarget", targetId=self.other_tab)
            self.wait_until("document.hidden")
        self.call("Browser.crashGpuProcess")
        if is_hidden:
            time.sleep(2)
            self.call("Target.activateTarget", targetId=self.tab)
        self.wait_until("isBack && !document.hidden")
        self.run("witness.remove()")
        time.sleep(1)


def check_fresh_picture(is_hidden):
    with Chromium() as browser:
        sand = "document.querySelector('.sand').toDataURL()"
        before = browser.run(sand)
        browser.restart_graphics(is_hidden)
        assert browser.run(sand) == before, "the sand isn't drawn as it was"


names = [os.environ.get("CHROME_PATH"), os.environ.get("CHROME"), "chromium", "google-chrome"]
chromium_path = next(filter(None, (shutil.which(name) for name in names if name)))
server = http.server.ThreadingHTTPServer(
    ("127.0.0.1", 0), functools.partial(Files, directory=os.environ["SITE"]))
threading.Thread(target=server.serve_forever, daemon=True).start()
site = f"http://127.0.0.1:{server.server_port}"

check_fresh_picture(is_hidden=True)
check_fresh_picture(is_hidden=False)
