#!/usr/bin/env python3
# Ends Chromium's graphics process under the built page, which wipes every canvas. A page test has
# no step that does that, so this drives Chromium itself.
import functools, http.server, json, os, shutil, subprocess, sys, tempfile, threading, time


class Files(http.server.SimpleHTTPRequestHandler):
    def log_message(self, *_): pass


class Chromium:
    """A browser of its own, with picture 7 in one tab and nothing in another."""

    def __enter__(self):
        self.profile = tempfile.TemporaryDirectory(ignore_cleanup_errors=True)
        flags = ["--headless", "--no-sandbox", "--remote-debugging-pipe", "--window-size=1280,800"]

        # Chromium takes commands on file 3, answers on file 4, and quits when they're closed.
        self.process = subprocess.Popen(
            ["sh", "-c", 'exec "$@" 3<&0 4>&1 >/dev/null 2>&1', "sh", chromium_path, *flags,
             f"--user-data-dir={self.profile.name}"],
            stdin=subprocess.PIPE, stdout=subprocess.PIPE)
        self.unread = b""
        self.other_tab = self.call("Target.createTarget", url="about:blank")["targetId"]
        self.tab = self.call("Target.createTarget", url=f"{site}/?picture=7")["targetId"]
        attached = self.call("Target.attachToTarget", targetId=self.tab, flatten=True)
        self.session = attached["sessionId"]
        self.wait_until("!!document.querySelector('.strays')")
        return self

    def __exit__(self, *_):
        self.process.stdin.close()
        self.process.wait()
        self.profile.cleanup()

    def call(self, method, session=None, **params):
        command = {"id": 1, "method": method, "params": params}
        if session: command["sessionId"] = session
        self.process.stdin.write(json.dumps(command).encode() + b"\0")
        self.process.stdin.flush()
        while True:
            while b"\0" not in self.unread:
                self.unread += self.process.stdout.read1() or sys.exit("Chromium has quit")
            message, self.unread = self.unread.split(b"\0", 1)
            if "id" in (reply := json.loads(message)): return reply.get("result")

    def run(self, script):
        """Returns the script's value, or None if the page is between two documents."""
        reply = self.call("Runtime.evaluate", self.session, expression=script, returnByValue=True)
        if reply is None: return None
        assert "exceptionDetails" not in reply, reply
        return reply["result"].get("value")

    def wait_until(self, condition):
        deadline = time.monotonic() + 90
        while not self.run(condition):
            assert time.monotonic() < deadline, f"it never came true that {condition}"
            time.sleep(0.05)

    def click(self, label):
        button = f"[...document.querySelectorAll('button')].find(it => it.innerText == '{label}')"
        self.wait_until(f"!!{button}")
        self.run(f"{button}.click()")

    def restart_graphics(self, is_hidden):
        """Returns a second after the page is in sight with its graphics back."""
        self.run("""
            window.isBack = false
            window.witness = document.createElement('canvas')
            witness.getContext('2d').fillRect(0, 0, 9, 9)
            witness.oncontextrestored = () => isBack = true
            document.body.append(witness)""")
        time.sleep(0.5)
        if is_hidden:
            self.call("Target.activateTarget", targetId=self.other_tab)
            self.wait_until("document.hidden")
        self.call("Browser.crashGpuProcess")
        if is_hidden:
            time.sleep(2)
            self.call("Target.activateTarget", targetId=self.tab)
        self.wait_until("isBack && !document.hidden")
        self.run("witness.remove()")
        time.sleep(1)


# How each canvas on the page looks. That's a checksum, except for those that never stand still.
looks = """[...document.querySelectorAll('canvas')].map(canvas => {
    const {width, height} = canvas
    const copy = new OffscreenCanvas(width, height).getContext('2d', {willReadFrequently: true})
    copy.drawImage(canvas, 0, 0)
    const pixels = new Uint32Array(copy.getImageData(0, 0, width, height).data.buffer)
    if (pixels.every(pixel => pixel == 0)) return 'blank'
    if (canvas.matches('.overlay, .stream canvas + canvas')) return 'moving'
    return pixels.reduce((sum, pixel) => (sum * 31 + pixel) % 1000000007, 0)
})"""
figures = "[...document.querySelectorAll('.score, .heap, dialog')].map(part => part.textContent)"


def sweep(browser):
    browser.run("""
        for (const type of ['keydown', 'keyup']) {
            const event = new KeyboardEvent(type, {key: ' ', bubbles: true})
            document.querySelector('h1').dispatchEvent(event)
        }""")
    browser.wait_until("""localStorage['sweep/7']?.includes('"calm_moments":12')""")


def list_300_bests(browser):
    bests = {"by_picture": [[number, {"strays": 1, "strokes": 1}] for number in range(1, 301)]}
    browser.run(f"localStorage.bests = '{json.dumps(bests)}'")
    browser.run("window.isOld = true; location.reload()")
    browser.wait_until("!window.isOld && !!document.querySelector('.strays')")
    sweep(browser)
    browser.click("My pictures")

    # The images are painted in order, and a blank one makes a very short address.
    last_image = "document.querySelector('.poured li:last-child canvas')"
    browser.wait_until(f"{last_image}?.toDataURL().length > 5000")


def check(browser, scene, is_hidden=False):
    browser.wait_until(f"{looks}.every(look => look != 'blank')")
    before, said = browser.run(looks), browser.run(figures)
    browser.restart_graphics(is_hidden)
    after = browser.run(looks)
    assert len(after) == len(before) > 0 and browser.run(figures) == said
    wrong = sum(now != was for was, now in zip(before, after))
    if wrong: faults.append(f"{scene}: {wrong} of {len(after)} canvases aren't drawn again")


names = [os.environ.get("CHROME_PATH"), os.environ.get("CHROME"), "chromium", "google-chrome"]
chromium_path = next(filter(None, (shutil.which(name) for name in names if name)))
server = http.server.ThreadingHTTPServer(
    ("127.0.0.1", 0), functools.partial(Files, directory=os.environ["SITE"]))
threading.Thread(target=server.serve_forever, daemon=True).start()
site = f"http://127.0.0.1:{server.server_port}"

# Chromium puts up with only a few restarts, so each browser gets two.
faults = []
with Chromium() as browser:
    check(browser, "a fresh picture, hidden", is_hidden=True)
    sweep(browser)
    check(browser, "a sweep")

with Chromium() as browser:
    sweep(browser)
    browser.click("Pour into the stream")
    check(browser, "a question")
    browser.click("Pour")
    browser.wait_until("!!document.querySelector('.stream')")
    check(browser, "the stream")

with Chromium() as browser:
    check(browser, "a fresh picture")
    list_300_bests(browser)
    check(browser, "the list")

sys.exit("\n".join(faults) or None)
