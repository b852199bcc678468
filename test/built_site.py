#!/usr/bin/env python3
"""Plays the built site in Chromium, for what a page test can't set up or see."""
import contextlib
import fcntl
import http.server
import json
import os
import shutil
import signal
import subprocess
import tempfile
import threading
import time
import urllib.parse

FRESH = "#fresh-ByECEAAAASAEMA4uEioAEkyHq2s"
SMALL_FRESH = "#fresh-BQQEAAEIAAAAAAQOBBUAAJV626o"


class Site(http.server.SimpleHTTPRequestHandler):
    """Serves the site in one folder, and nowhere else."""

    folder = "/"
    missing = []

    def do_GET(self):
        # self.path has lost any second slash at its start.
        path = urllib.parse.unquote(self.requestline.split()[1].partition("?")[0])
        name = path.removeprefix(urllib.parse.unquote(self.folder)) or "index.html"
        self.directory, self.path = os.environ["SITE"], "/" + name
        if name != path and os.path.isfile(self.directory + self.path):
            return super().do_GET()
        self.missing.append(path)
        self.send_error(404)

    def log_message(self, *_):
        pass


class Tab:
    """Chromium's one tab, which is driven through the pipes at 3 and 4."""

    def __init__(self, commands, replies):
        self.commands, self.replies, self.sent, self.session = commands, replies, 0, {}
        target = self.send("Target.createTarget", url="about:blank")
        self.session = self.send("Target.attachToTarget", flatten=True, **target)

    def send(self, method, **params):
        self.sent += 1
        message = {"id": self.sent, "method": method, "params": params, **self.session}
        self.commands.write(json.dumps(message).encode() + b"\0")
        self.commands.flush()
        while True:
            reply = json.loads(b"".join(iter(lambda: self.replies.read(1) or b"\0", b"\0")))
            if reply.get("id") == self.sent:
                return reply.get("result", {})

    def run(self, script):
        options = {"awaitPromise": True, "returnByValue": True, "userGesture": True}
        reply = self.send("Runtime.evaluate", expression=script, **options)
        return reply.get("result", {}).get("value")

    def expect(self, script, wanted=True):
        deadline = time.monotonic() + 20
        while (found := self.run(script)) != wanted:
            assert time.monotonic() < deadline, f"{script} is {found!r}, and not {wanted!r}"
            time.sleep(0.05)

    def expect_text(self, selector, text):
        self.expect(f"document.querySelector({selector!r}).textContent", text)

    def click(self, selector):
        self.expect(f"document.querySelector({selector!r}).click(), true")

    def load(self, address):
        # Chromium may never answer a second move that's asked for while the first is still loading.
        self.send("Page.navigate", url="about:blank")
        self.expect("location.href == 'about:blank' && document.readyState == 'complete'")
        self.send("Page.navigate", url=address)


@contextlib.contextmanager
def open_tab():
    program = os.environ.get("CHROME_PATH") or os.environ.get("CHROME") or shutil.which("chromium")
    (its_input, commands), (replies, its_output) = os.pipe(), os.pipe()

    def connect():
        ends = [fcntl.fcntl(end, fcntl.F_DUPFD, 10) for end in (its_input, its_output)]
        for number, end in enumerate(ends, 3):
            os.dup2(end, number)

    with tempfile.TemporaryDirectory(ignore_cleanup_errors=True) as profile:
        flags = ["--headless", "--no-sandbox", "--remote-debugging-pipe", "--no-proxy-server"]
        flags += ["--disable-background-networking", f"--user-data-dir={profile}"]
        browser = subprocess.Popen(
            [program, *flags], preexec_fn=connect, close_fds=False, stderr=subprocess.DEVNULL
        )
        os.close(its_input)
        os.close(its_output)
        try:
            yield Tab(os.fdopen(commands, "wb"), os.fdopen(replies, "rb"))
        finally:
            browser.terminate()
            browser.wait()


def links_work_in_any_folder(tab, origin):
    for folder, page in [("/", ""), ("/my%20games/hide/", ""), ("/a/", "index.html"), ("//b/", "")]:
        Site.folder, plain = folder, origin + folder + page
        tab.load(plain + "?from=chat" + FRESH)
        tab.expect_text(".total b", "0 of 16")
        tab.expect("location.href", plain)
        tab.expect("fetch(document.querySelector('link[rel=icon]').href).then(it => it.ok)")
        for _ in range(2):
            tab.send("Page.navigate", url=plain + "#knights-move")
            tab.expect("location.href", plain)
            tab.expect_text(".heading h2", "Knight’s move")
        tab.click("[aria-label=Puzzles]")
        tab.click(".copying button")
        tab.expect("document.querySelector('textarea').value", plain + "#knights-move")
    assert not Site.missing, Site.missing
    Site.folder = "/"


# A page test has a clock of its own, and this turns on the order of the browser's real events.
def a_link_outlasts_the_question_that_it_declines(tab, origin):
    tab.load(origin + "/" + SMALL_FRESH)
    tab.expect_text(".total b", "0 of 8")
    tab.click("#spot-A1")
    for _ in range(5):
        tab.click("[aria-label='Start over']")
        tab.expect("document.querySelector('dialog.confirm').textContent.includes('Start over?')")
        for _ in range(2):
            tab.send("Page.navigate", url=origin + "/" + FRESH)
            tab.expect("location.href", origin + "/")
            time.sleep(0.2)
            tab.expect_text("dialog.confirm[open] .danger", "Replace it")
        tab.click("dialog.confirm button:not(.danger)")
        tab.expect("document.querySelector('dialog') == null")
        tab.expect_text(".total b", "1 of 8")
    tab.run("localStorage.clear()")


def only_a_real_copy_is_called_copied(tab, origin):
    permissions = ["clipboardReadWrite", "clipboardSanitizedWrite"]
    tab.send("Browser.grantPermissions", permissions=permissions)
    tab.send("Emulation.setFocusEmulationEnabled", enabled=True)

    # A site that isn't served by HTTPS has only the older way to copy.
    without_https = "delete Navigator.prototype.clipboard"
    for change, is_copied in [
        ("clipboard.writeText = () => Promise.reject(new Error())", False),
        (without_https, True),
        (without_https + "; document.execCommand = () => false", False),
    ]:
        link = origin + "/" + FRESH
        tab.load(link)
        tab.expect("location.href", origin + "/")
        tab.click("[aria-label=Puzzles]")
        tab.click(".copying button")
        tab.expect_text(".copying p", "Link copied")
        tab.run("window.clipboard = navigator.clipboard; clipboard.writeText('older')")
        tab.run(change)
        tab.click(".copying button")
        refusal = "This browser wouldn’t copy it. Copy it by hand."
        tab.expect_text(".copying p", "Link copied" if is_copied else refusal)
        tab.expect("clipboard.readText()", link if is_copied else "older")
        tab.run("document.querySelector('textarea').focus()")
        tab.expect("getSelection().toString()", link)


# This reads the screen's pixels, since a canvas's own don't show what a style cuts off.
def violet_in(tab, area):
    picture = tab.send("Page.captureScreenshot")["data"]
    return tab.run(f"""(async () => {{
      const bytes = Uint8Array.from(atob('{picture}'), c => c.charCodeAt(0))
      const area = {area}.map(length => Math.round(length * devicePixelRatio))
      const picture = await createImageBitmap(new Blob([bytes]), ...area)
      const pen = new OffscreenCanvas(area[2], area[3]).getContext('2d')
      pen.drawImage(picture, 0, 0)
      const pixels = new Uint32Array(pen.getImageData(0, 0, area[2], area[3]).data.buffer)
      return pixels.filter(pixel => pixel == 0xff822a5a).length / pixels.length
    }})()""")


def the_whole_flag_shows(tab, origin):
    for width, height, density in [(1280, 800, 2), (375, 700, 4)]:
        size = {"width": width, "height": height, "deviceScaleFactor": density, "mobile": False}
        tab.send("Emulation.setDeviceMetricsOverride", **size)
        for puzzle, spot in [("just-suppose", "C3"), ("just-suppose", "A5"), ("big-sky", "A7")]:
            tab.load(f"{origin}/#{puzzle}")
            tab.expect("location.href", origin + "/")
            tab.click(".trial-buttons button")
            tab.click(f"#spot-{spot}")
            box = tab.run(f"document.querySelector('#spot-{spot}').getBoundingClientRect().toJSON()")

            # The cloth runs from 75 to 99 hundredths across, and from 4 to 30 down.
            unit = box["width"] / 100
            cloth = [box["x"] + 77 * unit, box["y"] + 6 * unit, 20 * unit, 22 * unit]
            deadline = time.monotonic() + 20
            while (share := violet_in(tab, cloth)) != 1:
                assert time.monotonic() < deadline, f"{share:.1%} of {spot}'s flag shows at {width}"
            tab.run("localStorage.clear()")


signal.alarm(300)
with open_tab() as tab:
    server = http.server.ThreadingHTTPServer(("127.0.0.1", 0), Site)
    threading.Thread(target=server.serve_forever, daemon=True).start()
    for check in [
        links_work_in_any_folder,
        a_link_outlasts_the_question_that_it_declines,
        only_a_real_copy_is_called_copied,
        the_whole_flag_shows,
    ]:
        check(tab, f"http://127.0.0.1:{server.server_port}")
