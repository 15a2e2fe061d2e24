"""Opens the built page in Chromium, for the checks that need a browser set up as a page test's
can't be. It speaks the DevTools protocol over a pipe."""
import contextlib
import functools
import http.server
import json
import os
import shutil
import subprocess
import tempfile
import threading
import time

SKILLS = ["reading", "direction", "day", "footnote", "transfer", "home"]


def save_at(skill, size, seed, wants_best=False, checks_in_early=False):
    """The save of someone who has finished every earlier lesson."""
    tracks = [{"right_on_small": 3, "right_on_full": 3}] * SKILLS.index(skill)
    tracks.append({"right_on_small": 3 if size == "full" else 0})
    tracks += [{}] * (len(SKILLS) - len(tracks))
    return {
        "progress": {"stet_version": 2, "tracks": tracks},
        "setting": {"lesson": {"skill": skill, "size": size}, "wants_latest": wants_best, "seed": seed},
        "is_counted": False,
        "checks_in_early": checks_in_early,
    }


class Tab:
    def __init__(self, commands, replies, address):
        self.commands, self.replies, self.address = commands, replies, address
        self.unread, self.last_id, self.session = b"", 0, None
        target = self.send("Target.createTarget", url="about:blank")["targetId"]
        self.session = self.send("Target.attachToTarget", targetId=target, flatten=True)["sessionId"]
        self.send("Page.enable")

    def send(self, method, **params):
        self.last_id += 1
        message = {"id": self.last_id, "method": method, "params": params}
        if self.session:
            message["sessionId"] = self.session
        self.commands.write(json.dumps(message).encode() + b"\0")
        self.commands.flush()
        while True:
            while b"\0" not in self.unread:
                more = self.replies.read1()
                assert more, "Chromium has stopped"
                self.unread += more
            line, _, self.unread = self.unread.partition(b"\0")
            reply = json.loads(line)
            if reply.get("id") == self.last_id:
                assert "error" not in reply, reply
                return reply["result"]

    def run(self, script):
        reply = self.send("Runtime.evaluate", expression=script, awaitPromise=True, returnByValue=True)
        assert "exceptionDetails" not in reply, reply["exceptionDetails"]
        return reply["result"].get("value")

    def wait_for(self, condition):
        deadline = time.monotonic() + 30
        while not self.run(f"Boolean({condition})"):
            assert time.monotonic() < deadline, f"this never came true: {condition}"
            time.sleep(0.02)

    def visit(self, save=None, first=""):
        """Loads the page with this save, or with none. `first` runs before the page's script."""
        text = save if isinstance(save, str) else json.dumps(save)
        store = f"localStorage.setItem('drill', {json.dumps(text)});" if save else ""
        setup = self.send("Page.addScriptToEvaluateOnNewDocument", source=f"localStorage.clear();{store}{first}")
        self.send("Page.navigate", url=self.address)
        self.wait_for("document.querySelector('.leaflet')")
        self.send("Page.removeScriptToEvaluateOnNewDocument", **setup)

    def resize(self, width, height, text_percent=100):
        """The text's size is the browser's own setting, which a style sheet's `rem` follows."""
        self.send("Page.setFontSizes", fontSizes={"standard": round(16 * text_percent / 100)})
        self.send("Emulation.setDeviceMetricsOverride", width=width, height=height, deviceScaleFactor=1, mobile=False)

    def texts(self, selector):
        return self.run(f"""[...document.querySelectorAll({json.dumps(selector)})]
            .map(it => it.innerText.replace(/\\s+/g, " ").trim())""")

    def press(self, label):
        """Scrolls to the button whose label starts so, and clicks it if all its width is in sight."""
        x, y = self.run(f"""(async () => {{
            const label = {json.dumps(label)}
            const button = [...document.querySelectorAll("button")]
                .find(it => (it.ariaLabel ?? it.innerText).startsWith(label))
            button.scrollIntoView({{ block: "center", inline: "center" }})
            await new Promise(requestAnimationFrame)
            const box = button.getBoundingClientRect(), y = box.y + box.height / 2
            if (![box.left + 3, box.right - 3].every(x => button.contains(document.elementFromPoint(x, y))))
                throw Error(`"${{label}}" is cut off or covered`)
            return [box.x + box.width / 2, y]
        }})()""")
        for step in ["mousePressed", "mouseReleased"]:
            self.send("Input.dispatchMouseEvent", type=step, x=x, y=y, button="left", clickCount=1)
        self.run("new Promise(requestAnimationFrame)")


class QuietFiles(http.server.SimpleHTTPRequestHandler):
    def log_message(self, *_):
        pass


@contextlib.contextmanager
def open_tab():
    files = functools.partial(QuietFiles, directory=os.environ["SITE"])
    program = os.environ.get("CHROME_PATH") or os.environ.get("CHROME") or shutil.which("chromium")
    with (
        http.server.ThreadingHTTPServer(("127.0.0.1", 0), files) as server,
        tempfile.TemporaryDirectory(ignore_cleanup_errors=True) as profile,
    ):
        threading.Thread(target=server.serve_forever, daemon=True).start()

        # Chromium reads commands from file 3 and answers on file 4. It only loads this project's
        # page, and its own sandbox won't start as root.
        flags = ["--headless", "--remote-debugging-pipe", "--hide-scrollbars", f"--user-data-dir={profile}"]
        flags += ["--no-sandbox"] if os.getuid() == 0 else []
        with subprocess.Popen(
            ["sh", "-c", 'exec "$@" 3<&0 4>&1 </dev/null >/dev/null 2>&1', "sh", program, *flags],
            stdin=subprocess.PIPE,
            stdout=subprocess.PIPE,
        ) as browser:
            try:
                yield Tab(browser.stdin, browser.stdout, f"http://127.0.0.1:{server.server_port}/")
            finally:
                browser.terminate()
                server.shutdown()
