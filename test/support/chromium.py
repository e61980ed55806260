"""Shows the built site in Chromium, for the few things that a page test can't see."""
import contextlib
import fcntl
import functools
import http.server
import json
import os
import select
import shutil
import subprocess
import sys
import tempfile
import threading
import time

PATIENCE_SECONDS = 30


class QuietHandler(http.server.SimpleHTTPRequestHandler):
    def log_message(self, *_):
        pass


class Tab:
    """One tab, which is driven by the DevTools protocol over a pair of pipes."""

    def __init__(self, origin, commands, replies):
        self.origin, self.commands, self.replies = origin, commands, replies
        self.unread, self.last_id, self.session = b"", 0, {}
        target = self.send("Target.createTarget", url="about:blank")
        self.session = self.send("Target.attachToTarget", **target, flatten=True)

    def send(self, method, **params):
        self.last_id += 1
        command = {"id": self.last_id, "method": method, "params": params, **self.session}
        self.commands.write(json.dumps(command).encode() + b"\0")
        self.commands.flush()
        while (reply := self.receive()).get("id") != self.last_id:
            pass
        if "error" in reply:
            raise RuntimeError(f"{method}: {reply['error']}")
        return reply["result"]

    def receive(self):
        while b"\0" not in self.unread:
            is_ready = select.select([self.replies], [], [], PATIENCE_SECONDS)[0]
            more = os.read(self.replies, 1 << 16) if is_ready else b""
            assert more, "Chromium stopped answering"
            self.unread += more
        message, self.unread = self.unread.split(b"\0", 1)
        return json.loads(message)

    def run(self, script):
        answer = self.send(
            "Runtime.evaluate", expression=script, returnByValue=True, awaitPromise=True
        )
        if "exceptionDetails" in answer:
            raise RuntimeError(f"{script}: {answer['exceptionDetails']}")
        return answer["result"].get("value")

    def wait_until(self, condition):
        deadline = time.monotonic() + PATIENCE_SECONDS
        while time.monotonic() < deadline:
            # A page that's still loading can't answer yet.
            with contextlib.suppress(RuntimeError):
                if self.run(f"Boolean({condition})"):
                    return
            time.sleep(0.05)
        raise AssertionError(f"this never came true: {condition}")

    def visit(self, address):
        self.run("window.isLeft = true")
        self.send("Page.navigate", url=self.origin + address)
        self.wait_until("!window.isLeft && document.readyState == 'complete'")
        self.wait_until("document.querySelector('.seat')")

    def text(self, selector):
        return self.run(f"document.querySelector('{selector}').textContent")

    def press(self, keys):
        for key in keys:
            for kind in ["keyDown", "keyUp"]:
                self.send("Input.dispatchKeyEvent", type=kind, key=key)

    def click(self, label):
        self.run(f"{button(label)}.click()")

    def milliseconds_to_click(self, label, until_drawn=False):
        """Times the page's answer to a click, and with `until_drawn`, the next frame as well."""
        end = "new Promise(drawn => requestAnimationFrame(() => setTimeout(drawn)))" if until_drawn else "null"
        return self.run(f"""(async () => {{
            const button = {button(label)}
            await new Promise(requestAnimationFrame)
            const start = performance.now()
            button.click()
            await {end}
            return performance.now() - start
        }})()""")


def button(label):
    """Gives a script that finds the button with this label."""
    buttons = "[...document.querySelectorAll('button')]"
    return f"{buttons}.find(it => [it.textContent, it.ariaLabel].includes('{label}'))"


def find_chromium():
    names = [os.environ.get("CHROME_PATH"), os.environ.get("CHROME")]
    for name in names + ["chromium", "chromium-browser", "google-chrome"]:
        if name and shutil.which(name):
            return shutil.which(name)
    sys.exit("This needs Chromium, on PATH or in CHROME_PATH.")


@contextlib.contextmanager
def open_tab():
    handler = functools.partial(QuietHandler, directory=os.environ["SITE"])
    server = http.server.ThreadingHTTPServer(("127.0.0.1", 0), handler)
    (its_commands, commands), (replies, its_replies) = os.pipe(), os.pipe()

    # Chromium reads commands from descriptor 3, and answers on 4.
    def connect_pipes():
        ends = [fcntl.fcntl(end, fcntl.F_DUPFD, 5) for end in (its_commands, its_replies)]
        os.dup2(ends[0], 3)
        os.dup2(ends[1], 4)

    with server, tempfile.TemporaryDirectory(ignore_cleanup_errors=True) as profile:
        flags = ["--headless", "--remote-debugging-pipe", f"--user-data-dir={profile}"]
        flags += ["--disable-background-networking", "--disable-component-update"]
        if os.geteuid() == 0:
            flags.append("--no-sandbox")  # It won't start as root otherwise.
        browser = subprocess.Popen(
            [find_chromium(), *flags],
            preexec_fn=connect_pipes,
            close_fds=False,
            stdout=subprocess.DEVNULL,
            stderr=subprocess.DEVNULL,
        )
        threading.Thread(target=server.serve_forever, daemon=True).start()
        try:
            yield Tab(f"http://127.0.0.1:{server.server_port}", open(commands, "wb"), replies)
        finally:
            browser.terminate()
            browser.wait()
            server.shutdown()
