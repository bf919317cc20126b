"""Plays the built site in Chromium, through DevTools.

A page test can't reset the browser's graphics, force its colors, press a middle button or compare
whole pictures, so scripts do that with this.
"""
import base64
import contextlib
import functools
import http.server
import json
import os
import shutil
import subprocess
import tempfile
import threading
import time

# Frames keep coming, but their time moves only in Tab.wait. So the same steps always give the same
# picture, however slow the machine is.
HELD_CLOCK = """
    var frameTime = 0
    const requestFrame = requestAnimationFrame
    requestAnimationFrame = draw => requestFrame(() => draw(frameTime))
    const nextFrame = () => new Promise(requestFrame)
"""


class QuietFiles(http.server.SimpleHTTPRequestHandler):
    def log_message(self, *_):
        pass


@contextlib.contextmanager
def open_game(media=None):
    """Opens the game in a browser of its own, with nothing saved and with these media features."""
    files = functools.partial(QuietFiles, directory=os.environ["SITE"])
    server = http.server.ThreadingHTTPServer(("127.0.0.1", 0), files)
    threading.Thread(target=server.serve_forever, daemon=True).start()
    with server, tempfile.TemporaryDirectory(ignore_cleanup_errors=True) as profile:
        with start_chromium(profile) as process:
            try:
                yield Tab(process, f"http://127.0.0.1:{server.server_port}/", media or {})
            finally:
                process.terminate()
                server.shutdown()


def start_chromium(profile):
    program = os.environ.get("CHROME_PATH") or shutil.which("chromium") or "google-chrome"
    flags = [
        "--headless",
        "--mute-audio",
        "--disable-gpu-process-crash-limit",
        "--remote-debugging-pipe",
        f"--user-data-dir={profile}",
    ]
    if os.getuid() == 0:
        flags.append("--no-sandbox")  # Chromium won't start as root otherwise.

    # It reads commands from descriptor 3, and answers on 4.
    return subprocess.Popen(
        ["sh", "-c", 'exec "$@" 3<&0 4>&1 >/dev/null 2>&1', "sh", program, *flags],
        stdin=subprocess.PIPE,
        stdout=subprocess.PIPE,
    )


class Tab:
    def __init__(self, process, address, media):
        self.process, self.unread, self.last_id, self.session = process, b"", 0, None
        target = self.send("Target.createTarget", url="about:blank")["targetId"]
        attached = self.send("Target.attachToTarget", targetId=target, flatten=True)
        self.session = attached["sessionId"]
        self.send(
            "Emulation.setDeviceMetricsOverride",
            width=1280, height=800, deviceScaleFactor=1, mobile=False,
        )
        features = [{"name": name, "value": value} for name, value in media.items()]
        self.send("Emulation.setEmulatedMedia", features=features)
        self.send("Page.enable")
        self.send("Page.addScriptToEvaluateOnNewDocument", source=HELD_CLOCK)
        self.send("Page.navigate", url=address)
        self.wait_until("document.querySelector('canvas.action')")

    def send(self, method, **params):
        self.last_id += 1
        command = {"id": self.last_id, "method": method, "params": params}
        if self.session and not method.startswith("Browser."):
            command["sessionId"] = self.session
        self.process.stdin.write(json.dumps(command).encode() + b"\0")
        self.process.stdin.flush()
        while (reply := self.receive()).get("id") != self.last_id:
            pass
        assert "error" not in reply, (method, reply)
        return reply["result"]

    def receive(self):
        while b"\0" not in self.unread:
            more = self.process.stdout.read1()
            assert more, "Chromium has ended"
            self.unread += more
        message, self.unread = self.unread.split(b"\0", 1)
        return json.loads(message)

    def run(self, script):
        reply = self.send(
            "Runtime.evaluate", expression=script, awaitPromise=True, returnByValue=True
        )
        assert "exceptionDetails" not in reply, (script, reply)
        return reply["result"].get("value")

    def wait_until(self, condition):
        deadline = time.monotonic() + 60
        while not self.run(f"Boolean({condition})"):
            assert time.monotonic() < deadline, f"never came true: {condition}"
            time.sleep(0.05)

    def wait(self, seconds):
        """Lets the game's time pass, at four frames a second."""
        self.run(f"""(async () => {{
            await nextFrame()
            for (let frame = 0; frame < {seconds} * 4; frame++) {{
                frameTime += 250
                await nextFrame()
            }}
            await nextFrame()
        }})()""")

    def screenshot(self, selector):
        """A PNG of what the screen shows where an element is, once any fade has ended."""
        self.wait(0)
        self.wait_until("document.getAnimations().length == 0")
        box = self.run(f"document.querySelector({selector!r}).getBoundingClientRect().toJSON()")
        clip = {side: box[side] for side in ["x", "y", "width", "height"]}
        shot = self.send("Page.captureScreenshot", clip={**clip, "scale": 1})
        return base64.b64decode(shot["data"])

    def texts(self, selector):
        return self.run(f"[...document.querySelectorAll({selector!r})].map(it => it.textContent)")

    def click(self, label):
        self.run(f"""[...document.querySelectorAll('button')]
            .find(it => it.textContent.includes({label!r}))
            .click()""")
        self.wait(0)

    def visit_crossing(self, name):
        self.click("Crossings")
        self.click(name)

    def set_aim(self, weight, angle, power):
        self.click(weight)
        for label, amount in [("Angle", angle), ("Power", power)]:
            self.run(f"""{{
                const slider = document.querySelector('[aria-label={label}]')
                slider.value = {amount}
                slider.dispatchEvent(new Event('input', {{ bubbles: true }}))
            }}""")

    def play(self, weight, angle, power):
        self.set_aim(weight, angle, power)
        self.click("Throw")
        self.skip_to_end()

    def skip_to_end(self):
        self.wait(0.75)
        self.click("Skip ahead")
        self.wait(0.75)
