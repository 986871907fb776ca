"""Drives the built page in Chromium, for the scripts beside this file."""
import functools
import http.server
import json
import os
import shutil
import signal
import subprocess
import threading
import time

# The page gets a frame only when a test gives it one, so each run goes the same way.
STEPPED_FRAMES = """
let now = 0, waiting = [];
window.requestAnimationFrame = callback => waiting.push(callback);
window.frames_pass = async count => {
  for (let i = 0; i < count; i++) {
    now += 100;
    for (const callback of waiting.splice(0)) callback(now);
    await new Promise(done => setTimeout(done));
  }
};
"""

MUTED = """
localStorage.setItem("sound", "false");
"""

# This runs as the next page opens, since a running page stores its piece as it's left.
PIECE_ERASED = """
for (const key of Object.keys(localStorage))
  if (key.endsWith("/piece")) localStorage.removeItem(key);
"""

# Turns the sound on, counts its notes, and lists what's animated as the pillow is first drawn.
WATCHED = """
localStorage.setItem("sound", "true");
window.notes = 0;
OscillatorNode.prototype.start = () => notes++;
OscillatorNode.prototype.stop = () => {};
window.moving = () => pillow.getAnimations({subtree: true})
  .filter(it => it.playState == "running").map(it => it.animationName ?? it.transitionProperty);
new MutationObserver(() => window.pillow && (window.animations ??= moving()))
  .observe(document, {childList: true, subtree: true});
"""


class Quiet(http.server.SimpleHTTPRequestHandler):
    def log_message(self, *_):
        pass


def serve():
    """Returns the address of the built site, which is served until the script ends."""
    files = functools.partial(Quiet, directory=os.environ["SITE"])
    server = http.server.ThreadingHTTPServer(("127.0.0.1", 0), files)
    threading.Thread(target=server.serve_forever, daemon=True).start()
    return f"http://127.0.0.1:{server.server_port}/"


class Tab:
    def __init__(self, address, profile):
        self.address, self.calls, self.unread, self.session = address, 0, b"", {}
        chromium = os.environ.get("CHROME") or os.environ.get("CHROME_PATH")
        chromium = chromium or shutil.which("chromium") or "google-chrome"
        sandbox = ["--no-sandbox"] if os.geteuid() == 0 else []  # Root can't have one.

        # Chromium reads its commands from descriptor 3, and answers on 4.
        self.browser = subprocess.Popen(
            ["sh", "-c", 'exec timeout 300 "$@" 3<&0 4>&1 >/dev/null 2>&1', "sh", chromium,
             "--headless", *sandbox, "--remote-debugging-pipe", "--window-size=1280,1000",
             "--disable-background-networking", f"--user-data-dir={profile}"],
            stdin=subprocess.PIPE, stdout=subprocess.PIPE, bufsize=0, start_new_session=True)
        target = self.call("Target.createTarget", url="about:blank")
        self.session = self.call("Target.attachToTarget", flatten=True, **target)
        self.call("Page.enable")
        self.add_script(STEPPED_FRAMES)
        self.add_script(MUTED)
        self.call("Emulation.setTouchEmulationEnabled", enabled=True, maxTouchPoints=5)

    def send(self, method, **params):
        self.calls += 1
        message = {"id": self.calls, "method": method, "params": params, **self.session}
        self.browser.stdin.write(json.dumps(message).encode() + b"\0")

    def receive(self, is_wanted):
        while True:
            while b"\0" not in self.unread:
                more = self.browser.stdout.read(65536)
                assert more, "Chromium has gone"
                self.unread += more
            text, self.unread = self.unread.split(b"\0", 1)
            message = json.loads(text)
            if message.get("method") == "Page.javascriptDialogOpening":
                self.send("Page.handleJavaScriptDialog", accept=True)
            elif is_wanted(message):
                return message

    def call(self, method, **params):
        self.send(method, **params)
        asked = self.calls
        answer = self.receive(lambda message: message.get("id") == asked)
        assert "result" in answer and "exceptionDetails" not in answer["result"], answer
        return answer["result"]

    def read(self, script):
        answer = self.call(
            "Runtime.evaluate", expression=script, awaitPromise=True, returnByValue=True)
        return answer["result"].get("value")

    def add_script(self, source):
        """Has each page that's opened run this first. Returns what remove_script takes."""
        return self.call("Page.addScriptToEvaluateOnNewDocument", source=source)

    def remove_script(self, added):
        self.call("Page.removeScriptToEvaluateOnNewDocument", **added)

    def visit(self, address):
        self.send("Page.navigate", url=address)
        self.receive(lambda message: message.get("method") == "Page.loadEventFired")

    def open(self):
        self.visit(self.address)
        self.wait_for("#next-step")

    def open_fresh_twist(self):
        erasing = self.add_script(PIECE_ERASED)
        self.open()
        self.remove_script(erasing)

    def close(self):
        self.session = {}
        self.send("Browser.close")
        self.browser.communicate()

    def kill(self):
        """Ends every process of this browser at once, as a crash or a forced stop does."""
        os.killpg(self.browser.pid, signal.SIGKILL)
        self.browser.communicate()

    def wait(self, frames):
        self.read(f"frames_pass({frames})")

    def wait_for(self, selector, pause=0):
        """A worker doesn't go by the page's frames, so it needs a real pause between them."""
        for _ in range(300):
            time.sleep(pause)
            self.wait(1)
            if self.texts(selector):
                return
        raise AssertionError(f"{selector} never came")

    def texts(self, selector):
        return self.read(f"[...document.querySelectorAll('{selector}')].map(it => it.textContent)")

    def shapes(self):
        return self.read("""[...pillow.querySelectorAll('.thread, .bobbin, .right, .fault')]
          .map(it => it.getAttribute('d') ?? it.getAttribute('transform'))""")

    def click(self, label):
        self.read(f"""[...document.querySelectorAll('button')]
          .find(it => it.textContent == '{label}').click()""")

    def be_shown(self, threads):
        for _ in range(threads):
            self.click("Show me")
            self.wait_for("#next-step")

    def place(self, x, y):
        """Turns a place on the pillow into one in the window."""
        return self.read(f"""(({{x, y}}) => ({{x: Math.round(x), y: Math.round(y)}}))(
          new DOMPoint({x}, {y}).matrixTransform(pillow.getScreenCTM()))""")

    def point(self, kind, change, at, button="left"):
        """Presses, moves or releases a pen or a mouse. A pen's tip is its left button."""
        force = 0.5 if change != "Released" and button == "left" else 0
        self.call("Input.dispatchMouseEvent", type=f"mouse{change}", pointerType=kind,
                  button=button, force=force, **at)

    def touch(self, change, finger, at):
        self.call("Input.dispatchTouchEvent", type=f"touch{change}",
                  touchPoints=[{"id": finger, **at}])

    def key(self, change, code):
        key = " " if code == "Space" else code
        self.call("Input.dispatchKeyEvent", type=f"key{change}", code=code, key=key)
