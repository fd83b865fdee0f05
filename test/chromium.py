"""Drives one tab of Chromium, by its DevTools protocol on a pipe."""
import json
import os
import select
import shutil
import signal
import time

PROGRAM = os.environ.get("CHROME_PATH") or shutil.which("chromium")

# The selector of what the page says that engineers will see.
PREVIEW = ".sheet"


class Tab:
    def __init__(self, origin, cookie, profile):
        (their_input, self.output), (self.input, their_output) = os.pipe(), os.pipe()
        flags = ["--headless", "--remote-debugging-pipe", f"--user-data-dir={profile}", "--window-size=1280,900"]
        if os.environ.get("STET_NO_BROWSER_SANDBOX"):
            flags.append("--no-sandbox")
        files = [
            (os.POSIX_SPAWN_DUP2, their_output, 99),
            (os.POSIX_SPAWN_DUP2, their_input, 3),
            (os.POSIX_SPAWN_DUP2, 99, 4),
            (os.POSIX_SPAWN_OPEN, 2, os.devnull, os.O_WRONLY, 0),
        ]
        self.process = os.posix_spawn(PROGRAM, [PROGRAM, *flags], os.environ, file_actions=files, setpgroup=0)
        os.close(their_input)
        os.close(their_output)
        self.origin, self.unread, self.last_id, self.session = origin, b"", 0, {}
        target = self.send("Target.createTarget", url="about:blank")["targetId"]
        self.session = self.send("Target.attachToTarget", targetId=target, flatten=True)
        name, value = cookie.split("=", 1)
        self.send("Network.setCookie", name=name, value=value, url=origin, secure=name.startswith("__"))

    def __enter__(self):
        return self

    def __exit__(self, *_):
        os.killpg(self.process, signal.SIGKILL)
        os.waitpid(self.process, 0)

    def close_browser(self):
        """Closes it as a person would, so that it finishes writing its profile."""
        self.session = {}
        self.send("Browser.close")
        os.waitid(os.P_PID, self.process, os.WEXITED | os.WNOWAIT)

    def send(self, method, **params):
        self.last_id += 1
        request = json.dumps({"id": self.last_id, "method": method, "params": params} | self.session)
        os.write(self.output, request.encode() + b"\0")
        while True:
            reply = self.receive()
            if reply.get("id") == self.last_id:
                assert "result" in reply, reply
                return reply["result"]

    def receive(self):
        while b"\0" not in self.unread:
            if not select.select([self.input], [], [], 60)[0]:
                raise TimeoutError("the tab didn't answer for a minute")
            self.unread += os.read(self.input, 1 << 20)
        message, self.unread = self.unread.split(b"\0", 1)
        return json.loads(message)

    def run(self, script):
        reply = self.send("Runtime.evaluate", expression=script, awaitPromise=True, returnByValue=True)
        assert "exceptionDetails" not in reply, reply
        return reply["result"].get("value")

    def wait_for(self, condition):
        """Returns once the condition is true, and the frame that shows it has been drawn."""
        deadline = time.monotonic() + 60
        while not self.run(f"!!({condition})"):
            if time.monotonic() > deadline:
                raise TimeoutError(f"{condition} wasn't true for a minute")
            time.sleep(0.01)
        self.run("new Promise(done => requestAnimationFrame(() => setTimeout(done)))")

    def visit(self, path):
        self.send("Page.navigate", url=self.origin + path)

    def type(self, selector, text):
        """Adds to a field in one event, as a paste or a key does."""
        self.run(f"""{{
            const field = document.querySelector({json.dumps(selector)});
            field.value += {json.dumps(text)};
            field.dispatchEvent(new InputEvent("input", {{bubbles: true}}));
        }}""")

    def type_by_keyboard(self, selector, text):
        """The browser only remembers what a person has typed."""
        self.wait_for(f"document.querySelector({json.dumps(selector)})")
        self.run(f"document.querySelector({json.dumps(selector)}).focus()")
        self.send("Input.insertText", text=text)

    def click_button(self, label):
        self.run(f"[...document.querySelectorAll('button')].find(it => it.textContent == {json.dumps(label)}).click()")

    def click_to_load(self, label):
        """Waits for the new page, since a script that's run before then may be cut off."""
        self.send("Page.enable")
        self.click_button(label)
        while self.receive().get("method") != "Page.loadEventFired":
            pass

    def press_enter(self, selector):
        self.run(f"document.querySelector({json.dumps(selector)}).focus()")
        self.send("Input.dispatchKeyEvent", type="keyDown", key="Enter", code="Enter", windowsVirtualKeyCode=13, text="\r")
