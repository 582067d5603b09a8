"""One tab of a real Chromium, driven through its debugging pipe."""
import json
import os
import shutil
import subprocess
import sys
import tempfile
import time


class Tab:
    def __init__(self):
        program = os.environ.get("CHROME_PATH") or shutil.which("chromium") or "google-chrome"
        profile = tempfile.mkdtemp(dir=".")
        flags = ["--headless", "--no-sandbox", "--remote-debugging-pipe", f"--user-data-dir={profile}"]

        # Chromium reads its commands from descriptor 3, and answers on 4.
        self.process = subprocess.Popen(
            ["sh", "-c", 'exec "$@" 3<&0 4>&1 >/dev/null 2>&1', "sh", program, *flags],
            stdin=subprocess.PIPE,
            stdout=subprocess.PIPE,
        )
        self.unread, self.calls, self.session = b"", 0, {}
        target = self.send("Target.createTarget", url="about:blank")
        self.session = self.send("Target.attachToTarget", **target, flatten=True)

    def send(self, method, **params):
        self.calls += 1
        command = {"id": self.calls, "method": method, "params": params, **self.session}
        self.process.stdin.write(json.dumps(command).encode() + b"\0")
        self.process.stdin.flush()
        while True:
            while b"\0" not in self.unread:
                self.unread += self.process.stdout.read1() or sys.exit("Chromium has stopped")
            message, self.unread = self.unread.split(b"\0", 1)
            if (reply := json.loads(message)).get("id") == self.calls:
                assert "result" in reply, reply
                return reply["result"]

    def visit(self, person, path):
        for cookie in person.cookie.split("; "):
            name, value = cookie.split("=", 1)
            self.send("Network.setCookie", name=name, value=value, url=os.environ["URL"])
        self.send("Page.navigate", url=os.environ["URL"] + path)

    def run(self, function, *arguments):
        """Calls a JavaScript function in the page, and waits for its result."""
        call = f"({function})(...{json.dumps(arguments)})"
        reply = self.send("Runtime.evaluate", expression=call, awaitPromise=True, returnByValue=True)
        assert "exceptionDetails" not in reply, reply
        return reply["result"].get("value")

    def has(self, selector):
        return self.run("selector => document.querySelector(selector) != null", selector)

    def click(self, selector):
        """Returns whether there was anything to click."""
        click = "it => { const found = document.querySelector(it); found?.click(); return !!found }"
        return self.run(click, selector)

    def text(self):
        return self.run("() => document.body?.innerText ?? ''")

    def wait_until(self, is_ready):
        for _ in range(12_000):
            if is_ready():
                return
            time.sleep(0.01)
        raise TimeoutError(f"the page still shows: {self.text()}")

    def choose_file(self, selector, name, content):
        path = os.path.abspath(os.path.join(tempfile.mkdtemp(dir="."), name))
        with open(path, "wb") as file:
            file.write(content)
        found = self.send("Runtime.evaluate", expression=f"document.querySelector({selector!r})")
        self.send("DOM.setFileInputFiles", files=[path], objectId=found["result"]["objectId"])

    def close(self):
        self.session = {}
        self.send("Browser.close")
        self.process.wait()
