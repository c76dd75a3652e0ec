"""Opens screens in a real Chromium, and measures the work that each takes to draw."""
import json, os, shutil, subprocess, time


class Chromium:
    """Talks to the browser by its DevTools pipe, which is file descriptors 3 and 4."""

    def __init__(self):
        program = os.environ.get("CHROME_PATH") or shutil.which("chromium") or "google-chrome"
        flags = "--headless --no-sandbox --no-proxy-server --remote-debugging-pipe --user-data-dir=profile"
        self.process = subprocess.Popen(
            ["sh", "-c", f'exec "$0" {flags} 3<&0 4>&1 >chromium.log 2>&1', program],
            stdin=subprocess.PIPE, stdout=subprocess.PIPE,
        )
        self.last_id, self.unread = 0, b""

    def close(self):
        self.process.terminate()
        self.process.wait()

    def send(self, method, session=None, **params):
        self.last_id += 1
        message = {"id": self.last_id, "method": method, "params": params}
        if session:
            message["sessionId"] = session
        self.process.stdin.write(json.dumps(message).encode() + b"\0")
        self.process.stdin.flush()
        while True:
            while b"\0" not in self.unread:
                more = self.process.stdout.read1()
                assert more, "Chromium has stopped"
                self.unread += more
            text, self.unread = self.unread.split(b"\0", 1)
            reply = json.loads(text)
            if reply.get("id") == self.last_id:
                return reply.get("result", {})

    def open(self, url, cookies):
        tab = self.send("Target.createTarget", url="about:blank")["targetId"]
        session = self.send("Target.attachToTarget", targetId=tab, flatten=True)["sessionId"]
        for cookie in cookies:
            self.send("Network.setCookie", session, url=url, name=cookie.name, value=cookie.value)
        self.send("Performance.enable", session, timeDomain="threadTicks")
        self.send("Page.navigate", session, url=url)
        return tab, session

    def wait_for(self, session, question):
        """Asks the page until the answer is true or has text, and returns that."""
        deadline = time.time() + 120
        while not (answer := self.send("Runtime.evaluate", session, expression=question).get("result", {}).get("value")):
            assert time.time() < deadline, f"the page never answered {question}"
            time.sleep(0.05)
        return answer

    def seconds_to_draw(self, url, cookies, selector):
        """Gives the page's own CPU time to show `selector`, so a busy machine hardly counts."""
        tab, session = self.open(url, cookies)
        self.wait_for(session, f"!!document.querySelector({json.dumps(selector)})")
        time.sleep(0.3)  # Some of the drawing may come after that.
        self.send("Runtime.evaluate", session, expression="0")
        metrics = self.send("Performance.getMetrics", session)["metrics"]
        self.send("Target.closeTarget", targetId=tab)
        return next(it["value"] for it in metrics if it["name"] == "TaskDuration")

    def press(self, session, selector, until):
        """Presses a button until `until` is shown, since the page's script may still be coming."""
        button, shown = (f"document.querySelector({json.dumps(it)})" for it in (selector, until))
        return self.wait_for(session, f"{shown}?.textContent ?? {button}?.click()")
