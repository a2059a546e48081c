"""Opens the built server's page in Chromium, for what a scene can't do: paper, and real time."""
import contextlib, fcntl, itertools, json, os, shutil, subprocess, sys, tempfile, time
import built_server


class Tab:
    def __init__(self, commands, replies):
        self.commands, self.replies, self.unread, self.numbers = commands, replies, b"", itertools.count(1)
        self.session = {}
        target = self.send("Target.createTarget", url="about:blank")
        self.session = self.send("Target.attachToTarget", flatten=True, **target)

    def send(self, method, /, **params):
        number = next(self.numbers)
        self.commands.write(json.dumps({"id": number, "method": method, "params": params} | self.session).encode() + b"\0")
        self.commands.flush()
        while True:
            while b"\0" not in self.unread:
                more = self.replies.read1(1 << 20)
                assert more, "Chromium has stopped"
                self.unread += more
            message, self.unread = self.unread.split(b"\0", 1)
            reply = json.loads(message)
            if reply.get("id") == number:
                return reply.get("result", {})

    def evaluate(self, script):
        return self.send("Runtime.evaluate", expression=script, returnByValue=True).get("result", {}).get("value")

    def wait_for(self, selector):
        deadline = time.monotonic() + 60
        while not self.evaluate(f"!!document.querySelector({json.dumps(selector)})"):
            assert time.monotonic() < deadline, f"nothing matches {selector}"
            time.sleep(0.05)

    def visit(self, path, selector):
        self.send("Page.navigate", url=f"http://127.0.0.1:{os.environ['PORT']}{path}")
        self.wait_for(selector)

    def click(self, label):
        self.evaluate(f"[...document.querySelectorAll('button')].find(it => it.textContent == {json.dumps(label)}).click()")


@contextlib.contextmanager
def signed_in_tab():
    program = shutil.which("chromium") or shutil.which("chromium-browser") or shutil.which("google-chrome")
    if not program:
        with open(os.environ["SKIP_FILE"], "w") as reason:
            reason.write("Chromium isn't installed")
        sys.exit()

    # Chromium reads its commands from descriptor 3, and replies on 4.
    (its_input, commands), (replies, its_output) = os.pipe(), os.pipe()
    def connect():
        for number, end in enumerate([fcntl.fcntl(it, fcntl.F_DUPFD, 5) for it in (its_input, its_output)], 3):
            os.dup2(end, number)

    with tempfile.TemporaryDirectory(ignore_cleanup_errors=True) as profile:
        flags = ["--headless", "--remote-debugging-pipe", "--window-size=1280,900", f"--user-data-dir={profile}"]
        flags += ["--no-sandbox"] if os.environ.get("STET_NO_BROWSER_SANDBOX") else []
        browser = subprocess.Popen([program] + flags, preexec_fn=connect, close_fds=False, stderr=subprocess.DEVNULL)
        os.close(its_input)
        os.close(its_output)
        try:
            tab = Tab(open(commands, "wb"), open(replies, "rb"))
            for cookie in built_server.headers["cookie"].split("; "):
                name, value = cookie.split("=", 1)
                tab.send("Network.setCookie", name=name, value=value, url=f"http://127.0.0.1:{os.environ['PORT']}")
            yield tab
        finally:
            browser.terminate()
            browser.wait()
