# Serves the built page to a real Chromium, for what a page test can't show.
import contextlib, functools, http.server, json, os, shutil, subprocess, sys, tempfile, threading, time

PATIENCE_SECONDS = 120


class QuietHandler(http.server.SimpleHTTPRequestHandler):
    def log_message(self, *_):
        pass


class Browser:
    """Chromium takes commands on file descriptor 3, and answers on 4."""

    def __init__(self, program, profile, url):
        self.url = url
        its_input, self.commands = os.pipe()
        self.answers, its_output = os.pipe()

        def connect():
            for number, end in zip((3, 4), [os.dup(its_input), os.dup(its_output)]):
                os.dup2(end, number)

        flags = ["--headless", "--no-sandbox", "--remote-debugging-pipe", f"--user-data-dir={profile}"]
        self.process = subprocess.Popen(
            [program, *flags], preexec_fn=connect, close_fds=False, stderr=subprocess.DEVNULL
        )
        os.close(its_input)
        os.close(its_output)
        self.unread, self.sent = b"", 0

    def call(self, method, tab=None, **params):
        self.sent += 1
        command = {"id": self.sent, "method": method, "params": params}
        if tab:
            command["sessionId"] = tab
        os.write(self.commands, json.dumps(command).encode() + b"\0")
        while True:
            while b"\0" not in self.unread:
                self.unread += os.read(self.answers, 65536) or sys.exit("Chromium has stopped")
            message, self.unread = self.unread.split(b"\0", 1)
            answer = json.loads(message)
            if answer.get("id") == self.sent:
                return answer.get("result", {})

    def open_tab(self):
        target = self.call("Target.createTarget", url=self.url, newWindow=True)["targetId"]
        return self.call("Target.attachToTarget", targetId=target, flatten=True)["sessionId"]

    def value(self, tab, script):
        answer = self.call("Runtime.evaluate", tab, expression=script, awaitPromise=True)
        return answer.get("result", {}).get("value")

    def wait_for(self, tab, script):
        deadline = time.monotonic() + PATIENCE_SECONDS
        while not self.value(tab, script):
            if time.monotonic() > deadline:
                sys.exit(f"This never came true: {script}")
            time.sleep(0.02)

    def click(self, tab, label):
        buttons = "[...document.querySelectorAll('button')]"
        button = f"{buttons}.find(b => (b.ariaLabel ?? b.textContent) == {json.dumps(label)})"
        self.wait_for(tab, f"!!{button}")
        self.value(tab, f"{button}.click()")

    def download(self, tab, label, folder):
        """Clicks a button, and returns the path of the file that arrives in this empty folder."""
        self.call("Browser.setDownloadBehavior", behavior="allow", downloadPath=folder)
        self.click(tab, label)
        deadline = time.monotonic() + PATIENCE_SECONDS
        while time.monotonic() < deadline:
            for name in os.listdir(folder):
                if not name.startswith(".") and not name.endswith(".crdownload"):
                    return os.path.join(folder, name)
            time.sleep(0.02)
        sys.exit(f"No file came of {label}")

    def type_name(self, tab, name):
        self.wait_for(tab, "(f => f?.selectionEnd > f?.selectionStart)(document.querySelector('#floor-name'))")
        self.call("Input.insertText", tab, text=name)


@contextlib.contextmanager
def open_browser():
    program = os.environ.get("CHROME_PATH") or shutil.which("chromium")
    if not program:
        with open(os.environ["SKIP_FILE"], "w") as reason:
            reason.write("it needs Chromium")
        sys.exit()

    handler = functools.partial(QuietHandler, directory=os.environ["SITE"])
    server = http.server.ThreadingHTTPServer(("127.0.0.1", 0), handler)
    threading.Thread(target=server.serve_forever, daemon=True).start()
    with tempfile.TemporaryDirectory(ignore_cleanup_errors=True) as profile:
        browser = Browser(program, profile, f"http://127.0.0.1:{server.server_port}/")
        try:
            yield browser
        finally:
            browser.process.terminate()
            browser.process.wait()
