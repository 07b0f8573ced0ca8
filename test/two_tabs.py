#!/usr/bin/env python3
# Two tabs keep a floor under one name at the same moment. Just one may store it, and the other must
# ask first. A page test finishes each tab's step before the next, so this drives Chromium itself.
import functools, http.server, json, os, shutil, subprocess, sys, tempfile, threading, time

ROUNDS = 5
PATIENCE_SECONDS = 120


class QuietHandler(http.server.SimpleHTTPRequestHandler):
    def log_message(self, *_):
        pass


class Browser:
    """Chromium takes commands on file descriptor 3, and answers on 4."""

    def __init__(self, program, profile):
        its_input, self.commands = os.pipe()
        self.answers, its_output = os.pipe()

        def connect():
            for number, end in zip((3, 4), [os.dup(its_input), os.dup(its_output)]):
                os.dup2(end, number)

        flags = ["--headless", "--no-sandbox", "--remote-debugging-pipe", f"--user-data-dir={profile}"]
        self.process = subprocess.Popen(
            [program, *flags], preexec_fn=connect, close_fds=False, stderr=subprocess.DEVNULL
        )
        os.close(its_input)
        os.close(its_output)
        self.unread, self.sent = b"", 0

    def call(self, method, tab=None, **params):
        self.sent += 1
        command = {"id": self.sent, "method": method, "params": params}
        if tab:
            command["sessionId"] = tab
        os.write(self.commands, json.dumps(command).encode() + b"\0")
        while True:
            while b"\0" not in self.unread:
                self.unread += os.read(self.answers, 65536) or sys.exit("Chromium has stopped")
            message, self.unread = self.unread.split(b"\0", 1)
            answer = json.loads(message)
            if answer.get("id") == self.sent:
                return answer.get("result", {})

    def open_tab(self, url):
        target = self.call("Target.createTarget", url=url, newWindow=True)["targetId"]
        return self.call("Target.attachToTarget", targetId=target, flatten=True)["sessionId"]

    def value(self, tab, script):
        answer = self.call("Runtime.evaluate", tab, expression=script, awaitPromise=True)
        return answer.get("result", {}).get("value")

    def wait_for(self, tab, script):
        deadline = time.monotonic() + PATIENCE_SECONDS
        while not self.value(tab, script):
            if time.monotonic() > deadline:
                sys.exit(f"This never came true: {script}")
            time.sleep(0.02)

    def click(self, tab, label):
        buttons = "[...document.querySelectorAll('button')]"
        button = f"{buttons}.find(button => button.textContent == {json.dumps(label)})"
        self.wait_for(tab, f"!!{button}")
        self.value(tab, f"{button}.click()")


def race(browser, tabs, name):
    for tab in tabs:
        browser.click(tab, "Keep")
        browser.wait_for(tab, "(f => f?.selectionEnd > f?.selectionStart)(document.querySelector('#floor-name'))")
        browser.call("Input.insertText", tab, text=name)

    # Both are held at the shelf's lock, and then let go together.
    browser.value(tabs[0], "void navigator.locks.request('floors/', () => new Promise(go => window.go = go))")
    browser.wait_for(tabs[0], "!!window.go")
    for tab in tabs:
        browser.click(tab, "Keep it")
    browser.wait_for(tabs[0], "navigator.locks.query().then(locks => locks.pending.length == 2)")
    browser.value(tabs[0], "go(); delete window.go")

    dialogs = "document.querySelectorAll('dialog').length"
    for tab in tabs:
        browser.wait_for(tab, f"{dialogs} != 1")
    asking = [tab for tab in tabs if browser.value(tab, dialogs) == 2]
    if len(asking) != 1:
        sys.exit(f"{len(asking)} of the two tabs asked before storing {name}")
    browser.click(asking[0], "Don't replace")
    browser.wait_for(asking[0], f"{dialogs} == 1")
    browser.click(asking[0], "Cancel")


def main():
    program = os.environ.get("CHROME_PATH") or shutil.which("chromium")
    if not program:
        with open(os.environ["SKIP_FILE"], "w") as reason:
            reason.write("it needs Chromium")
        return

    handler = functools.partial(QuietHandler, directory=os.environ["SITE"])
    server = http.server.ThreadingHTTPServer(("127.0.0.1", 0), handler)
    threading.Thread(target=server.serve_forever, daemon=True).start()
    with tempfile.TemporaryDirectory(ignore_cleanup_errors=True) as profile:
        browser = Browser(program, profile)
        try:
            tabs = [browser.open_tab(f"http://127.0.0.1:{server.server_port}/") for _ in range(2)]
            for number in range(ROUNDS):
                race(browser, tabs, f"Race {number}")
        finally:
            browser.process.terminate()
            browser.process.wait()


main()
