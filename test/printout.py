#!/usr/bin/env python3
"""Prints the built page to PDF in Chromium, for what a page test can't see: ink, and sheets."""
import base64, functools, http.server, json, os, re, shutil, subprocess, sys, tempfile, threading, zlib

PAPERS = {"A4": (8.27, 11.69), "Letter": (8.5, 11)}


class Files(http.server.SimpleHTTPRequestHandler):
    def log_message(self, *_):
        pass


class Tab:
    """Speaks the DevTools protocol, over the browser's pipes."""

    def __init__(self, browser):
        self.browser, self.unread, self.calls, self.session = browser, b"", 0, {}
        target = self.call("Target.createTarget", url="about:blank")
        self.session = self.call("Target.attachToTarget", flatten=True, **target)

    def call(self, method, **params):
        self.calls += 1
        request = {"id": self.calls, "method": method, "params": params, **self.session}
        self.browser.stdin.write(json.dumps(request).encode() + b"\0")
        self.browser.stdin.flush()
        while True:
            while b"\0" not in self.unread:
                self.unread += self.browser.stdout.read1() or sys.exit("Chromium has gone.")
            message, self.unread = self.unread.split(b"\0", 1)
            reply = json.loads(message)
            if reply.get("id") == self.calls:
                return reply["result"]

    def click(self, selector):
        """Waits for the element, clicks it, and waits for whatever that sets moving."""
        outcome = self.call("Runtime.evaluate", awaitPromise=True, expression="""(async selector => {
          const pause = () => new Promise(resume => setTimeout(resume, 100));
          for (let tries = 0; tries < 300 && !document.querySelector(selector); tries++) await pause();
          document.querySelector(selector).click();
          do await pause(); while (document.getAnimations().length > 0);
        })(%s)""" % json.dumps(selector))
        assert "exceptionDetails" not in outcome, f"couldn't click {selector}"

    def sheets(self, **settings):
        """The drawing commands of each sheet of paper."""
        pdf = base64.b64decode(self.call("Page.printToPDF", **settings)["data"])
        streams = [
            re.search(rb"\n%s 0 obj.*?stream\n(.*?)\nendstream" % number, pdf, re.S)[1]
            for number in re.findall(rb"/Contents (\d+) 0 R", pdf)
        ]
        return [zlib.decompress(stream) for stream in streams]


def faults_in(tab, what):
    for paper, (width, height) in PAPERS.items():
        for is_sideways in (False, True):
            settings = {"paperWidth": width, "paperHeight": height, "landscape": is_sideways}
            name = f"{what} on {paper} in {'landscape' if is_sideways else 'portrait'}"
            sheets = tab.sheets(**settings)
            if sheets != tab.sheets(printBackground=True, **settings):
                yield f"{name} loses some of its drawing unless backgrounds are turned on."
            if not sheets or not all(b"\nBT\n" in sheet for sheet in sheets):
                yield f"{name} has a sheet of paper with no text."


def faults_in_site(tab, port):
    tab.call("Page.navigate", url=f"http://127.0.0.1:{port}/")
    tab.click(".lane:first-child .name")
    tab.click("[data-offer='6']")
    yield from faults_in(tab, "A model's sheet")
    tab.click("[aria-label='Close']")
    yield from faults_in(tab, "The page")


def main():
    names = [os.environ.get("CHROME_PATH"), os.environ.get("CHROME"), "chromium", "google-chrome"]
    chromium = next((name for name in names if name and shutil.which(name)), None)
    assert chromium, "Chromium isn't on PATH, and CHROME_PATH doesn't name it."

    files = functools.partial(Files, directory=os.environ["SITE"])
    server = http.server.ThreadingHTTPServer(("127.0.0.1", 0), files)
    threading.Thread(target=server.serve_forever, daemon=True).start()
    with tempfile.TemporaryDirectory(ignore_cleanup_errors=True) as profile:
        # Chromium listens on descriptor 3, and answers on 4.
        command = ["sh", "-c", 'exec "$@" 3<&0 4>&1 </dev/null >/dev/null 2>&1', "sh", chromium]
        # Its sandbox won't start as root, or in many containers, and the gate may run in either. That's
        # safe to do without here, since it has a new profile and only loads this project's own page.
        flags = ["--headless", "--no-sandbox", "--remote-debugging-pipe", f"--user-data-dir={profile}"]
        with subprocess.Popen(command + flags, stdin=subprocess.PIPE, stdout=subprocess.PIPE) as browser:
            try:
                faults = list(faults_in_site(Tab(browser), server.server_port))
            finally:
                browser.terminate()

    sys.exit("\n".join(faults) or None)


main()
