#!/usr/bin/env python3
"""Times the warden's answer on the built site, in Chromium. A page test's clock is simulated.

busiest_story.json is the hardest that a search of a few minutes found: no single change helps, and
there are nearly 7,000 pairs to try. Pass a number to slow the processor by that much, like a phone's.
"""
import functools
import http.server
import json
import os
import shutil
import subprocess
import sys
import tempfile
import threading
from pathlib import Path

LIMIT_MS = 3000

ASK = """(async () => {
  const find = async (label) => {
    for (;;) {
      const found = [...document.querySelectorAll("button")].find(each => each.textContent == label)
      if (found) return found
      await new Promise(resume => setTimeout(resume, 10))
    }
  }
  const button = await find("Ask the warden")
  const start = performance.now()
  button.click()
  await find("Show me")
  return performance.now() - start
})()"""


class QuietHandler(http.server.SimpleHTTPRequestHandler):
    def log_message(self, *_):
        pass


class Tab:
    """Speaks the DevTools protocol, which Chromium reads on descriptor 3 and writes on 4."""

    def __init__(self, browser):
        self.browser, self.calls, self.session = browser, 0, {}
        target = self.call("Target.createTarget", url="about:blank")["targetId"]
        self.session = self.call("Target.attachToTarget", targetId=target, flatten=True)

    def call(self, method, **params):
        self.calls += 1
        request = {"id": self.calls, "method": method, "params": params, **self.session}
        self.browser.stdin.write(json.dumps(request).encode() + b"\0")
        self.browser.stdin.flush()
        return self.wait_for("id", self.calls)["result"]

    def wait_for(self, key, value):
        while True:
            text = b""
            while (byte := self.browser.stdout.read(1)) != b"\0":
                text += byte or sys.exit("Chromium stopped before the warden had answered.")
            if (message := json.loads(text)).get(key) == value:
                return message


def time_to_answer(tab, address, slowdown):
    story = Path(__file__).with_name("busiest_story.json").read_text()
    tab.call("Page.enable")
    tab.call("Page.addScriptToEvaluateOnNewDocument",
             source=f"localStorage.setItem('story', {json.dumps(story)})")
    tab.call("Page.navigate", url=address)
    tab.wait_for("method", "Page.loadEventFired")
    tab.call("Emulation.setCPUThrottlingRate", rate=slowdown)
    return tab.call("Runtime.evaluate", expression=ASK, awaitPromise=True)["result"]["value"]


def main(slowdown="1"):
    chromium = os.environ.get("CHROME_PATH") or shutil.which("chromium")
    if not chromium:
        Path(os.environ["SKIP_FILE"]).write_text("Chromium isn't installed.")
        return 0

    handler = functools.partial(QuietHandler, directory=os.environ["SITE"])
    server = http.server.ThreadingHTTPServer(("127.0.0.1", 0), handler)
    threading.Thread(target=server.serve_forever, daemon=True).start()
    with tempfile.TemporaryDirectory(ignore_cleanup_errors=True) as profile:
        # It quits when its input is closed.
        command = ["sh", "-c", 'exec timeout 60 "$@" 3<&0 4>&1 >/dev/null 2>&1', "sh", chromium,
                   "--headless", "--no-sandbox", "--remote-debugging-pipe",
                   f"--user-data-dir={profile}"]
        with subprocess.Popen(command, stdin=subprocess.PIPE, stdout=subprocess.PIPE) as browser:
            address = f"http://127.0.0.1:{server.server_port}/"
            taken = time_to_answer(Tab(browser), address, float(slowdown))
    print(f"The warden answered in {taken:.0f} ms, and has {LIMIT_MS}.")
    return 0 if taken < LIMIT_MS else 1


if __name__ == "__main__":
    sys.exit(main(*sys.argv[1:]))
