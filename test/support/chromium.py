"""Drives Chromium over its debugging pipe. Stet's tabs can't say where each character is drawn."""
import contextlib
import json
import os
import select
import shutil
import subprocess
import sys
import tempfile
import time

# Gives each line of text that's drawn in an element, as it was written and from left to right.
# Spaces, and characters that take no room, are left out.
LINES_IN = r"""root => {
  const blocks = new Map(), texts = document.createTreeWalker(root, NodeFilter.SHOW_TEXT);
  for (let text; text = texts.nextNode();) {
    let block = text.parentElement;
    while (getComputedStyle(block).display == "inline") block = block.parentElement;
    if (!blocks.has(block)) blocks.set(block, []);
    for (const {0: char, index} of text.data.matchAll(/[^\s\p{Cf}\p{Cc}]/gu)) {
      const range = new Range();
      range.setStart(text, index);
      range.setEnd(text, index + char.length);
      const box = range.getBoundingClientRect(), lines = blocks.get(block);
      if (box.width == 0) continue;
      if (!(box.top + box.height / 2 < lines.at(-1)?.[0].box.bottom)) lines.push([]);
      lines.at(-1).push({char, box});
    }
  }
  const join = chars => chars.map(it => it.char).join("");
  return [...blocks.values()].flat().map(line =>
    [join(line), join(line.toSorted((a, b) => a.box.left - b.box.left))]);
}"""


class Tab:
    def __init__(self, commands, replies):
        self.commands, self.replies = commands, replies
        self.unread, self.last_id, self.session = b"", 0, {}
        target = self.send("Target.createTarget", url="about:blank")
        self.session = self.send("Target.attachToTarget", flatten=True, **target)
        self.resize(1280)

    def send(self, method, **params):
        self.last_id += 1
        command = {"id": self.last_id, "method": method, "params": params} | self.session
        self.commands.write(json.dumps(command).encode() + b"\0")
        while True:
            while b"\0" not in self.unread:
                assert select.select([self.replies], [], [], 60)[0], f"No reply to {method}."
                more = self.replies.read(1 << 16)
                assert more, "Chromium has gone."
                self.unread += more
            message, _, self.unread = self.unread.partition(b"\0")
            if (reply := json.loads(message)).get("id") == self.last_id:
                assert "result" in reply, reply
                return reply["result"]

    def evaluate(self, script):
        reply = self.send("Runtime.evaluate", expression=script, returnByValue=True)
        assert "exceptionDetails" not in reply, reply
        return reply["result"].get("value")

    def resize(self, width):
        self.send("Emulation.setDeviceMetricsOverride",
                  width=width, height=900, deviceScaleFactor=1, mobile=False)

    def visit(self, client, path):
        origin = f"http://127.0.0.1:{client.connection.port}"
        name, _, value = client.cookie.partition("=")
        self.send("Network.setCookie", url=origin, name=name, value=value, secure=True)
        self.send("Page.navigate", url=origin + path)

        # The server draws the first screen, which isn't ready until the page's script takes over.
        self.wait_until('document.readyState == "complete"')
        self.wait_for(":root:not([aria-busy]) body:not([aria-busy]) main h1")

    def wait_until(self, condition):
        for _ in range(1500):
            if self.evaluate(f"Boolean({condition})"):
                return
            time.sleep(0.02)
        sys.exit(f"{condition} was never true of:\n" + self.evaluate("document.body.innerText"))

    def wait_for(self, selector):
        """Returns a script's expression for the first match."""
        element = f"document.querySelector({json.dumps(selector)})"
        self.wait_until(element)
        return element

    def click(self, selector):
        self.evaluate(self.wait_for(selector) + ".click()")

    def type(self, selector, text):
        self.evaluate(self.wait_for(selector) + ".focus()")
        self.send("Input.insertText", text=text)

    def lines(self, selector="body"):
        return self.evaluate(f"({LINES_IN})({self.wait_for(selector)})")


@contextlib.contextmanager
def open_tab():
    program = shutil.which("chromium") or shutil.which("google-chrome")
    if not program:
        with open(os.environ["SKIP_FILE"], "w") as reason:
            reason.write("Chromium isn't on the PATH.")
        sys.exit()

    with tempfile.TemporaryDirectory(ignore_cleanup_errors=True) as profile:
        # It reads commands from descriptor 3, and writes replies to 4. It only opens our own page.
        browser = subprocess.Popen(
            ["sh", "-c", 'exec "$@" 3<&0 4>&1 >/dev/null 2>&1', "sh", program, "--headless",
             "--no-sandbox", "--remote-debugging-pipe", f"--user-data-dir={profile}"],
            stdin=subprocess.PIPE, stdout=subprocess.PIPE, bufsize=0)
        try:
            yield Tab(browser.stdin, browser.stdout)
        finally:
            browser.terminate()
            browser.wait()
