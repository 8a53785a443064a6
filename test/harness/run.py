"""Runs a suite of scripts in the built page, to do what a page test can't.

The argument names one of test/'s folders. Each of its scripts gets a new tab, and all of the
helpers that are beside this file.
"""
import http.server
import json
import os
import shutil
import subprocess
import sys
import tempfile
import threading
from pathlib import Path

HARNESS = Path(__file__).resolve().parent
HELPERS = "\n".join(it.read_text() for it in sorted(HARNESS.glob("*.js")))
SCRIPTS = sorted(HARNESS.with_name(sys.argv[1]).glob("*.test.js")) or sys.exit("no such suite")


class Site(http.server.SimpleHTTPRequestHandler):
    def __init__(self, *args):
        super().__init__(*args, directory=os.environ["SITE"])

    def log_message(self, *_):
        pass


def start_chromium(profile):
    names = [os.environ.get("CHROME"), os.environ.get("CHROME_PATH"), "chromium", "google-chrome"]
    program = next(name for name in names if name and shutil.which(name))
    flags = ["--headless", "--disable-gpu", "--remote-debugging-pipe", f"--user-data-dir={profile}"]
    if os.geteuid() == 0:
        flags.append("--no-sandbox")  # Chromium has no sandbox for root.

    # Chromium reads its commands from descriptor 3, and answers on 4.
    command = ["sh", "-c", 'exec "$@" 3<&0 4>&1 >/dev/null 2>&1', "sh", program, *flags]
    return subprocess.Popen(command, stdin=subprocess.PIPE, stdout=subprocess.PIPE)


def receive(chromium, is_wanted):
    while True:
        text = bytearray()
        while (byte := chromium.stdout.read(1)) != b"\0":
            text += byte or sys.exit("Chromium has gone")
        if is_wanted(message := json.loads(text)):
            return message

        # A script's `tellBrowser` passes a command on to Chromium, such as to press a real button.
        if message.get("method") == "Runtime.bindingCalled":
            command = json.loads(message["params"]["payload"])
            send(chromium, {"id": 2, "sessionId": message["sessionId"], **command})


def send(chromium, command):
    chromium.stdin.write(json.dumps(command).encode() + b"\0")
    chromium.stdin.flush()


def call(chromium, method, tab=None, **params):
    send(chromium, {"id": 1, "method": method, "params": params, **(tab or {})})
    return receive(chromium, lambda message: message.get("id") == 1)["result"]


def failure_of(chromium, script):
    target = call(chromium, "Target.createTarget", url="about:blank")
    tab = call(chromium, "Target.attachToTarget", flatten=True, **target)
    call(chromium, "Page.enable", tab)
    call(chromium, "Page.navigate", tab, url=f"http://127.0.0.1:{server.server_port}/?landscape=7")
    receive(chromium, lambda message: message.get("method") == "Page.loadEventFired")
    call(chromium, "Runtime.addBinding", tab, name="sendCommand")

    source = f"(async () => {{ {HELPERS} {script.read_text()} }})()"
    answer = call(chromium, "Runtime.evaluate", tab, expression=source, awaitPromise=True)
    call(chromium, "Target.closeTarget", **target)
    return answer["result"]["description"] if "exceptionDetails" in answer else None


server = http.server.ThreadingHTTPServer(("127.0.0.1", 0), Site)
threading.Thread(target=server.serve_forever, daemon=True).start()
with tempfile.TemporaryDirectory(ignore_cleanup_errors=True) as profile:
    with start_chromium(profile) as chromium:
        failures = {it.name: failure_of(chromium, it) for it in SCRIPTS}

for name, failure in failures.items():
    print(f"{name}: {failure or 'passed'}")
sys.exit(1 if any(failures.values()) else 0)
