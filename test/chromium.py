# Lets a script open the saved pictures in Chromium, which it drives through a pair of pipes.
import base64
import contextlib
import json
import os
import pathlib
import shutil
import subprocess
import sys


def skip(reason):
    pathlib.Path(os.environ["SKIP_FILE"]).write_text(reason)
    sys.exit(0)


def save_pictures(*runs):
    """Runs $PROGRAM with each string of options, and returns all the pictures that it saves."""
    for at, options in enumerate(runs):
        command = [os.environ["PROGRAM"], *options.split(), "--out", f"board-{at}"]
        subprocess.run(command, check=True, stdout=subprocess.DEVNULL)
    return sorted(pathlib.Path().glob("board-*/*.svg"))


class Tab:
    def __init__(self, process):
        self.process, self.unread, self.session = process, b"", {}
        target = self.call("Target.createTarget", url="about:blank")
        self.session = self.call("Target.attachToTarget", flatten=True, **target)
        self.call("Page.enable")

    def send(self, method, **params):
        message = {"id": 1, "method": method, "params": params, **self.session}
        self.process.stdin.write(json.dumps(message).encode() + b"\0")
        self.process.stdin.flush()

    def receive(self):
        while b"\0" not in self.unread:
            self.unread += self.process.stdout.read1() or sys.exit("Chromium has stopped")
        text, self.unread = self.unread.split(b"\0", 1)
        message = json.loads(text)
        assert "error" not in message, message
        return message

    def call(self, method, **params):
        self.send(method, **params)
        while "id" not in (message := self.receive()):
            pass
        return message["result"]

    def open(self, picture):
        self.send("Page.navigate", url=picture.resolve().as_uri())
        awaited = {"the reply", "Page.loadEventFired"}
        while awaited:
            awaited.discard(self.receive().get("method", "the reply"))

    def evaluate(self, script):
        answer = self.call("Runtime.evaluate", expression=script, returnByValue=True)
        assert "exceptionDetails" not in answer, answer
        return answer["result"]["value"]

    def pdf(self, width, height, margin):
        """Prints at the default scale. The sizes are in inches."""
        margins = {f"margin{side}": margin for side in ["Top", "Bottom", "Left", "Right"]}
        printed = self.call("Page.printToPDF", paperWidth=width, paperHeight=height, **margins)
        return base64.b64decode(printed["data"])


@contextlib.contextmanager
def new_tab():
    if not shutil.which("chromium"):
        skip("Chromium isn't installed")

    # It talks on descriptors 3 and 4. Its sandbox can't run as root, and it opens only our files.
    command = (
        "exec chromium --headless --no-sandbox --remote-debugging-pipe --user-data-dir=profile"
        " 3<&0 4>&1 </dev/null >chromium.log 2>&1"
    )
    with subprocess.Popen(command, shell=True, stdin=subprocess.PIPE, stdout=subprocess.PIPE) as run:
        try:
            yield Tab(run)
        finally:
            run.terminate()
