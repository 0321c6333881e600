"""Starts the built server, and talks to it. The scripts in test/ share this."""
import contextlib
import json
import os
import socket
import subprocess

PORT = int(os.environ["PORT"])
HAS_CPU_TIME = os.path.exists("/proc/self/stat")


def study(**settings):
    """Returns the fields of a study. With these defaults, some triplets pass and some don't."""
    tolerances = [{"curvature": 1e-4, "gap": 0.05, "index": 1e-3, "decenter": 0.02, "tilt": 0.05}]
    return {"design": 1, "seed": 1, "trials": 1000, "max_blur": 0.005, "tolerances": tolerances, **settings}


@contextlib.contextmanager
def server():
    command = [os.environ["PROGRAM"], "--listen", f"127.0.0.1:{PORT}"]
    process = subprocess.Popen(command, stdout=subprocess.PIPE)
    try:
        assert process.stdout.readline().startswith(b"listening on"), "the server didn't start"
        yield process
        process.terminate()
        assert process.wait(10) == 0, "the server didn't stop cleanly"
    finally:
        process.kill()


def cpu_ticks(process):
    """Returns the processor time that the server has used. It needs HAS_CPU_TIME."""
    with open(f"/proc/{process.pid}/stat") as stat:
        user, system = stat.read().rsplit(")", 1)[1].split()[11:13]
    return int(user) + int(system)


class FinishedStudy:
    """All the replies to one study, from `started` to `finished`."""

    def __init__(self, replies):
        assert [reply["type"] for reply in replies[:2]] == ["started", "ranking"], replies
        self.replies = replies
        self.number = replies[0]["study"]
        self.ranking = replies[1]["surfaces"]
        self.ruinous_surfaces = [entry["surface"] for entry in self.ranking if entry["ruins_lens"]]
        totals = replies[-1]
        self.passed, self.too_blurred, self.too_dark = totals["passed"], totals["too_blurred"], totals["too_dark"]
        self.rays = totals["rays"]

    def __repr__(self):
        return f"{self.ranking} {self.replies[-1]}"


def without_ids(replies):
    """Leaves out the numbers that only name a call or a study, so that replies can be compared."""
    return [{name: value for name, value in reply.items() if name not in ("id", "study")} for reply in replies]


class Client:
    def __init__(self):
        self.socket = socket.create_connection(("127.0.0.1", PORT), timeout=120)
        self.lines = self.socket.makefile("rb")
        self.last_id = 0

    def send(self, call, **fields):
        self.last_id += 1
        self.socket.sendall(json.dumps({"id": self.last_id, "call": call, **fields}).encode() + b"\n")
        return self.last_id

    def receive(self):
        """Returns the next reply, or None once the server has closed the connection."""
        line = self.lines.readline()
        return json.loads(line) if line else None

    def ask(self, call, **fields):
        """Returns the first reply to a call, and drops any others that come before it."""
        call_id = self.send(call, **fields)
        return next(reply for reply in iter(self.receive, None) if reply["id"] == call_id)

    def create(self, lens):
        """Returns the new design's handle."""
        return self.ask("create", surfaces=lens)["design"]

    def follow_study(self, call_id):
        """Waits for a study to finish. It drops the replies to other calls, which mustn't be refused."""
        replies = []
        while not replies or replies[-1]["type"] != "finished":
            reply = self.receive()
            assert reply["type"] != "error", reply
            if reply.get("id") == call_id:
                replies.append(reply)
        return FinishedStudy(replies)

    def run_study(self, design, **settings):
        return self.follow_study(self.send("study", **study(design=design, **settings)))

    def __enter__(self):
        return self

    def __exit__(self, *_):
        self.close()

    def close(self):
        self.lines.close()
        self.socket.close()
