"""Starts the built server, and talks to it. The scripts in test/ share this."""
import contextlib
import json
import os
import socket
import subprocess

PORT = int(os.environ["PORT"])

TRIPLET = [
    {"curvature": 1 / radius, "gap": gap, "opening": opening, "index": index}
    for radius, gap, opening, index in [
        (22.01359, 3.258956, 19, 1.6226),
        (-435.76044, 6.007551, 19, 1),
        (-22.21328, 0.999975, 10, 1.62366),
        (20.29192, 4.750409, 7.6, 1),
        (79.6836, 2.952076, 15, 1.6226),
        (-18.39533, 42.20778, 15, 1),
    ]
]

# Rows of curvature, gap, opening and index.
DOUBLE_GAUSS = [
    (1 / 54.15325, 8.74666, 58.5, 1.60738),
    (1 / 152.52192, 0.5, 56.3, 1),
    (1 / 35.95062, 14, 48.6, 1.62041),
    (0, 3.77697, 42.6, 1.60342),
    (1 / 22.26992, 14.25306, 29.9, 1),
    (0, 12.42813, 5.4, 1),
    (-1 / 25.68503, 3.77697, 26.4, 1.60342),
    (0, 10.83393, 33, 1.62041),
    (-1 / 36.98022, 0.5, 37.9, 1),
    (1 / 196.41733, 6.85817, 42.7, 1.62041),
    (-1 / 67.14755, 57.31454, 43.3, 1),
]

SHOP = [{"curvature": 0.00002, "gap": 0.05, "index": 0.0005, "decenter": 0.02, "tilt": 0.03}]


def study(**settings):
    tolerances = [{"curvature": 1e-4, "gap": 0.05, "index": 1e-3, "decenter": 0.02, "tilt": 0.05}]
    return {"design": 1, "seed": 1, "max_blur": 0.005, "tolerances": tolerances, **settings}


@contextlib.contextmanager
def server():
    command = [os.environ["PROGRAM"], "--listen", f"127.0.0.1:{PORT}"]
    process = subprocess.Popen(command, stdout=subprocess.PIPE)
    try:
        assert process.stdout.readline().startswith(b"listening on"), "the server didn't start"
        yield process
        process.terminate()
        assert process.wait(10) == 0, "the server didn't stop cleanly"
    finally:
        process.kill()


class Client:
    def __init__(self):
        self.socket = socket.create_connection(("127.0.0.1", PORT), timeout=120)
        self.lines = self.socket.makefile("rb")
        self.last_id = 0

    def send(self, call, **fields):
        self.last_id += 1
        self.socket.sendall(json.dumps({"id": self.last_id, "call": call, **fields}).encode() + b"\n")
        return self.last_id

    def receive(self):
        """Returns the next reply, or None once the server has closed the connection."""
        line = self.lines.readline()
        return json.loads(line) if line else None

    def ask(self, call, **fields):
        """Returns the first reply to a call, and drops any others that come before it."""
        call_id = self.send(call, **fields)
        return next(reply for reply in iter(self.receive, None) if reply["id"] == call_id)

    def create(self, rows):
        return self.ask("create", surfaces=[dict(zip(["curvature", "gap", "opening", "index"], row)) for row in rows])

    def close(self):
        self.lines.close()
        self.socket.close()
