#!/usr/bin/env python3
"""The longest line and the largest ids are read, and a line that is cut off or an id beyond them isn't."""
import os
import socket
import sys

sys.path.insert(0, os.path.join(os.path.dirname(os.path.abspath(__file__)), "support"))
from client import Client, server


def focus(call_id):
    return b'{"id":%d,"call":"focus","design":1}' % call_id


def refusals(text):
    """Sends this and no more on a new connection, and returns the id and the code of each reply."""
    with Client() as client:
        client.socket.sendall(text)
        client.socket.shutdown(socket.SHUT_WR)
        return [(reply.get("id", "no id"), reply["code"]) for reply in iter(client.receive, None)]


with server():
    greatest, least = 2**63 - 1, -(2**63)
    found = refusals(focus(greatest) + b"\n" + focus(least) + b"\r\n" + focus(3).ljust(65_536) + b"\n" + focus(4))
    assert found == [(greatest, "no_such_design"), (least, "no_such_design"), (3, "no_such_design")], found

    found = refusals(focus(greatest + 1) + b"\n")
    assert found == [("no id", "not_a_call")], found
