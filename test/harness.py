"""Starts the built server and talks to it, for the scripts in test/ and slow/.

PROGRAM is the server's path, and PORT is a free port.
"""
import json
import os
import socket
import subprocess
import time
from collections import defaultdict
from decimal import Decimal

PORT = int(os.environ["PORT"])
MAX_SCENARIOS, MAX_LINE = 10_000, 16 << 20

server = None  # The process that `run` started last.


def run(tests, **settings):
    """Calls each test in turn, on one new server that has these environment variables."""
    global server
    server = subprocess.Popen([os.environ["PROGRAM"], "--listen", f"127.0.0.1:{PORT}"],
                              stdout=subprocess.PIPE, env={**os.environ, **settings})
    try:
        assert server.stdout.readline().startswith(b"listening on")
        for test in tests:
            began = time.monotonic()
            test()
            print(f"{test.__name__}: {time.monotonic() - began:.1f} s", flush=True)
    finally:
        server.kill()
        server.wait()


class Client:
    def __init__(self):
        self.socket = socket.create_connection(("127.0.0.1", PORT), timeout=120)
        self.lines = self.socket.makefile("rb")
        self.last_id = 0
        self.endings = {}
        self.cases = defaultdict(list)
        self.bytes_read = 0

    def send(self, op, **fields):
        self.last_id += 1
        self.socket.sendall(json.dumps({"id": self.last_id, "op": op, **fields}).encode() + b"\n")
        return self.last_id

    def read(self):
        line = self.lines.readline()
        self.bytes_read += len(line)
        return json.loads(line, parse_float=Decimal)

    def keep_next_reply(self):
        reply = self.read()
        if reply["type"] == "case":
            self.cases[reply["id"]].append(reply)
        elif reply["type"] != "progress":
            self.endings[reply["id"]] = reply

    def case(self, call, number):
        while len(self.cases[call]) < number:
            assert call not in self.endings, self.endings[call]
            self.keep_next_reply()
        return self.cases[call][number - 1]

    def ending(self, call):
        while call not in self.endings:
            self.keep_next_reply()
        return self.endings.pop(call)

    def call(self, op, **fields):
        reply = self.ending(self.send(op, **fields))
        assert reply["type"] != "error", reply
        return reply


def fill(client, op, **fields):
    """Makes scenarios until the server refuses for lack of memory, and returns how many."""
    for count in range(MAX_SCENARIOS):
        reply = client.ending(client.send(op, scenario=f"{count}", **fields))
        if reply["type"] == "error":
            break
    assert (reply["code"], reply["message"]) == ("full", "the server is short of memory")
    return count
