"""Starts the built server, and talks to it. The test runner sets PROGRAM and PORT."""
import json
import os
import socket
import subprocess
import sys
import time
from contextlib import contextmanager
from fractions import Fraction
from functools import cache

PORT = int(os.environ["PORT"])
SHORT_OF_MEMORY = {"type": "error", "code": "over_limit", "message": "the server is short of memory"}

parse_exactly = cache(Fraction)  # It's slow, and the same few numbers come in most lines.
server_caches = []


def request(number, op, **members):
    return json.dumps({"id": number, "op": op, **members}).encode() + b"\n"


class Client:
    def __init__(self):
        self.socket = socket.create_connection(("127.0.0.1", PORT), timeout=60)
        self.socket.setsockopt(socket.IPPROTO_TCP, socket.TCP_NODELAY, 1)
        self.lines = self.socket.makefile("rb")
        self.last_id = 0

    def send(self, op, **members):
        self.last_id += 1
        self.socket.sendall(request(self.last_id, op, **members))
        return self.last_id

    def read(self):
        return json.loads(self.lines.readline(), parse_float=parse_exactly)

    def read_answer(self):
        lines = [self.read()]
        while lines[-1]["type"] not in ("done", "error"):
            lines.append(self.read())
        return lines

    def ask(self, op, **members):
        self.send(op, **members)
        lines = self.read_answer()
        assert lines[-1]["type"] == "done", lines[-1]
        return lines

    def refusal(self, op, **members):
        self.send(op, **members)
        return self.read()["code"]

    def try_edit(self, op, **members):
        """Returns whether the edit was made. It may only be refused for want of memory."""
        number = self.send(op, **members)
        line = self.read()
        assert line["type"] == "done" or line == {"id": number, **SHORT_OF_MEMORY}, line
        return line["type"] == "done"


def once_per_server(function):
    """Remembers each result until the next server starts.

    A plan that several checks use is drawn by such a function, which returns its name. So whichever
    check needs it first draws it, and any check can run alone.
    """
    server_caches.append(cache(function))
    return server_caches[-1]


@contextmanager
def running_server(**settings):
    for results in server_caches:
        results.cache_clear()
    command = [os.environ["PROGRAM"], "--listen", f"127.0.0.1:{PORT}"]
    with subprocess.Popen(command, stdout=subprocess.PIPE, env=os.environ | settings) as server:
        try:
            assert server.stdout.readline().startswith(b"listening")
            yield server
        finally:
            server.kill()


def run(checks):
    """Runs the checks that the command line names, or else all of them."""
    for check in checks:
        if sys.argv[1:] and check.__name__ not in sys.argv[1:]:
            continue
        began = time.monotonic()
        check()
        print(f"{check.__name__}: {time.monotonic() - began:.2f} s", flush=True)
