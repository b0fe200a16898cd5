#!/usr/bin/env python3
"""Checks the built server on real sockets. The test runner sets PROGRAM and PORT."""
import json
import os
import socket
import subprocess

PORT = int(os.environ["PORT"])


class Client:
    def __init__(self):
        self.socket = socket.create_connection(("127.0.0.1", PORT), timeout=60)
        self.socket.setsockopt(socket.IPPROTO_TCP, socket.TCP_NODELAY, 1)
        self.lines = self.socket.makefile("rb")
        self.last_id = 0

    def send(self, op, **members):
        self.last_id += 1
        self.socket.sendall(json.dumps({"id": self.last_id, "op": op, **members}).encode() + b"\n")
        return self.last_id

    def read(self):
        return json.loads(self.lines.readline())


def many_clients_edit_one_plan():
    clients = [Client() for _ in range(100)]
    for number, client in enumerate(clients):
        client.send("set_floor", plan="shared", floor=str(number), height=2500)
    assert sorted(client.read()["revision"] for client in clients) == list(range(1, 101))


def main():
    command = [os.environ["PROGRAM"], "--listen", f"127.0.0.1:{PORT}"]
    server = subprocess.Popen(command, stdout=subprocess.PIPE)
    try:
        assert server.stdout.readline().startswith(b"listening")
        many_clients_edit_one_plan()
        server.terminate()
        assert server.wait(10) == 0
    finally:
        server.kill()


main()
