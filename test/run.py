#!/usr/bin/env python3
"""Tries the built server, for what a simulation can't show: real sockets, speed and size.

PROGRAM has the server's path, and PORT a free port.
"""
import json
import os
import socket
import subprocess

PORT = int(os.environ["PORT"])


class Client:
    def __init__(self):
        self.socket = socket.create_connection(("127.0.0.1", PORT), timeout=60)
        self.lines = self.socket.makefile("rb")
        self.last_id = 0
        self.unsent = []

    def call(self, on, method, *args):
        self.last_id += 1
        self.unsent.append({"id": self.last_id, "on": on, "method": method, "args": args})

    def flush(self):
        self.socket.sendall("".join(json.dumps(each) + "\n" for each in self.unsent).encode())
        self.unsent = []

    def replies(self, count):
        self.flush()
        return [json.loads(self.lines.readline()) for _ in range(count)]


def many_clients():
    clients = [Client() for _ in range(100)]
    for client in clients:
        client.call("root", "create_board", "Contested")
        client.flush()
    assert sum("ok" in client.replies(1)[0] for client in clients) == 1


def main():
    command = [os.environ["PROGRAM"], "--listen", f"127.0.0.1:{PORT}"]
    server = subprocess.Popen(command, stdout=subprocess.PIPE)
    try:
        assert server.stdout.readline().startswith(b"listening on")
        many_clients()
        server.terminate()
        assert server.wait(10) == 0
    finally:
        server.kill()


main()
