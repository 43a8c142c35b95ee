#!/usr/bin/env python3
"""Tries the built server, for what a simulation can't show: real sockets, speed and size.

PROGRAM has the server's path, and PORT a free port.
"""
import json
import os
import socket
import subprocess

PORT = int(os.environ["PORT"])


class Client:
    def __init__(self):
        self.socket = socket.create_connection(("127.0.0.1", PORT), timeout=60)
        self.lines = self.socket.makefile("rb")
        self.last_id = 0
        self.unsent = []

    def call(self, on, method, *args):
        self.last_id += 1
        self.unsent.append({"id": self.last_id, "on": on, "method": method, "args": args})
        return {"result": self.last_id}

    def flush(self):
        if self.unsent:
            self.socket.sendall("".join(json.dumps(each) + "\n" for each in self.unsent).encode())
        self.unsent = []

    def close(self):
        self.lines.close()
        self.socket.close()

    def replies(self, count):
        self.flush()
        return [json.loads(self.lines.readline()) for _ in range(count)]


def many_clients():
    clients = [Client() for _ in range(100)]
    for client in clients:
        client.call("root", "create_board", "Contested")
        client.flush()
    assert sum("ok" in client.replies(1)[0] for client in clients) == 1


def half_closed_client():
    ann, bo = Client(), Client()
    ann.call(ann.call("root", "wait_for_board", "Late", 60000), "add_column", "To do")
    ann.call(ann.call("root", "wait_for_board", "Never", 300), "columns")
    ann.flush()
    ann.socket.shutdown(socket.SHUT_WR)
    assert [reply["error"]["origin"] for reply in ann.replies(2)] == [3, 3]
    bo.call("root", "create_board", "Late")
    bo.replies(1)
    assert [reply["ok"]["name"] for reply in ann.replies(2)] == ["Late", "To do"]
    assert ann.lines.read() == b""


def shutdown_with_waiting_clients(server):
    clients = [Client(), Client()]
    for client in clients:
        client.call("root", "wait_for_board", "Never", 60000)
        client.call("root", "wait_for_board", "Never", 100)
        client.flush()
    clients[0].socket.shutdown(socket.SHUT_WR)
    assert [client.replies(1)[0]["id"] for client in clients] == [2, 2]
    server.terminate()
    assert [client.replies(1)[0]["closing"] for client in clients] == ["shutting_down"] * 2
    for client in clients:
        client.close()
    assert server.wait(10) == 0


def main():
    command = [os.environ["PROGRAM"], "--listen", f"127.0.0.1:{PORT}"]
    server = subprocess.Popen(command, stdout=subprocess.PIPE)
    try:
        assert server.stdout.readline().startswith(b"listening on")
        many_clients()
        half_closed_client()
        shutdown_with_waiting_clients(server)
    finally:
        server.kill()


main()
