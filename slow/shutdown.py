#!/usr/bin/env python3
"""Callers that hold millions of handles between them are all told of a shutdown.

It takes about a gigabyte: PROGRAM=tmp/main PORT=9000 slow/shutdown.py
"""
import pathlib
import sys

sys.path.insert(0, str(pathlib.Path(__file__).parent.parent / "test"))
from harness import Client, fill, running_server

with running_server() as server:
    ann = Client()
    board = ann.make("root", "create_board", "Wide")
    for number in range(9):
        fill(ann, ann.make(board, "add_column", f"{number}"), ["x"] * 10_000)

    clients = [Client() for _ in range(60)]
    for client in clients:
        for column in client.ask(client.make("root", "open_board", "Wide"), "columns")["ok"]:
            assert "ok" in client.ask({"handle": column["handle"]}, "cards")

    server.terminate()
    assert {client.replies(1)[0]["closing"] for client in clients} == {"shutting_down"}
    assert server.wait(10) == 0
