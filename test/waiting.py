#!/usr/bin/env python3
"""Callers of the built server have many waits, and those hold up nobody else."""
import json
import time

from harness import bystander, make_board, open_board, running_server, within


def slow_readers_waits_have_run_out():
    make_board({"A": 10_000, "Done": 0})
    ann, board = open_board()
    cards, _ = ann.keep(ann.make(board, "find_column", "A"), "cards")
    done = ann.make(board, "find_column", "Done")
    readers = [open_board(buffer_size=16 << 10) for _ in range(80)]
    for reader, its_board in readers:
        its_a, its_done = [reader.make(its_board, "find_column", name) for name in ["A", "Done"]]
        for _ in range(990):
            reader.call(its_done, "wait_for_card", "x", 5000)
        for _ in range(2):
            reader.call(its_a, "cards")
        reader.flush()

    received = [b""] * len(readers)
    for _ in range(8):
        time.sleep(1)
        received = [got + each.lines.read(16 << 10) for got, (each, _) in zip(received, readers)]
    with bystander(), within(2):
        assert len(ann.ask(cards, "move_to", done)["ok"]) == 10_000
    assert len(ann.ask(done, "cards")["ok"]) == 10_000

    for got, (reader, _) in zip(received, readers):
        replies = [json.loads(line) for line in (got + reader.lines.readline()).splitlines()]
        replies += reader.replies(992 - len(replies))
        ends = [(reply["id"], reply["error"]["code"]) for reply in replies if "error" in reply]
        assert sorted(ends) == [(id, "timed_out") for id in range(4, 994)]
        assert reader.ask(board, "get_name")["ok"] == "Launch"


def main():
    with running_server():
        slow_readers_waits_have_run_out()


main()
