#!/usr/bin/env python3
"""However many waits callers have, those hold up nobody else."""
import itertools
import json
import time

from harness import (HOUR, LONG_NAME, Client, bystander, fill, make_board, open_board,
                     running_server, within)


def many_waiters():
    """One new board ends nearly 100,000 waits."""
    clients = [Client() for _ in range(100)]
    for client in clients:
        for _ in range(999):
            client.call("root", "wait_for_board", "Awaited", 60000)
        assert "ok" in client.ask("root", "boards")
    Client().ask("root", "create_board", "Awaited")
    for client in clients:
        assert {reply["ok"]["name"] for reply in client.replies(999)} == {"Awaited"}


def slow_readers_waits_have_run_out():
    """Their connections are too busy writing to end those waits, and then the cards come."""
    make_board({"A": ["x"] * 10_000, "Done": []})
    ann, board = open_board()
    cards, _ = ann.keep(ann.make(board, "find_column", "A"), "cards")
    done = ann.make(board, "find_column", "Done")
    readers = [open_board(buffer_size=16 << 10) for _ in range(80)]
    for reader, its_board in readers:
        its_a, its_done = reader.find_columns(its_board, ["A", "Done"])
        for _ in range(990):
            reader.call(its_done, "wait_for_card", "x", 5000)
        for _ in range(2):
            reader.call(its_a, "cards")
        reader.flush()

    received = [b""] * len(readers)
    for _ in range(8):
        time.sleep(1)
        received = [got + one.lines.read(16 << 10) for got, (one, _) in zip(received, readers)]
    with bystander(), within(2):
        assert len(ann.ask(cards, "move_to", done)["ok"]) == 10_000
    assert len(ann.ask(done, "cards")["ok"]) == 10_000

    for got, (reader, _) in zip(received, readers):
        replies = [json.loads(line) for line in (got + reader.lines.readline()).splitlines()]
        replies += reader.replies(992 - len(replies))
        ends = [(reply["id"], reply["error"]["code"]) for reply in replies if "error" in reply]
        assert sorted(ends) == [(id, "timed_out") for id in range(4, 994)]
        assert reader.ask(board, "get_name")["ok"] == "Launch"


def cards_come(way, name, ms):
    """However 10,000 cards come to a column, and whatever waits are there, it's quick."""
    make_board({"A": ["x"] * 10_000, "Done": []})
    ann, board = open_board()
    a, done = ann.find_columns(board, ["A", "Done"])
    cards, _ = ann.keep(a, "cards")
    calls = {"renamed": (cards, "rename", "x"), "moved": (cards, "move_to", done)}
    if way != "moved":
        assert "ok" in ann.ask(cards, "rename", "y")
        assert "ok" in ann.ask(cards, "move_to", done)
    if way == "added":
        calls[way] = (ann.keep(cards, "get_parent")[0], "add_card", "x")
        assert "ok" in ann.ask(cards, "move_to", a)

    # Each is busy writing a list that isn't read, so it can't end its waits.
    readers = [open_board(buffer_size=16 << 10) for _ in range(20)]
    for reader, its_board in readers:
        its_done = reader.make(its_board, "find_column", "Done")
        its_a = reader.make(its_board, "find_column", "Done" if way == "renamed" else "A")
        for _ in range(990):
            reader.call(its_done, "wait_for_card", name, ms)
        for _ in range(2):
            reader.call(its_a, "cards")
        reader.flush()
    for reader, _ in readers:
        reader.lines.peek(1)
    time.sleep(0 if ms == HOUR else ms / 1000)
    with bystander(), within(2):
        assert len(ann.ask(*calls[way])["ok"]) == 10_000


def waits_begin_together():
    """One new column lets thousands of queued waits begin, and each searches a full column."""
    make_board({"A": []})
    ann, board = open_board()
    column = ann.make(board, "find_column", "A")
    fill(ann, column, [LONG_NAME] * 10_000)
    callers = [open_board() for _ in range(16)]
    for caller, its_board in callers:
        its_a = caller.make(its_board, "find_column", "A")
        name = caller.call(caller.call(its_board, "wait_for_column", LONG_NAME[1:] + "y", HOUR),
                           "get_name")
        for _ in range(997):
            caller.call(its_a, "wait_for_card", name, HOUR)
        assert "ok" in caller.ask(its_board, "get_name")
    with bystander():
        ann.make(board, "add_column", LONG_NAME[1:] + "y")
        time.sleep(0.2)
        with within(1):  # Ann's batch needs several turns, and gets them while the others are busy.
            for _ in range(20):
                ann.call(column, "find_card", LONG_NAME[1:] + "z")
            assert all(reply["error"]["code"] == "not_found" for reply in ann.replies(20))
        for caller, its_board in callers:
            caller.call(its_board, "get_name")
            assert caller.replies(3)[-1]["ok"] == "Launch"


def main():
    for case in [many_waiters, slow_readers_waits_have_run_out, waits_begin_together]:
        with running_server():
            case()
    for way, (name, ms) in itertools.product(["added", "renamed", "moved"],
                                             [("x", HOUR), ("z", HOUR), ("x", 2000)]):
        print(way, name, ms, flush=True)
        with running_server():
            cards_come(way, name, ms)


if __name__ == "__main__":
    main()
