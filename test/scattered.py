#!/usr/bin/env python3
"""The built server's callers hold objects that were made far apart, which takes more memory."""
import time

from harness import (HOUR, is_given, make_board, make_memory_short, open_board, queue_long_texts,
                     small_server)


def scatter(name, count):
    """Makes a column of so many cards, with 63 others made and removed between each two."""
    ann, board = open_board()
    others = ann.make("root", "create_board", "Others")
    for number in range(63):
        ann.make(others, "add_column", f"{number}")
    ann.make(board, "add_column", name)
    for _ in range(count // 1000):
        bo, its_board = open_board()
        column = bo.make(its_board, "find_column", name)
        columns, _ = bo.keep(bo.make("root", "open_board", "Others"), "columns")
        for _ in range(1000):
            bo.call(column, "add_card", "x")
            bo.call(columns, "add_card", "x")
        bo.flush()
        for _ in range(2000):
            assert b'"ok"' in (line := bo.lines.readline()), line
        bo.close()
    assert "ok" in ann.ask(others, "remove")
    ann.close()
    time.sleep(1)


def one_call_ends_everyones_waits(is_nearly_short):
    """It hands each of them many objects, and is carried out or refused."""
    make_board({"Done": []})
    for name in "ABCDEFG":
        scatter(name, 2000 if name != "G" else 1000)
    ann, board = open_board()
    done = ann.make(board, "find_column", "Done")
    cards, found = ann.keep(ann.make(board, "find_column", "G"), "cards")
    for number, card in enumerate(found[:64]):
        assert "ok" in ann.ask({"handle": card["handle"]}, "rename", f"{number}")

    hoarders = [open_board() for _ in range(24)]
    for client, its_board in hoarders:
        for name in "ABCDEF":
            client.release(client.keep(client.make(its_board, "find_column", name), "cards")[1])
        its_done = client.make(its_board, "find_column", "Done")
        for number in range(64):
            client.call(its_done, "wait_for_card", f"{number}", HOUR)
        assert client.ask(its_board, "get_name")["ok"] == "Launch"

    if is_nearly_short:
        (spare, _), _others = queue_long_texts(300), make_memory_short()
        spare.reset()
        time.sleep(1)
        assert "ok" in ann.ask(done, "rename", "Done")
    reply = ann.ask(cards, "move_to", done)
    assert is_given(reply) or is_nearly_short
    for client, its_board in hoarders:
        assert all("ok" in ending for ending in client.replies(64 if "ok" in reply else 0))
        assert client.ask(its_board, "get_name")["ok"] == "Launch"


def main():
    for is_nearly_short in [True, False]:
        with small_server(64):
            one_call_ends_everyones_waits(is_nearly_short)


main()
