#!/usr/bin/env python3
"""A caller of the built server forgets hundreds of large lists, and their room is soon free."""
from harness import make_board, open_board, running_server, within


def many_lists_are_forgotten(order, releases_first):
    """In whatever order 500 large lists were made and are let go of, that's soon over."""
    make_board({"A": ["x"] * 10_000, "B": ["x"] * 10_000})
    ann, board = open_board()
    columns = {name: ann.make(board, "find_column", name) for name in "AB"}
    for name in order:
        ann.call(columns[name], "cards")
        ann.flush()
        assert b'"ok"' in ann.lines.readline()
    releases = [{"release": handle, "count": 250} for handle in range(4, 20_004)]
    with within(3):
        ann.unsent += releases if releases_first else []
        ann.replies(len(ann.unsent))
        ann.forget_since(1)
        ann.unsent += [] if releases_first else releases
        assert all(reply["left"] == 0 for reply in ann.replies(0 if releases_first else 20_000))
        for _ in range(2):
            assert ann.ask(board, "get_name")["ok"] == "Launch"


def main():
    for order, releases_first in [("A" * 250 + "B" * 250, True), ("A" * 250 + "B" * 250, False),
                                  ("AB" * 250, True)]:
        with running_server():
            many_lists_are_forgotten(order, releases_first)


main()
