#!/usr/bin/env python3
"""A caller can go right up to each quota, and no further."""
from harness import LONG_NAME, Client, make_board, open_board, running_server, small_server


def longest_queued_chain():
    ann, bo = Client(), Client()
    board = ann.call("root", "wait_for_board", "Chain", 60000)
    for number in range(999):
        board = ann.call(board, "rename", f"Chain {number}")
    assert ann.ask("root", "boards")["error"]["code"] == "over_limit"
    bo.ask("root", "create_board", "Chain")
    names = [reply["ok"]["name"] for reply in ann.replies(1000)]
    assert names == ["Chain"] + [f"Chain {number}" for number in range(999)]


def quotas_in_full():
    make_board({}, LONG_NAME)
    ann, board = open_board(LONG_NAME)
    for _ in range(9000):
        ann.call(board, "get_name")
    column = ann.call(board, "wait_for_column", "Done", 20000)
    for _ in range(990):
        ann.call(column, "add_card", LONG_NAME)
    ann.call(board, "add_column", "Done")
    assert all("ok" in reply for reply in ann.replies(9992))


def main():
    with running_server():
        longest_queued_chain()
    with small_server(128):
        quotas_in_full()


main()
