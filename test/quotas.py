#!/usr/bin/env python3
"""A caller can go right up to each quota, and no further."""
from harness import (LONG_NAME, USUAL_COLUMNS, Client, make_board, open_board, running_server,
                     small_server, usual_columns, within)


def longest_queued_chain():
    ann, bo = Client(), Client()
    board = ann.call("root", "wait_for_board", "Chain", 60000)
    for number in range(999):
        board = ann.call(board, "rename", f"Chain {number}")
    assert ann.ask("root", "boards")["error"]["code"] == "over_limit"
    bo.ask("root", "create_board", "Chain")
    names = [reply["ok"]["name"] for reply in ann.replies(1000)]
    assert names == ["Chain"] + [f"Chain {number}" for number in range(999)]


def largest_answer():
    make_board(usual_columns(["x"] * 9999))
    ann, board = open_board()
    to_do, doing, _ = ann.find_columns(board, USUAL_COLUMNS)
    cards, _ = ann.keep(to_do, "cards")
    columns, _ = ann.keep(board, "columns")
    assert ann.ask(cards, "move_to", doing)["error"]["code"] == "over_limit"
    assert [card["name"] for card in ann.ask(to_do, "cards")["ok"]] == ["Ship", "Test"]
    assert ann.ask(columns, "cards")["error"]["code"] == "over_limit"
    assert "ok" in ann.ask(cards, "remove")
    every_card, found = ann.keep(columns, "cards")
    assert [len(entry) for entry in found] == [0, 9999, 1]

    with within(1):
        assert len(ann.ask(every_card, "remove")["ok"]) == 10_000
    assert ann.ask(columns, "cards")["ok"] == [[], [], []]


def quotas_in_full():
    make_board({}, LONG_NAME)
    ann, board = open_board(LONG_NAME)
    for _ in range(9000):
        ann.call(board, "get_name")
    column = ann.call(board, "wait_for_column", "Done", 20000)
    for _ in range(990):
        ann.call(column, "add_card", LONG_NAME)
    ann.call(board, "add_column", "Done")
    assert all("ok" in reply for reply in ann.replies(9992))


def main():
    for case in [longest_queued_chain, largest_answer]:
        with running_server():
            case()
    with small_server(128):
        quotas_in_full()


main()
