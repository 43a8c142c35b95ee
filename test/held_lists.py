#!/usr/bin/env python3
"""Hundreds of calls on large lists are held in the built server, and that's quick."""
from harness import HOUR, bystander, make_board, open_board, running_server, within


def each_column_waits_for_its_last_card(columns, size):
    make_board({f"{number}": ["x"] * size for number in range(columns)})
    (ann, board), (bo, its_board), kept = open_board(), open_board(), []
    for number in range(columns):
        cards, found = ann.keep(ann.make(board, "find_column", f"{number}"), "cards")
        ann.release(found[:-1])
        kept.append((cards, {"handle": found[-1]["handle"]}))

    first_id = ann.last_id + 1
    with bystander(), within(6):
        for number, (cards, last) in enumerate(kept):
            ann.call(last, "move_to", ann.call(board, "wait_for_column", f"New {number}", HOUR))
            ann.call(cards, "get_name")
        ann.flush()
        for number in range(columns):
            bo.make(its_board, "add_column", f"New {number}")
            replies = ann.replies(3)
            assert [reply["id"] - first_id - 3 * number for reply in replies] == [0, 1, 2]
            assert "ok" in replies[1] and replies[2]["ok"] == ["x"] * size


def two_long_lines():
    make_board({"A": ["x"] * 10_000, "B": ["x"] * 10_000})
    ann, board = open_board()
    a, _ = ann.keep(ann.make(board, "find_column", "A"), "cards")
    column, lists = ann.make(board, "find_column", "B"), []
    for _ in range(500):
        cards, found = ann.keep(column, "cards")
        lists.append(cards)
        assert "ok" in ann.ask({"handle": found[0]["handle"]}, "remove")

    with bystander():
        with within(4):
            soon = ann.call(board, "wait_for_column", "Soon", HOUR)
            ann.call(soon, "get_name")
            never = ann.call(board, "wait_for_column", "Never", HOUR)
            ann.call(a, "move_to", never)
            for _ in range(480):
                ann.call(a, "get_name")
            ann.call({"handle": found[-1]["handle"]}, "move_to", never)
            for cards in reversed(lists):
                ann.call(cards, "get_name")
            assert ann.ask(board, "get_name")["ok"] == "Launch"
        with within(2):
            ann.call(board, "add_column", "Soon")
            added, awaited, name = ann.replies(3)
        assert added["ok"] == awaited["ok"] and awaited["id"] == soon["result"]
        assert name["ok"] == "Soon"
        assert ann.ask(board, "get_name")["ok"] == "Launch"


def main():
    for columns, size in [(300, 300), (330, 3000)]:
        with running_server():
            each_column_waits_for_its_last_card(columns, size)
    with running_server():
        two_long_lines()


main()
