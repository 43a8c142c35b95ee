#!/usr/bin/env python3
"""Callers fill the built server's memory with what they hold, and none of them is reset."""
import time

from harness import LONG_NAME, Client, make_board, open_board, replies_until_closed, small_server


def outcome(reply):
    return reply["error"]["code"] if "error" in reply else reply["ok"]


def held_calls_with_long_texts():
    make_board({})
    callers = [open_board() for _ in range(20)]
    for client, _ in callers:
        board = client.call("root", "wait_for_board", "Never", 5000)
        for _ in range(998):
            client.call(board, "rename", "y" * 8000)
        client.flush()

    for client, board in callers:
        replies = client.replies(999)
        assert sorted(reply["id"] for reply in replies) == list(range(2, 1001))
        assert {outcome(reply) for reply in replies} <= {"timed_out", "over_limit"}
        client.forget_since(1)
        assert client.ask(board, "get_name")["ok"] == "Launch"


def kept_names():
    make_board({}, LONG_NAME)
    callers = [open_board(LONG_NAME) for _ in range(40)]
    for client, board in callers:
        for _ in range(9990):
            client.call(board, "get_name")
        replies = replies_until_closed(client, 9990)
        assert [reply["id"] for reply in replies] == list(range(2, 2 + len(replies)))
        assert {outcome(reply) for reply in replies} <= {LONG_NAME, "over_limit"}

    first, board = callers[0]
    first.forget_since(1)
    assert first.ask(board, "get_name")["ok"] == LONG_NAME


def slow_readers():
    """Once memory is full, callers pause before they read. They're owed different amounts, and
    half of them a closing line too."""
    make_board({}, LONG_NAME)
    holders = [open_board(LONG_NAME) for _ in range(50)]
    board = holders[0][1]
    readers = [Client(buffer_size=16 << 10) for _ in range(10)]
    for reader in readers:
        assert reader.make("root", "open_board", LONG_NAME) == board
    for client, _ in holders:
        for _ in range(9990):
            client.call(board, "get_name")
        if len(replies_until_closed(client, 9990)) < 9990:
            break

    counts = [300 * (1 + number) for number in range(10)]
    for reader, count in zip(readers, counts):
        for _ in range(count):
            reader.call(board, "get_name")
            reader.forget_since(reader.last_id)
        reader.unsent += ["oops"] * (count % 600 == 0)
        reader.flush()
    time.sleep(9)
    for reader, count in zip(readers, counts):
        assert [outcome(reply) for reply in reader.replies(count)] == [LONG_NAME] * count
        if count % 600 == 0:
            assert reader.replies(1)[0]["closing"] == "bad_message"


def quotas_in_full():
    make_board({}, LONG_NAME)
    ann, board = open_board(LONG_NAME)
    for _ in range(9000):
        ann.call(board, "get_name")
    column = ann.call(board, "wait_for_column", "Done", 20000)
    for _ in range(990):
        ann.call(column, "add_card", LONG_NAME)
    ann.call(board, "add_column", "Done")
    assert all("ok" in reply for reply in ann.replies(9992))


def main():
    for case in [held_calls_with_long_texts, kept_names, slow_readers, quotas_in_full]:
        with small_server(128):
            case()


main()
