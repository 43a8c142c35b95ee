#!/usr/bin/env python3
"""Callers of the built server hold many objects through lists, and nobody is reset for that."""
import itertools
import time

from harness import (HOUR, Client, is_given, make_board, make_memory_full, make_memory_short,
                     open_board, small_server)


def hoard(columns):
    """Returns a caller that keeps the list of each of these columns, but none of the handles, or
    None if there's no room for that."""
    client, board = open_board()
    for name in columns:
        client.call(client.make(board, "find_column", name), "cards")
        if not is_given(reply := client.replies(1)[0]):
            return None
        client.release(reply["ok"])
    return client, board


def small_holder():
    """Returns a caller that holds just the board and a card."""
    ann, board = open_board()
    column = ann.make(board, "find_column", "0")
    card = ann.make(column, "find_card", "x")
    assert ann.release([column]) == [0]
    return ann, card


def others_are_served(ann, card):
    reply = ann.ask(card, "get_parent")
    assert not is_given(reply) or reply["ok"]["name"] == "0"
    reply = Client().ask("root", "open_board", "Launch")
    assert reply.get("closing") == "full" or "ok" in reply or not is_given(reply)


def each_gets_one_more(is_waiting):
    columns = {f"{number}": ["x"] * (1023 if number else 1022) for number in range(32)}
    make_board({**columns, "Extra": []})
    ann, card = small_holder()
    hoarders = [hoard(columns) for _ in range(34)]
    assert all(hoarders)
    if is_waiting:
        for client, board in hoarders:
            client.call(board, "wait_for_column", "New", HOUR)
            assert client.ask(board, "get_name")["ok"] == "Launch"
        bo, board = open_board()
        assert "ok" in bo.ask(board, "add_column", "New")
        assert all("ok" in client.replies(1)[0] for client, _ in hoarders)
    else:
        for client, board in hoarders:
            is_given(client.ask(board, "find_column", "Extra"))
    time.sleep(1)
    others_are_served(ann, card)


def all_grow_when_memory_is_short(count):
    """However many objects callers hold, there's room for the 100 more that each may find. Tables
    tend to double at a power of two, so they begin just below one."""
    columns = {f"{number}": ["x"] * (count // 32 - 2) for number in range(32)}
    make_board({**columns, **{f"Extra {number}": [] for number in range(100)}})
    ann, card = small_holder()
    hoarders = list(itertools.islice(iter(lambda: hoard(columns), None), 16))
    _ballast = make_memory_short(), make_memory_full()
    for number in range(100):
        for client, board in hoarders:
            is_given(client.ask(board, "find_column", f"Extra {number}"))
    others_are_served(ann, card)


def main():
    for is_waiting in [True, False]:
        with small_server(128):
            each_gets_one_more(is_waiting)
    for count in [16_384, 32_768, 65_536]:
        with small_server(64):
            all_grow_when_memory_is_short(count)


main()
