#!/usr/bin/env python3
"""Callers take up the built server's memory in each way that they can. Two seconds after they've
let go, it has the room that it would have had anyway, though they're still connected."""
import time

from harness import HOUR, LONG_NAME, fill, make_board, make_memory_short, open_board, small_server

CALLERS = 16
CALLS_PER_MEGABYTE = 128  # Room is counted in held calls of 8 KB.


def nothing(client, board):
    pass


def handles(client, board):
    columns = client.ask(board, "columns")["ok"]
    client.release(columns + [card for column in columns
                              for card in client.ask({"handle": column["handle"]}, "cards")["ok"]])


def lists(client, board):
    for name in ["A", "B"]:
        column = client.make(board, "find_column", name)
        client.release([column] + client.keep(column, "cards")[1])


def results(client, board):
    for _ in range(9000):
        client.call(board, "get_name")
    client.replies(9000)


def held_calls(client, board):
    never = client.call(board, "wait_for_column", "Never", 100)
    for _ in range(990):
        client.call(never, "rename", LONG_NAME)
    client.replies(991)


def waits(client, board):
    """They all stay until every caller has begun its own."""
    for number in range(990):
        client.call(board, "wait_for_column", f"{id(client)} {number}", 3000)
    client.flush()
    return lambda: client.replies(990)


def ended_waits(client, board):
    for _ in range(990):
        client.call(board, "wait_for_column", "Soon", HOUR)
    client.call(client.call(board, "add_column", "Soon"), "remove")
    client.release([reply["ok"] for reply in client.replies(992)])


def sending_ahead(client, board):
    for _ in range(20_000):
        client.call(board, "get_name")
        client.forget_since(client.last_id)
    client.replies(20_000)


def removed_cards(client, board):
    """They all stay until every caller has added its own."""
    column = client.make(board, "add_column", f"{id(client)}")
    client.release([reply["ok"] for reply in fill(client, column, ["x"] * 10_000)])
    return lambda: client.release([column, client.ask(column, "remove")["ok"]])


def room_after(way):
    make_board({"A": ["x"] * 10_000, "B": ["x"] * 10_000, "Few": ["x"] * 1000})
    callers = [open_board() for _ in range(CALLERS)]
    for client, board in callers:
        client.call(board, "wait_for_column", "Kept", HOUR)  # So nothing is ever quite empty.

        # A connection keeps the first block of each of its maps, however little is in it.
        client.release(client.ask(client.make(board, "find_column", "Few"), "cards")["ok"])
    for let_go in [way(*caller) for caller in callers]:
        if let_go:
            let_go()
    for client, board in callers:
        client.forget_since(1)
        assert client.ask(board, "get_name")["ok"] == "Launch"
    time.sleep(2)
    return make_memory_short()[1] / CALLS_PER_MEGABYTE


def main():
    rooms = {}
    for way in [nothing, handles, lists, results, held_calls, waits, ended_waits, sending_ahead,
                removed_cards]:
        with small_server(64):
            rooms[way.__name__] = room_after(way)
    assert min(rooms.values()) > rooms["nothing"] - 1.5, rooms


main()
