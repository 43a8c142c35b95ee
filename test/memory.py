#!/usr/bin/env python3
"""Runs the built server out of memory."""
from concurrent.futures import ThreadPoolExecutor

from harness import LONG_NAME, WORST_NAME, Client, fill, is_given, open_board, small_server


def list_cards(client, column, count):
    """Returns whether the list was given. If it's refused, the client's handle still works."""
    was_given = is_given(client.ask(column, "cards"), count)
    assert "ok" in client.ask(column, "get_name")
    return was_given


def many_large_lists():
    ann = Client()
    column = ann.make(ann.make("root", "create_board", "Wide"), "add_column", "Full")
    fill(ann, column, [WORST_NAME] * 10_000)
    clients, boards = zip(*[open_board("Wide") for _ in range(30)])
    columns = [client.make(board, "find_column", "Full") for client, board in zip(clients, boards)]
    with ThreadPoolExecutor(30) as pool:
        assert any(list(pool.map(list_cards, clients, columns, [10_000] * 30)))


def lists_as_memory_fills(name, count):
    """However much is in use, a list is given or refused, even to a caller with many handles."""
    ann = Client()
    board = ann.make("root", "create_board", "Growing")
    hoarder, its_board = open_board("Growing")
    given = []
    for number in range(50):
        filler, fillers_board = open_board("Growing")
        column = filler.ask(fillers_board, "add_column", f"{number}")
        if "error" in column:
            break
        replies = fill(filler, {"handle": column["ok"]["handle"]}, [name] * count)
        filler.close()
        added = sum("ok" in reply for reply in replies)
        bo, bos_board = open_board("Growing")
        column = bo.make(bos_board, "find_column", f"{number}")
        given.append(list_cards(bo, column, added))
        bo.close()
        if (number + 1) * count < 100_000:
            list_cards(hoarder, hoarder.make(its_board, "find_column", f"{number}"), added)
        if given[-3:] == [False] * 3:
            break
    assert given[0] and not given[-1]
    assert "ok" in ann.ask(board, "get_name")


def main():
    with small_server(128):
        many_large_lists()
    for name, count in [("x", 10_000), (LONG_NAME, 4000), (WORST_NAME, 10_000)]:
        with small_server(64):
            lists_as_memory_fills(name, count)


main()
