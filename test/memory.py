#!/usr/bin/env python3
"""Runs the built server out of memory."""
import time
from concurrent.futures import ThreadPoolExecutor

from harness import (HOUR, LONG_NAME, SHORT_OF_MEMORY, WORST_NAME, Client, fill, is_given,
                     open_board, small_server, wait_for_room)


def fill_memory(board, name=LONG_NAME):
    """Adds columns of 2,000 cards until the server refuses, and returns how many are full."""
    for number in range(500):
        filler = Client()
        column = filler.call(filler.call("root", "open_board", board), "add_column", f"{number}")
        filler.replies(2)
        refusal = fill(filler, column, [name] * 2000)[-1].get("error")
        filler.close()
        if refusal:
            assert refusal["message"] == SHORT_OF_MEMORY
            return number
    raise AssertionError("memory never ran short")


def short_of_memory():
    ann = Client()
    ann.make("root", "create_board", "Heavy")
    fill_memory("Heavy")
    assert "ok" in ann.ask(ann.make("root", "open_board", "Heavy"), "remove")
    ann.close()
    wait_for_room()


def names_get_longer():
    """Memory is filled with short names, and then callers make every one of them long."""
    ann = Client()
    board = ann.make("root", "create_board", "Heavy")
    for number in range(fill_memory("Heavy", "x")):
        bo, its_board = open_board("Heavy")
        column = bo.make(its_board, "find_column", f"{number}")
        for _ in range(2000):
            bo.call(bo.call(column, "find_card", "x"), "rename", LONG_NAME)
        errors = {reply["error"]["message"] for reply in bo.replies(4000) if "error" in reply}
        assert errors <= {SHORT_OF_MEMORY}
        bo.close()

    assert ann.ask(board, "get_name")["ok"] == "Heavy"
    ann.close()
    remover, its_board = open_board("Heavy")
    assert "ok" in remover.ask(its_board, "remove")
    remover.close()
    wait_for_room()


def list_cards(client, column, count):
    """Returns whether the list was given. If it's refused, the client's handle still works."""
    was_given = is_given(client.ask(column, "cards"), count)
    assert "ok" in client.ask(column, "get_name")
    return was_given


def many_large_lists():
    ann = Client()
    column = ann.make(ann.make("root", "create_board", "Wide"), "add_column", "Full")
    fill(ann, column, [WORST_NAME] * 10_000)
    clients, boards = zip(*[open_board("Wide") for _ in range(30)])
    columns = [client.make(board, "find_column", "Full") for client, board in zip(clients, boards)]
    with ThreadPoolExecutor(30) as pool:
        assert any(list(pool.map(list_cards, clients, columns, [10_000] * 30)))


def lists_as_memory_fills(name, count):
    """However much is in use, a list is given or refused, even to a caller with many handles."""
    ann = Client()
    board = ann.make("root", "create_board", "Growing")
    hoarder, its_board = open_board("Growing")
    given = []
    for number in range(50):
        filler, fillers_board = open_board("Growing")
        column = filler.ask(fillers_board, "add_column", f"{number}")
        if "error" in column:
            break
        replies = fill(filler, {"handle": column["ok"]["handle"]}, [name] * count)
        filler.close()
        added = sum("ok" in reply for reply in replies)
        bo, bos_board = open_board("Growing")
        column = bo.make(bos_board, "find_column", f"{number}")
        given.append(list_cards(bo, column, added))
        bo.close()
        if (number + 1) * count < 100_000:
            list_cards(hoarder, hoarder.make(its_board, "find_column", f"{number}"), added)
        if given[-3:] == [False] * 3:
            break
    assert given[0] and not given[-1]
    assert "ok" in ann.ask(board, "get_name")


def holder_lets_go(let_go, waits=999):
    """Ann holds 29,000 removed cards, in every way that she can. She lets go of them once memory is
    short, and that has to make room for 20,000 others."""
    ann = Client()
    board = ann.make("root", "create_board", "Ann's")
    columns = [ann.make(board, "add_column", f"{number}") for number in range(3)]
    for column in columns[:2]:
        fill(ann, column, [LONG_NAME] * 10_000)
    for _ in range(9000):
        ann.call(columns[2], "add_card", LONG_NAME)
    ann.replies(9000)
    for number in range(waits):
        ann.call("root", "wait_for_board", f"{number}".ljust(256), HOUR)
    assert "ok" in ann.ask(board, "remove")

    bo = Client()
    heavy = bo.make("root", "create_board", "Heavy")
    columns = [bo.make(heavy, "add_column", f"Later {number}") for number in range(20)]
    fill_memory("Heavy")
    let_go(ann)

    deadline = time.monotonic() + 30
    for column in columns:
        added = 0
        while added < 1000:
            assert time.monotonic() < deadline, "Ann's cards weren't freed"
            added += sum("ok" in reply for reply in fill(bo, column, [LONG_NAME] * (1000 - added)))
            time.sleep(0.05)
    if let_go in (release_and_forget, forget_and_release):
        assert "ok" in ann.ask("root", "open_board", "Heavy")


def release_and_forget(client):
    client.unsent += [{"release": handle} for handle in [1, *range(1, 29_005)]]
    assert all("released" in reply for reply in client.replies(29_005))
    client.forget_since(20_000)
    client.flush()


def forget_and_release(client):
    client.forget_since(20_000)
    release_and_forget(client)


def break_the_protocol(client):
    client.unsent.append("goodbye")
    assert client.replies(1)[0]["closing"] == "bad_message"


def main():
    with small_server(128):
        short_of_memory()
    with small_server(128):
        many_large_lists()
    for name, count in [("x", 10_000), (LONG_NAME, 4000), (WORST_NAME, 10_000)]:
        with small_server(64):
            lists_as_memory_fills(name, count)
    with small_server(64):
        names_get_longer()
    with small_server(64):
        holder_lets_go(Client.close, waits=0)  # With a wait, she'd still be owed its answer.
    for let_go in [break_the_protocol, release_and_forget, forget_and_release]:
        with small_server(64):
            holder_lets_go(let_go)


main()
