#!/usr/bin/env python3
"""Letting go makes room, and soon, whether or not the caller stays connected."""
import time

from harness import (HOUR, LONG_NAME, Client, each, fill, fill_memory_with_cards, make_board,
                     make_memory_short, open_board, replies_until_closed, running_server,
                     small_server, wait_for_room, within)

CALLERS = 16
CALLS_PER_MEGABYTE = 128  # Room is counted in queued calls of 8 KB.


def callers_read_a_board_in_turn():
    """Each releases all that it read and stays connected, and leaves room for the next."""
    columns = {f"{number}": ["x"] * 1000 for number in range(60)}
    make_board(columns)
    callers = []
    for _ in range(60):
        callers.append(open_board())
        client, board = callers[-1]
        held = client.find_columns(board, columns)
        held += [card for column in held[:] for card in client.ask(column, "cards")["ok"]]
        assert client.release(held) == [0] * 60_060

    newcomer, board = open_board()
    for name in columns:
        column = newcomer.make(board, "find_column", name)
        assert len(newcomer.ask(column, "cards")["ok"]) == 1000
    assert "ok" in newcomer.ask(column, "add_card", "x")


# Each way takes up memory. If it returns a function, that lets go once every caller has had a turn.
def nothing(client, board):
    pass


def handles(client, board):
    columns = client.ask(board, "columns")["ok"]
    client.release(columns + [card for column in columns
                              for card in client.ask({"handle": column["handle"]}, "cards")["ok"]])


def lists(client, board):
    for name in ["A", "B"]:
        column = client.make(board, "find_column", name)
        client.release([column] + client.keep(column, "cards")[1])


def results(client, board):
    for _ in range(9000):
        client.call(board, "get_name")
    client.replies(9000)


def queued_calls(client, board):
    never = client.call(board, "wait_for_column", "Never", 100)
    for _ in range(990):
        client.call(never, "rename", LONG_NAME)
    client.replies(991)


def waits(client, board):
    """They all stay until every caller has begun its own."""
    for number in range(990):
        client.call(board, "wait_for_column", f"{id(client)} {number}", 3000)
    client.flush()
    return lambda: client.replies(990)


def ended_waits(client, board):
    for _ in range(990):
        client.call(board, "wait_for_column", "Soon", HOUR)
    client.call(client.call(board, "add_column", "Soon"), "remove")
    client.release([reply["ok"] for reply in client.replies(992)])


def sending_ahead(client, board):
    for _ in range(20_000):
        client.call(board, "get_name")
        client.forget_since(client.last_id)
    client.replies(20_000)


def removed_cards(client, board):
    """They all stay until every caller has added its own."""
    column = client.make(board, "add_column", f"{id(client)}")
    client.release([reply["ok"] for reply in fill(client, column, ["x"] * 10_000)])
    return lambda: client.release([column, client.ask(column, "remove")["ok"]])


def room_after(way):
    make_board({"A": ["x"] * 10_000, "B": ["x"] * 10_000, "Few": ["x"] * 1000})
    callers = [open_board() for _ in range(CALLERS)]
    for client, board in callers:
        client.call(board, "wait_for_column", "Kept", HOUR)  # So nothing is ever quite empty.

        # A connection keeps the first block of each of its maps, however little is in it.
        client.release(client.ask(client.make(board, "find_column", "Few"), "cards")["ok"])
    for let_go in [way(*caller) for caller in callers]:
        if let_go:
            let_go()
    for client, board in callers:
        client.forget_since(1)
        assert client.ask(board, "get_name")["ok"] == "Launch"
    time.sleep(2)
    return make_memory_short()[1] / CALLS_PER_MEGABYTE


def all_the_room_comes_back():
    """Callers take up memory in each way that they can. Two seconds after they've let go, there's
    the room that there would have been anyway, though they're still connected."""
    rooms = {}
    for way in [nothing, handles, lists, results, queued_calls, waits, ended_waits, sending_ahead,
                removed_cards]:
        with small_server(64):
            rooms[way.__name__] = room_after(way)
    assert min(rooms.values()) > rooms["nothing"] - 1.5, rooms


def removing_a_board_makes_room():
    ann = Client()
    ann.make("root", "create_board", "Heavy")
    fill_memory_with_cards("Heavy")
    assert "ok" in ann.ask(ann.make("root", "open_board", "Heavy"), "remove")
    ann.close()
    wait_for_room()


def holder_lets_go(let_go, waits=999):
    """Ann holds 29,000 removed cards, in every way that she can. She lets go of them once memory is
    short, and that has to make room for 20,000 others."""
    ann = Client()
    board = ann.make("root", "create_board", "Ann's")
    columns = [ann.make(board, "add_column", f"{number}") for number in range(3)]
    for column in columns[:2]:
        fill(ann, column, [LONG_NAME] * 10_000)
    for _ in range(9000):
        ann.call(columns[2], "add_card", LONG_NAME)
    ann.replies(9000)
    for number in range(waits):
        ann.call("root", "wait_for_board", f"{number}".ljust(256), HOUR)
    assert "ok" in ann.ask(board, "remove")

    bo = Client()
    heavy = bo.make("root", "create_board", "Heavy")
    columns = [bo.make(heavy, "add_column", f"Later {number}") for number in range(20)]
    fill_memory_with_cards("Heavy")
    let_go(ann)

    deadline = time.monotonic() + 30
    for column in columns:
        added = 0
        while added < 1000:
            assert time.monotonic() < deadline, "Ann's cards weren't freed"
            added += sum("ok" in reply for reply in fill(bo, column, [LONG_NAME] * (1000 - added)))
            time.sleep(0.05)
    if let_go in (release_and_forget, forget_and_release):
        assert "ok" in ann.ask("root", "open_board", "Heavy")


def release_and_forget(client):
    client.unsent += [{"release": handle} for handle in [1, *range(1, 29_005)]]
    assert all("released" in reply for reply in client.replies(29_005))
    client.forget_since(20_000)
    client.flush()


def forget_and_release(client):
    client.forget_since(20_000)
    release_and_forget(client)


def break_the_protocol(client):
    client.unsent.append("goodbye")
    assert client.replies(1)[0]["closing"] == "bad_message"


def forgetting_results_makes_room():
    """Each caller forgets all but one of its results. There's no room for all that they had."""
    make_board({})
    for client, board in [open_board() for _ in range(60)]:
        for _ in range(9990):
            client.call(board, "is_done")
        assert len(replies_until_closed(client, 9990)) == 9990
        client.forget_since(3)
        assert "ok" in client.ask(board, "columns")


def forgetting_lists_makes_room():
    """Only Ann's lists keep the cards that have filled memory. She forgets them all at once."""
    ann = Client()
    board = ann.make("root", "create_board", "Heavy")
    lists = []
    while "ok" in (reply := ann.ask(board, "add_column", f"{len(lists)}")):
        column = {"handle": reply["ok"]["handle"]}
        filler, its_board = open_board("Heavy")
        fill(filler, filler.make(its_board, "find_column", f"{len(lists)}"), ["x"] * 500)
        filler.close()
        cards = each(ann.call(column, "cards"))
        if "error" in (reply := ann.replies(1)[0]):
            break
        lists.append(cards)
        ann.unsent += [{"release": card["handle"]} for card in reply["ok"]]
        ann.call(column, "remove")
        ann.forget_since(ann.last_id)
        ann.unsent.append({"release": column["handle"], "count": 2})
        ann.replies(len(reply["ok"]) + 2)
    assert len(lists) > 100
    ann.forget_since(1)
    assert ann.ask(board, "get_name")["ok"] == "Heavy"
    wait_for_room()
    assert ann.ask(board, "get_name")["ok"] == "Heavy"


def many_lists_are_forgotten(order, releases_first):
    """In whatever order 500 large lists were made and are let go of, that's soon over."""
    make_board({"A": ["x"] * 10_000, "B": ["x"] * 10_000})
    ann, board = open_board()
    columns = {name: ann.make(board, "find_column", name) for name in "AB"}
    for name in order:
        ann.call(columns[name], "cards")
        ann.flush()
        assert b'"ok"' in ann.lines.readline()
    releases = [{"release": handle, "count": 250} for handle in range(4, 20_004)]
    with within(3):
        ann.unsent += releases if releases_first else []
        ann.replies(len(ann.unsent))
        ann.forget_since(1)
        ann.unsent += [] if releases_first else releases
        assert all(reply["left"] == 0 for reply in ann.replies(0 if releases_first else 20_000))
        for _ in range(2):
            assert ann.ask(board, "get_name")["ok"] == "Launch"


def part_1():
    with small_server(128):
        callers_read_a_board_in_turn()


def part_2():
    all_the_room_comes_back()


def part_3():
    for case in [removing_a_board_makes_room, forgetting_results_makes_room]:
        with small_server(128):
            case()
    with small_server(64):
        holder_lets_go(Client.close, waits=0)  # With a wait, she'd still be owed its answer.
    for let_go in [break_the_protocol, release_and_forget, forget_and_release]:
        with small_server(64):
            holder_lets_go(let_go)
    with small_server(64):
        forgetting_lists_makes_room()
    for order, releases_first in [("A" * 250 + "B" * 250, True), ("A" * 250 + "B" * 250, False),
                                  ("AB" * 250, True)]:
        with running_server():
            many_lists_are_forgotten(order, releases_first)


if __name__ == "__main__":
    part_1()
