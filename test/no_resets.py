#!/usr/bin/env python3
"""Whatever others hold, a caller may be refused or told that it's closed, but is never reset."""
import itertools
import time

from crowd import BOARD, CARDS, COLUMN, COLUMNS, set_up_crowd, take_turn
from harness import (HOUR, LONG_NAME, SHORT_OF_MEMORY, Client, each, fill_memory_with_cards,
                     is_given, make_board, make_memory_full, make_memory_short, open_board,
                     replies_until_closed, small_server, wait_for_room)


# Each way to fill memory yields whenever it's the others' turn, so they all grow in step. Taken
# twice, it's still within every quota.
def long_texts(client):
    never = client.call(BOARD, "wait_for_column", "Never", HOUR)
    for _ in range(9):
        for _ in range(50):
            client.call(never, "rename", "y" * 8000)
        yield


def names(client):
    for _ in range(9):
        for _ in range(500):
            client.call(BOARD, "get_name")
        yield


def failures(client):
    for _ in range(9):
        for _ in range(500):
            client.call(BOARD, "is_done")
        yield


def promised_names(client):
    """Each argument is small until the card comes."""
    never = client.call(BOARD, "wait_for_column", "Never", HOUR)
    name = client.call(client.call(COLUMN, "wait_for_card", LONG_NAME, HOUR), "get_name")
    for _ in range(490):
        client.call(never, "rename", *[name] * 8)
    yield


def waits(client):
    for _ in range(490):
        client.call(COLUMN, "wait_for_card", LONG_NAME, HOUR)
    yield


def found_handles(client):
    for number in range(COLUMNS):
        first_id = client.last_id + 1
        column = client.call(BOARD, "find_column", f"{number}")
        for card in range(CARDS):
            client.call(column, "find_card", f"{card}")
        client.forget_since(first_id)
        if number % 10 == 9:
            yield


def listed_handles(client):
    for number in range(COLUMNS):
        client.call(client.call(BOARD, "find_column", f"{number}"), "cards")
        client.forget_since(client.last_id - 1)
        if number % 10 == 9:
            yield


def kept_lists(client):
    columns = client.call(BOARD, "columns")
    for _ in range(9):
        every_card = client.call(each(columns), "cards")
        client.call(each(every_card), "get_name")
        yield


def cards(client):
    for _ in range(9):
        for _ in range(500):
            client.call(client.own_column, "add_card", LONG_NAME)
            client.forget_since(client.last_id)
        yield


WAYS = [long_texts, names, failures, promised_names, waits, found_handles, listed_handles, cards]


def crowd_holds(*ways):
    """A crowd fills memory in these ways, and Ann, who holds a lot but forgets as she goes, is
    still served."""
    ann, crowd = set_up_crowd()
    elsewhere = ann.make(BOARD, "add_column", "Elsewhere")
    card = ann.make(elsewhere, "add_card", LONG_NAME)

    def ann_works():
        for _ in range(100):
            for call in [(card, "move_to", elsewhere), (card, "get_name"),
                         (elsewhere, "find_card", LONG_NAME)]:
                ann.call(*call)
                ann.forget_since(ann.last_id)
        assert all("ok" in reply for reply in ann.replies(300))

    for way in ways:
        steps = {client: way(client) for client in crowd}
        while [client for client in crowd if next(steps[client], "done") != "done"]:
            crowd = take_turn(crowd, ann_works)

    # This ends all the waits for a card at once, and starts the calls that were queued for them.
    reply = ann.ask(card, "move_to", COLUMN)
    assert is_given(reply) or waits in ways
    for _ in range(2):
        crowd = take_turn(crowd, ann_works)


def hoard(columns):
    """Returns a caller that keeps the list of each of these columns, but none of the handles, or
    None if there's no room for that."""
    client, board = open_board()
    for name in columns:
        client.call(client.make(board, "find_column", name), "cards")
        if not is_given(reply := client.replies(1)[0]):
            return None
        client.release(reply["ok"])
    return client, board


def small_holder():
    """Returns a caller that holds just the board and a card."""
    ann, board = open_board()
    column = ann.make(board, "find_column", "0")
    card = ann.make(column, "find_card", "x")
    assert ann.release([column]) == [0]
    return ann, card


def others_are_served(ann, card):
    reply = ann.ask(card, "get_parent")
    assert not is_given(reply) or reply["ok"]["name"] == "0"
    reply = Client().ask("root", "open_board", "Launch")
    assert reply.get("closing") == "full" or "ok" in reply or not is_given(reply)


def hoarders_each_get_one_more(is_waiting):
    """Each of 34 callers holds 32,768 objects through lists, and then finds or awaits another."""
    columns = {f"{number}": ["x"] * (1023 if number else 1022) for number in range(32)}
    make_board({**columns, "Extra": []})
    ann, card = small_holder()
    hoarders = [hoard(columns) for _ in range(34)]
    assert all(hoarders)
    if is_waiting:
        for client, board in hoarders:
            client.call(board, "wait_for_column", "New", HOUR)
            assert client.ask(board, "get_name")["ok"] == "Launch"
        bo, board = open_board()
        assert "ok" in bo.ask(board, "add_column", "New")
        assert all("ok" in client.replies(1)[0] for client, _ in hoarders)
    else:
        for client, board in hoarders:
            is_given(client.ask(board, "find_column", "Extra"))
    time.sleep(1)
    others_are_served(ann, card)


def hoarders_grow_when_memory_is_short(count):
    """However many objects callers hold, there's room for the 100 more that each may find. Tables
    tend to double at a power of two, so they begin just below one."""
    columns = {f"{number}": ["x"] * (count // 32 - 2) for number in range(32)}
    make_board({**columns, **{f"Extra {number}": [] for number in range(100)}})
    ann, card = small_holder()
    hoarders = list(itertools.islice(iter(lambda: hoard(columns), None), 16))
    _ballast = make_memory_short(), make_memory_full()
    for number in range(100):
        for client, board in hoarders:
            is_given(client.ask(board, "find_column", f"Extra {number}"))
    others_are_served(ann, card)


def names_get_longer():
    """Memory is filled with short names, and then callers make every one of them long."""
    ann = Client()
    board = ann.make("root", "create_board", "Heavy")
    for number in range(fill_memory_with_cards("Heavy", "x")):
        bo, its_board = open_board("Heavy")
        column = bo.make(its_board, "find_column", f"{number}")
        for _ in range(2000):
            bo.call(bo.call(column, "find_card", "x"), "rename", LONG_NAME)
        errors = {reply["error"]["message"] for reply in bo.replies(4000) if "error" in reply}
        assert errors <= {SHORT_OF_MEMORY}
        bo.close()

    assert ann.ask(board, "get_name")["ok"] == "Heavy"
    ann.close()
    remover, its_board = open_board("Heavy")
    assert "ok" in remover.ask(its_board, "remove")
    remover.close()
    wait_for_room()


def outcome(reply):
    return reply["error"]["code"] if "error" in reply else reply["ok"]


def queued_calls_with_long_texts():
    make_board({})
    callers = [open_board() for _ in range(20)]
    for client, _ in callers:
        board = client.call("root", "wait_for_board", "Never", 5000)
        for _ in range(998):
            client.call(board, "rename", "y" * 8000)
        client.flush()

    for client, board in callers:
        replies = client.replies(999)
        assert sorted(reply["id"] for reply in replies) == list(range(2, 1001))
        assert {outcome(reply) for reply in replies} <= {"timed_out", "over_limit"}
        client.forget_since(1)
        assert client.ask(board, "get_name")["ok"] == "Launch"


def kept_names():
    make_board({}, LONG_NAME)
    callers = [open_board(LONG_NAME) for _ in range(40)]
    for client, board in callers:
        for _ in range(9990):
            client.call(board, "get_name")
        replies = replies_until_closed(client, 9990)
        assert [reply["id"] for reply in replies] == list(range(2, 2 + len(replies)))
        assert {outcome(reply) for reply in replies} <= {LONG_NAME, "over_limit"}

    first, board = callers[0]
    first.forget_since(1)
    assert first.ask(board, "get_name")["ok"] == LONG_NAME


def slow_readers():
    """Once memory is full, callers pause before they read. They're owed different amounts, and
    half of them a closing line too."""
    make_board({}, LONG_NAME)
    holders = [open_board(LONG_NAME) for _ in range(50)]
    board = holders[0][1]
    readers = [Client(buffer_size=16 << 10) for _ in range(10)]
    for reader in readers:
        assert reader.make("root", "open_board", LONG_NAME) == board
    for client, _ in holders:
        for _ in range(9990):
            client.call(board, "get_name")
        if len(replies_until_closed(client, 9990)) < 9990:
            break

    counts = [300 * (1 + number) for number in range(10)]
    for reader, count in zip(readers, counts):
        for _ in range(count):
            reader.call(board, "get_name")
            reader.forget_since(reader.last_id)
        reader.unsent += ["oops"] * (count % 600 == 0)
        reader.flush()
    time.sleep(9)
    for reader, count in zip(readers, counts):
        assert [outcome(reply) for reply in reader.replies(count)] == [LONG_NAME] * count
        if count % 600 == 0:
            assert reader.replies(1)[0]["closing"] == "bad_message"


def part_1():
    for ways in [*zip(WAYS, WAYS), *zip(WAYS, WAYS[3:] + WAYS[:3]),
                 (kept_lists, names), (found_handles, kept_lists)]:
        print(*[way.__name__ for way in ways], flush=True)
        with small_server(64):
            crowd_holds(*ways)


def part_2():
    for is_waiting in [True, False]:
        with small_server(128):
            hoarders_each_get_one_more(is_waiting)


def part_3():
    for count in [16_384, 32_768, 65_536]:
        with small_server(64):
            hoarders_grow_when_memory_is_short(count)


def part_4():
    with small_server(64):
        names_get_longer()
    for case in [queued_calls_with_long_texts, kept_names, slow_readers]:
        with small_server(128):
            case()


if __name__ == "__main__":
    part_1()
