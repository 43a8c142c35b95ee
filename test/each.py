#!/usr/bin/env python3
"""Aims calls at the largest lists of the built server, with room to spare and without."""
import time

from harness import LONG_NAME, Client, fill, running_server, small_server, wait_for_room

HOUR = 3_600_000
WORST_NAME = '"' * 256  # It's twice as long in JSON.
SHORT_OF_MEMORY = "the server is short of memory"


def each(result):
    return {"each": result["result"]}


def keep(client, on, method, *args):
    """Makes a call whose result isn't forgotten. Returns `each` of that, and the reply."""
    return each(client.call(on, method, *args)), client.replies(1)[0]


def is_given(reply, size):
    """If it isn't, it has to have been refused for a lack of memory."""
    if "ok" in reply:
        assert len(reply["ok"]) == size
    else:
        assert reply["error"]["message"] == SHORT_OF_MEMORY
    return "ok" in reply


def launch(doing_count, name="x"):
    """Returns a caller with the board Launch, and its columns To do, Doing and Done."""
    bo = Client()
    board = bo.make("root", "create_board", "Launch")
    columns = [bo.make(board, "add_column", column) for column in ["To do", "Doing", "Done"]]
    for column, card in [(0, "Ship"), (0, "Test"), (2, "Plan")]:
        bo.make(columns[column], "add_card", card)
    assert all("ok" in reply for reply in fill(bo, columns[1], doing_count, name))
    bo.close()
    return open_launch()


def open_launch():
    client = Client()
    board = client.make("root", "open_board", "Launch")
    columns = [client.make(board, "find_column", name) for name in ["To do", "Doing", "Done"]]
    return client, board, *columns


def largest_answer():
    ann, board, to_do, doing, _ = launch(9999)
    cards, _ = keep(ann, to_do, "cards")
    columns, _ = keep(ann, board, "columns")
    assert ann.ask(cards, "move_to", doing)["error"]["code"] == "over_limit"
    assert [card["name"] for card in ann.ask(to_do, "cards")["ok"]] == ["Ship", "Test"]
    assert ann.ask(columns, "cards")["error"]["code"] == "over_limit"
    assert "ok" in ann.ask(cards, "remove")
    every_card, reply = keep(ann, columns, "cards")
    assert [len(entry) for entry in reply["ok"]] == [0, 9999, 1]

    started = time.monotonic()
    assert len(ann.ask(every_card, "remove")["ok"]) == 10_000
    assert time.monotonic() - started < 1
    assert ann.ask(columns, "cards")["ok"] == [[], [], []]


def nobody_forgets():
    launch(10_000)
    given = []
    for client, _, _, doing, _ in [open_launch() for _ in range(20)]:
        for _ in range(20):
            client.call(each(client.call(doing, "cards")), "rename", "x")
            given += [is_given(reply, 10_000) for reply in client.replies(2)]
    assert given[:2] == [True, True]


def many_calls_in_line():
    """Calls on three large lists are held, in as little memory as calls on one card, and they don't
    slow down a call on anything else."""
    ann, board, *columns = launch(10_000)
    lists = []
    for column in columns:
        fill(ann, column, 9998, "x")
        lists.append(keep(ann, column, "cards")[0])
    never = ann.call(board, "wait_for_column", "Never", HOUR)
    for cards in lists:
        ann.call(cards, "move_to", never)
    for number in range(990):
        ann.call(lists[number % 3], "get_name")
    started = time.monotonic()
    for _ in range(1000):
        assert ann.ask(board, "get_name")["ok"] == "Launch"
    assert time.monotonic() - started < 10


def waits_are_counted_once():
    """Every card has the name that 999 calls are waiting for, but only the first ends them."""
    ann, board, _, doing, _ = launch(10_000)
    later = ann.make(board, "add_column", "Later")
    bo, its_board, *_ = open_launch()
    its_later = bo.make(its_board, "find_column", "Later")
    for _ in range(999):
        bo.call(its_later, "wait_for_card", "x", HOUR)
    assert "ok" in bo.ask(its_board, "get_name")
    assert is_given(ann.ask(keep(ann, doing, "cards")[0], "move_to", later), 10_000)
    assert len({reply["ok"]["handle"] for reply in bo.replies(999)}) == 1


def one_parent_many_times():
    """A list has a full column 10,000 times. It's searched once, and counted as copied once."""
    ann = Client()
    column = ann.make(ann.make("root", "create_board", "Wide"), "add_column", "Full")
    fill(ann, column, 9999, "x")
    last = ann.make(column, "add_card", "Last")
    columns, reply = keep(ann, keep(ann, column, "cards")[0], "get_parent")
    assert [entry["handle"] for entry in reply["ok"]] == [column["handle"]] * 10_000
    boards, _ = keep(ann, columns, "get_parent")
    assert [len(entry) for entry in ann.ask(boards, "columns")["ok"]] == [1] * 10_000
    for call, found in [((columns, "find_card", "Last"), last), ((columns, "rename", "x"), column),
                        ((boards, "find_column", "x"), column), ((columns, "remove"), column)]:
        started = time.monotonic()
        assert [entry["handle"] for entry in ann.ask(*call)["ok"]] == [found["handle"]] * 10_000
        assert time.monotonic() - started < 1
    assert "10000 objects in an answer" in ann.ask(columns, "cards")["error"]["message"]
    assert "directly in one object" in ann.ask(columns, "add_card", "x")["error"]["message"]


def calls_as_memory_fills(name, count):
    """However much is in use, each method is carried out or refused, and nobody is reset."""
    ann, board, _, doing, _ = launch(count, name)
    ballast, later = Client(), ann.make(board, "add_column", "Later")
    heavy = ballast.make("root", "create_board", "Heavy")
    cards, reply = keep(ann, doing, "cards")
    assert is_given(reply, count)
    handles, moves = [{"handle": card["handle"]} for card in reply["ok"]], []
    for number in range(100):
        added, reply = keep(ann, cards, "attach_checklist", name)
        if is_given(reply, count):
            for call in [(cards, "checklists"), (cards, "find_checklist", name), (added, "remove")]:
                is_given(ann.ask(*call), count)
            ann.unsent += [{"release": entry["handle"]} for entry in reply["ok"]]
            ann.replies(count)
        ann.forget_since(added["each"])
        is_given(ann.ask(cards, "get_name"), count)
        renames = [is_given(ann.ask(cards, "rename", new), count) for new in [WORST_NAME, name]]
        if renames == [True, False] and name != WORST_NAME:
            # The long names may leave no room to undo that in one call.
            assert all("ok" in ann.ask(card, "rename", name) for card in handles)
        is_given(ann.ask(cards, "remove"), count)
        moves.append(is_given(ann.ask(cards, "move_to", later), count))
        column = ballast.ask(heavy, "add_column", f"{number}")
        if "error" in column:
            break
        fill(ballast, {"handle": column["ok"]["handle"]}, 3000, LONG_NAME)
    assert moves[0] and not moves[-1]
    assert ann.ask(board, "get_name")["ok"] == "Launch"


def repeats_as_memory_fills(name, count):
    """The same goes for a list that has one column many times, whose name is in every entry."""
    ann, _, _, doing, _ = launch(count)
    assert "ok" in ann.ask(doing, "rename", name)
    ballast = Client()
    heavy = ballast.make("root", "create_board", "Heavy")
    cards, _ = keep(ann, doing, "cards")
    columns, _ = keep(ann, cards, "get_parent")
    boards, _ = keep(ann, columns, "get_parent")
    given = []
    for number in range(100):
        calls = [(cards, "get_parent"), (columns, "get_name"), (columns, "rename", name),
                 (columns, "find_card", "x"), (boards, "find_column", name)]
        given.append([is_given(ann.ask(*call), count) for call in calls])
        column = ballast.ask(heavy, "add_column", f"{number}")
        if "error" in column:
            break
        fill(ballast, {"handle": column["ok"]["handle"]}, 3000, LONG_NAME)
    assert all(given[0]) and not given[-1][0]  # A small call may be given right up to 60%.
    assert ann.ask(doing, "get_name")["ok"] == name


def forgetting_lists_makes_room():
    """Only Ann's lists keep the cards that have filled memory. She forgets them all at once."""
    ann = Client()
    board = ann.make("root", "create_board", "Heavy")
    lists = []
    while "ok" in (reply := ann.ask(board, "add_column", f"{len(lists)}")):
        column = {"handle": reply["ok"]["handle"]}
        filler = Client()
        its_board = filler.make("root", "open_board", "Heavy")
        fill(filler, filler.make(its_board, "find_column", f"{len(lists)}"), 500, "x")
        filler.close()
        cards, reply = keep(ann, column, "cards")
        if "error" in reply:
            break
        lists.append(cards)
        ann.unsent += [{"release": card["handle"]} for card in reply["ok"]]
        ann.call(column, "remove")
        ann.forget_since(ann.last_id)
        ann.unsent.append({"release": column["handle"], "count": 2})
        ann.replies(len(reply["ok"]) + 2)
    assert len(lists) > 100
    ann.forget_since(1)
    assert ann.ask(board, "get_name")["ok"] == "Heavy"
    wait_for_room()
    assert ann.ask(board, "get_name")["ok"] == "Heavy"


def main():
    with running_server():
        largest_answer()
    for case in [nobody_forgets, many_calls_in_line, waits_are_counted_once, one_parent_many_times]:
        with small_server(128):
            case()
    for name, count in [("x", 10_000), (WORST_NAME, 5000)]:
        for case in [calls_as_memory_fills, repeats_as_memory_fills]:
            with small_server(64):
                case(name, count)
    with small_server(64):
        forgetting_lists_makes_room()


main()
