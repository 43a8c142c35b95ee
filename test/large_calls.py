#!/usr/bin/env python3
"""A call that needs a lot of memory for a moment is carried out or refused, and harms nobody.

This checks the numbers in src/estimates.stet.
"""
import time
from concurrent.futures import ThreadPoolExecutor

from crowd import BOARD, COLUMN, CROWD, set_up_crowd, take_turn
from harness import (HOUR, LONG_NAME, USUAL_COLUMNS, WORST_NAME, Client, each, fill, is_given,
                     make_board, make_memory_short, open_board, queue_long_texts, small_server,
                     usual_columns, within)


def list_cards(client, column, count):
    """Returns whether the list was given. If it's refused, the client's handle still works."""
    was_given = is_given(client.ask(column, "cards"), count)
    assert "ok" in client.ask(column, "get_name")
    return was_given


def many_large_lists():
    ann = Client()
    column = ann.make(ann.make("root", "create_board", "Wide"), "add_column", "Full")
    fill(ann, column, [WORST_NAME] * 10_000)
    clients, boards = zip(*[open_board("Wide") for _ in range(30)])
    columns = [client.make(board, "find_column", "Full") for client, board in zip(clients, boards)]
    with ThreadPoolExecutor(30) as pool:
        assert any(list(pool.map(list_cards, clients, columns, [10_000] * 30)))


def lists_as_memory_fills(name, count):
    """However much is in use, a list is given or refused, even to a caller with many handles."""
    ann = Client()
    board = ann.make("root", "create_board", "Growing")
    hoarder, its_board = open_board("Growing")
    given = []
    for number in range(50):
        filler, fillers_board = open_board("Growing")
        column = filler.ask(fillers_board, "add_column", f"{number}")
        if "error" in column:
            break
        replies = fill(filler, {"handle": column["ok"]["handle"]}, [name] * count)
        filler.close()
        added = sum("ok" in reply for reply in replies)
        bo, bos_board = open_board("Growing")
        column = bo.make(bos_board, "find_column", f"{number}")
        given.append(list_cards(bo, column, added))
        bo.close()
        if (number + 1) * count < 100_000:
            list_cards(hoarder, hoarder.make(its_board, "find_column", f"{number}"), added)
        if given[-3:] == [False] * 3:
            break
    assert given[0] and not given[-1]
    assert "ok" in ann.ask(board, "get_name")


def nobody_forgets():
    """Twenty callers list a full column and rename its cards, again and again."""
    make_board(usual_columns(["x"] * 10_000))
    callers, given = [open_board() for _ in range(20)], []
    columns = [client.find_columns(board, USUAL_COLUMNS) for client, board in callers]
    for (client, _), (_, doing, _) in zip(callers, columns):
        for _ in range(20):
            client.call(each(client.call(doing, "cards")), "rename", "x")
            given += [is_given(reply, 10_000) for reply in client.replies(2)]
    assert given[:2] == [True, True]


def one_parent_many_times():
    """A list has a full column 10,000 times. It's searched once, and counted as copied once."""
    ann = Client()
    column = ann.make(ann.make("root", "create_board", "Wide"), "add_column", "Full")
    fill(ann, column, ["x"] * 9999)
    last = ann.make(column, "add_card", "Last")
    columns, parents = ann.keep(ann.keep(column, "cards")[0], "get_parent")
    assert [entry["handle"] for entry in parents] == [column["handle"]] * 10_000
    boards, _ = ann.keep(columns, "get_parent")
    assert [len(entry) for entry in ann.ask(boards, "columns")["ok"]] == [1] * 10_000
    for call, found in [((columns, "find_card", "Last"), last), ((columns, "rename", "x"), column),
                        ((boards, "find_column", "x"), column), ((columns, "remove"), column)]:
        with within(1):
            entries = ann.ask(*call)["ok"]
        assert [entry["handle"] for entry in entries] == [found["handle"]] * 10_000
    assert "10000 objects in an answer" in ann.ask(columns, "cards")["error"]["message"]
    assert "directly in one object" in ann.ask(columns, "add_card", "x")["error"]["message"]


def calls_as_memory_fills(name, count):
    """However much is in use, each method is carried out or refused, and nobody is reset."""
    make_board(usual_columns([name] * count))
    ann, board = open_board()
    _, doing, _ = ann.find_columns(board, USUAL_COLUMNS)
    ballast, later = Client(), ann.make(board, "add_column", "Later")
    heavy = ballast.make("root", "create_board", "Heavy")
    cards, found = ann.keep(doing, "cards")
    assert len(found) == count
    handles, moves = [{"handle": card["handle"]} for card in found], []
    for number in range(100):
        added = each(ann.call(cards, "attach_checklist", name))
        if is_given(reply := ann.replies(1)[0], count):
            for call in [(cards, "checklists"), (cards, "find_checklist", name), (added, "remove")]:
                is_given(ann.ask(*call), count)
            ann.release(reply["ok"])
        ann.forget_since(added["each"])
        is_given(ann.ask(cards, "get_name"), count)
        renames = [is_given(ann.ask(cards, "rename", new), count) for new in [WORST_NAME, name]]
        if renames == [True, False] and name != WORST_NAME:
            # The long names may leave no room to undo that in one call.
            assert all("ok" in ann.ask(card, "rename", name) for card in handles)
        is_given(ann.ask(cards, "remove"), count)
        moves.append(is_given(ann.ask(cards, "move_to", later), count))
        column = ballast.ask(heavy, "add_column", f"{number}")
        if "error" in column:
            break
        fill(ballast, {"handle": column["ok"]["handle"]}, [LONG_NAME] * 3000)
    assert moves[0] and not moves[-1]
    assert ann.ask(board, "get_name")["ok"] == "Launch"


def repeats_as_memory_fills(name, count):
    """The same goes for a list that has one column many times, whose name is in every entry."""
    make_board(usual_columns(["x"] * count))
    ann, board = open_board()
    _, doing, _ = ann.find_columns(board, USUAL_COLUMNS)
    assert "ok" in ann.ask(doing, "rename", name)
    ballast = Client()
    heavy = ballast.make("root", "create_board", "Heavy")
    cards, _ = ann.keep(doing, "cards")
    columns, _ = ann.keep(cards, "get_parent")
    boards, _ = ann.keep(columns, "get_parent")
    given = []
    for number in range(100):
        calls = [(cards, "get_parent"), (columns, "get_name"), (columns, "rename", name),
                 (columns, "find_card", "x"), (boards, "find_column", name)]
        given.append([is_given(ann.ask(*call), count) for call in calls])
        column = ballast.ask(heavy, "add_column", f"{number}")
        if "error" in column:
            break
        fill(ballast, {"handle": column["ok"]["handle"]}, [LONG_NAME] * 3000)
    assert all(given[0]) and not given[-1][0]  # A small call may be given right up to 60%.
    assert ann.ask(doing, "get_name")["ok"] == name


def waits_are_counted_once():
    """Every card has the name that 999 calls are waiting for, but only the first ends them."""
    make_board(usual_columns(["x"] * 10_000))
    ann, board = open_board()
    _, doing, _ = ann.find_columns(board, USUAL_COLUMNS)
    later = ann.make(board, "add_column", "Later")
    bo, its_board = open_board()
    *_, its_later = bo.find_columns(its_board, [*USUAL_COLUMNS, "Later"])
    for _ in range(999):
        bo.call(its_later, "wait_for_card", "x", HOUR)
    assert "ok" in bo.ask(its_board, "get_name")
    assert is_given(ann.ask(ann.keep(doing, "cards")[0], "move_to", later), 10_000)
    assert len({reply["ok"]["handle"] for reply in bo.replies(999)}) == 1


def waits_end_together(name):
    """More and more callers wait for a card. It's moved there until there's no room for that, and
    then the move changes nothing."""
    ann, crowd = set_up_crowd()
    elsewhere = ann.make(BOARD, "add_column", "Elsewhere")
    card = ann.make(elsewhere, "add_card", name)
    moves = []
    for count in range(4, CROWD + 1, 4):
        for client in crowd[:count]:
            for _ in range(999):
                client.call(COLUMN, "wait_for_card", name, HOUR)
            client.forget_since(client.last_id - 998)
        assert take_turn(crowd) == crowd
        moves.append(ann.ask(card, "move_to", COLUMN))
        if not is_given(moves[-1]):
            assert "ok" in ann.ask(elsewhere, "find_card", name)
            assert "ok" in ann.ask(COLUMN, "remove")
            assert ann.ask(card, "move_to", COLUMN)["error"]["code"] == "removed"
            break
        assert "ok" in ann.ask(card, "move_to", elsewhere)
        assert take_turn(crowd) == crowd
    assert "ok" in moves[0]


def scatter(name, count):
    """Makes a column of so many cards, with 63 others made and removed between each two."""
    ann, board = open_board()
    others = ann.make("root", "create_board", "Others")
    for number in range(63):
        ann.make(others, "add_column", f"{number}")
    ann.make(board, "add_column", name)
    for _ in range(count // 1000):
        bo, its_board = open_board()
        column = bo.make(its_board, "find_column", name)
        columns, _ = bo.keep(bo.make("root", "open_board", "Others"), "columns")
        for _ in range(1000):
            bo.call(column, "add_card", "x")
            bo.call(columns, "add_card", "x")
        bo.flush()
        for _ in range(2000):
            assert b'"ok"' in (line := bo.lines.readline()), line
        bo.close()
    assert "ok" in ann.ask(others, "remove")
    ann.close()
    time.sleep(1)


def one_call_ends_everyones_waits(is_nearly_short):
    """It hands each of them many objects, and is carried out or refused. They hold objects that
    were made far apart, which takes more memory."""
    make_board({"Done": []})
    for name in "ABCDEFG":
        scatter(name, 2000 if name != "G" else 1000)
    ann, board = open_board()
    done = ann.make(board, "find_column", "Done")
    cards, found = ann.keep(ann.make(board, "find_column", "G"), "cards")
    for number, card in enumerate(found[:64]):
        assert "ok" in ann.ask({"handle": card["handle"]}, "rename", f"{number}")

    hoarders = [open_board() for _ in range(24)]
    for client, its_board in hoarders:
        for name in "ABCDEF":
            client.release(client.keep(client.make(its_board, "find_column", name), "cards")[1])
        its_done = client.make(its_board, "find_column", "Done")
        for number in range(64):
            client.call(its_done, "wait_for_card", f"{number}", HOUR)
        assert client.ask(its_board, "get_name")["ok"] == "Launch"

    if is_nearly_short:
        (spare, _), _others = queue_long_texts(300), make_memory_short()
        spare.reset()
        time.sleep(1)
        assert "ok" in ann.ask(done, "rename", "Done")
    reply = ann.ask(cards, "move_to", done)
    assert is_given(reply) or is_nearly_short
    for client, its_board in hoarders:
        assert all("ok" in ending for ending in client.replies(64 if "ok" in reply else 0))
        assert client.ask(its_board, "get_name")["ok"] == "Launch"


def part_1():
    for case in [many_large_lists, nobody_forgets, one_parent_many_times]:
        with small_server(128):
            case()
    for name, count in [("x", 10_000), (LONG_NAME, 4000), (WORST_NAME, 10_000)]:
        with small_server(64):
            lists_as_memory_fills(name, count)
    for name, count in [("x", 10_000), (WORST_NAME, 5000)]:
        for case in [calls_as_memory_fills, repeats_as_memory_fills]:
            with small_server(64):
                case(name, count)


def part_2():
    with small_server(128):
        waits_are_counted_once()
    for name in ["x", LONG_NAME]:
        with small_server(64):
            waits_end_together(name)
    for is_nearly_short in [True, False]:
        with small_server(64):
            one_call_ends_everyones_waits(is_nearly_short)


if __name__ == "__main__":
    part_1()
