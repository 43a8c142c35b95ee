#!/usr/bin/env python3
"""Aims calls at the largest lists of the built server, with room to spare and without."""
from harness import (HOUR, LONG_NAME, USUAL_COLUMNS, WORST_NAME, Client, each, fill, is_given,
                     make_board, open_board, running_server, small_server, usual_columns, within)


def largest_answer():
    make_board(usual_columns(["x"] * 9999))
    ann, board = open_board()
    to_do, doing, _ = ann.find_columns(board, USUAL_COLUMNS)
    cards, _ = ann.keep(to_do, "cards")
    columns, _ = ann.keep(board, "columns")
    assert ann.ask(cards, "move_to", doing)["error"]["code"] == "over_limit"
    assert [card["name"] for card in ann.ask(to_do, "cards")["ok"]] == ["Ship", "Test"]
    assert ann.ask(columns, "cards")["error"]["code"] == "over_limit"
    assert "ok" in ann.ask(cards, "remove")
    every_card, found = ann.keep(columns, "cards")
    assert [len(entry) for entry in found] == [0, 9999, 1]

    with within(1):
        assert len(ann.ask(every_card, "remove")["ok"]) == 10_000
    assert ann.ask(columns, "cards")["ok"] == [[], [], []]


def nobody_forgets():
    make_board(usual_columns(["x"] * 10_000))
    callers, given = [open_board() for _ in range(20)], []
    columns = [client.find_columns(board, USUAL_COLUMNS) for client, board in callers]
    for (client, _), (_, doing, _) in zip(callers, columns):
        for _ in range(20):
            client.call(each(client.call(doing, "cards")), "rename", "x")
            given += [is_given(reply, 10_000) for reply in client.replies(2)]
    assert given[:2] == [True, True]


def waits_are_counted_once():
    """Every card has the name that 999 calls are waiting for, but only the first ends them."""
    make_board(usual_columns(["x"] * 10_000))
    ann, board = open_board()
    _, doing, _ = ann.find_columns(board, USUAL_COLUMNS)
    later = ann.make(board, "add_column", "Later")
    bo, its_board = open_board()
    *_, its_later = bo.find_columns(its_board, [*USUAL_COLUMNS, "Later"])
    for _ in range(999):
        bo.call(its_later, "wait_for_card", "x", HOUR)
    assert "ok" in bo.ask(its_board, "get_name")
    assert is_given(ann.ask(ann.keep(doing, "cards")[0], "move_to", later), 10_000)
    assert len({reply["ok"]["handle"] for reply in bo.replies(999)}) == 1


def one_parent_many_times():
    """A list has a full column 10,000 times. It's searched once, and counted as copied once."""
    ann = Client()
    column = ann.make(ann.make("root", "create_board", "Wide"), "add_column", "Full")
    fill(ann, column, ["x"] * 9999)
    last = ann.make(column, "add_card", "Last")
    columns, parents = ann.keep(ann.keep(column, "cards")[0], "get_parent")
    assert [entry["handle"] for entry in parents] == [column["handle"]] * 10_000
    boards, _ = ann.keep(columns, "get_parent")
    assert [len(entry) for entry in ann.ask(boards, "columns")["ok"]] == [1] * 10_000
    for call, found in [((columns, "find_card", "Last"), last), ((columns, "rename", "x"), column),
                        ((boards, "find_column", "x"), column), ((columns, "remove"), column)]:
        with within(1):
            entries = ann.ask(*call)["ok"]
        assert [entry["handle"] for entry in entries] == [found["handle"]] * 10_000
    assert "10000 objects in an answer" in ann.ask(columns, "cards")["error"]["message"]
    assert "directly in one object" in ann.ask(columns, "add_card", "x")["error"]["message"]


def calls_as_memory_fills(name, count):
    """However much is in use, each method is carried out or refused, and nobody is reset."""
    make_board(usual_columns([name] * count))
    ann, board = open_board()
    _, doing, _ = ann.find_columns(board, USUAL_COLUMNS)
    ballast, later = Client(), ann.make(board, "add_column", "Later")
    heavy = ballast.make("root", "create_board", "Heavy")
    cards, found = ann.keep(doing, "cards")
    assert len(found) == count
    handles, moves = [{"handle": card["handle"]} for card in found], []
    for number in range(100):
        added = each(ann.call(cards, "attach_checklist", name))
        if is_given(reply := ann.replies(1)[0], count):
            for call in [(cards, "checklists"), (cards, "find_checklist", name), (added, "remove")]:
                is_given(ann.ask(*call), count)
            ann.release(reply["ok"])
        ann.forget_since(added["each"])
        is_given(ann.ask(cards, "get_name"), count)
        renames = [is_given(ann.ask(cards, "rename", new), count) for new in [WORST_NAME, name]]
        if renames == [True, False] and name != WORST_NAME:
            # The long names may leave no room to undo that in one call.
            assert all("ok" in ann.ask(card, "rename", name) for card in handles)
        is_given(ann.ask(cards, "remove"), count)
        moves.append(is_given(ann.ask(cards, "move_to", later), count))
        column = ballast.ask(heavy, "add_column", f"{number}")
        if "error" in column:
            break
        fill(ballast, {"handle": column["ok"]["handle"]}, [LONG_NAME] * 3000)
    assert moves[0] and not moves[-1]
    assert ann.ask(board, "get_name")["ok"] == "Launch"


def repeats_as_memory_fills(name, count):
    """The same goes for a list that has one column many times, whose name is in every entry."""
    make_board(usual_columns(["x"] * count))
    ann, board = open_board()
    _, doing, _ = ann.find_columns(board, USUAL_COLUMNS)
    assert "ok" in ann.ask(doing, "rename", name)
    ballast = Client()
    heavy = ballast.make("root", "create_board", "Heavy")
    cards, _ = ann.keep(doing, "cards")
    columns, _ = ann.keep(cards, "get_parent")
    boards, _ = ann.keep(columns, "get_parent")
    given = []
    for number in range(100):
        calls = [(cards, "get_parent"), (columns, "get_name"), (columns, "rename", name),
                 (columns, "find_card", "x"), (boards, "find_column", name)]
        given.append([is_given(ann.ask(*call), count) for call in calls])
        column = ballast.ask(heavy, "add_column", f"{number}")
        if "error" in column:
            break
        fill(ballast, {"handle": column["ok"]["handle"]}, [LONG_NAME] * 3000)
    assert all(given[0]) and not given[-1][0]  # A small call may be given right up to 60%.
    assert ann.ask(doing, "get_name")["ok"] == name


def main():
    with running_server():
        largest_answer()
    for case in [nobody_forgets, waits_are_counted_once, one_parent_many_times]:
        with small_server(128):
            case()
    for name, count in [("x", 10_000), (WORST_NAME, 5000)]:
        for case in [calls_as_memory_fills, repeats_as_memory_fills]:
            with small_server(64):
                case(name, count)


main()
