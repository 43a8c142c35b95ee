#!/usr/bin/env python3
"""However a caller's queued calls stand, they're quick, and hold up nobody else."""
import itertools
import random

from harness import (HOUR, LONG_NAME, USUAL_COLUMNS, Client, bystander, fill, make_board,
                     open_board, running_server, small_server, usual_columns, within)


def long_batch_takes_turns():
    """Bo acts between the first and last calls of Ann's batch, whose replies fit in one write."""
    ann, bo = Client(), Client()
    column = ann.make(ann.make("root", "create_board", "Busy"), "add_column", "Full")
    fill(ann, column, [LONG_NAME] * 10_000)
    board = ann.call("root", "wait_for_board", "Go", 60000)
    ann.call(board, "add_column", "Started")
    name = ann.call(board, "get_name")
    for _ in range(500):
        ann.call(column, "find_card", name)
    ann.call(board, "find_column", "Seen")
    assert "ok" in ann.ask("root", "open_board", "Busy")

    started = bo.call(bo.call("root", "create_board", "Go"), "wait_for_column", "Started", 60000)
    bo.call(started, "rename", "Seen")
    bo.flush()
    assert ann.replies(504)[-1]["ok"]["name"] == "Seen"
    assert "ok" in ann.ask(ann.make("root", "open_board", "Busy"), "remove")


def many_calls_on_three_lists():
    """Calls on three large lists are queued, in as little memory as calls on one card, and they
    don't slow down a call on anything else."""
    make_board(usual_columns(["x"] * 10_000))
    ann, board = open_board()
    columns = ann.find_columns(board, USUAL_COLUMNS)
    lists = []
    for column in columns:
        fill(ann, column, ["x"] * 9998)
        lists.append(ann.keep(column, "cards")[0])
    never = ann.call(board, "wait_for_column", "Never", HOUR)
    for cards in lists:
        ann.call(cards, "move_to", never)
    for number in range(990):
        ann.call(lists[number % 3], "get_name")
    with within(10):
        for _ in range(1000):
            assert ann.ask(board, "get_name")["ok"] == "Launch"


def each_column_waits_for_its_last_card(columns, size):
    """A call on each column's list is queued behind a move of the last card in it."""
    make_board({f"{number}": ["x"] * size for number in range(columns)})
    (ann, board), (bo, its_board), kept = open_board(), open_board(), []
    for number in range(columns):
        cards, found = ann.keep(ann.make(board, "find_column", f"{number}"), "cards")
        ann.release(found[:-1])
        kept.append((cards, {"handle": found[-1]["handle"]}))

    first_id = ann.last_id + 1
    with bystander(), within(6):
        for number, (cards, last) in enumerate(kept):
            ann.call(last, "move_to", ann.call(board, "wait_for_column", f"New {number}", HOUR))
            ann.call(cards, "get_name")
        ann.flush()
        for number in range(columns):
            bo.make(its_board, "add_column", f"New {number}")
            replies = ann.replies(3)
            assert [reply["id"] - first_id - 3 * number for reply in replies] == [0, 1, 2]
            assert "ok" in replies[1] and replies[2]["ok"] == ["x"] * size


def two_long_queues():
    """Hundreds of calls are queued on one list, and hundreds more on lists that all differ."""
    make_board({"A": ["x"] * 10_000, "B": ["x"] * 10_000})
    ann, board = open_board()
    a, _ = ann.keep(ann.make(board, "find_column", "A"), "cards")
    column, lists = ann.make(board, "find_column", "B"), []
    for _ in range(500):
        cards, found = ann.keep(column, "cards")
        lists.append(cards)
        assert "ok" in ann.ask({"handle": found[0]["handle"]}, "remove")

    with bystander():
        with within(4):
            soon = ann.call(board, "wait_for_column", "Soon", HOUR)
            ann.call(soon, "get_name")
            never = ann.call(board, "wait_for_column", "Never", HOUR)
            ann.call(a, "move_to", never)
            for _ in range(480):
                ann.call(a, "get_name")
            ann.call({"handle": found[-1]["handle"]}, "move_to", never)
            for cards in reversed(lists):
                ann.call(cards, "get_name")
            assert ann.ask(board, "get_name")["ok"] == "Launch"
        with within(2):
            ann.call(board, "add_column", "Soon")
            added, awaited, name = ann.replies(3)
        assert added["ok"] == awaited["ok"] and awaited["id"] == soon["result"]
        assert name["ok"] == "Soon"
        assert ann.ask(board, "get_name")["ok"] == "Launch"


COLUMNS, CARDS = 240, 300


def set_up_columns(are_mixed):
    """Cards are made a column at a time, or else one for each column in turn."""
    make_board({f"{number}": [] if are_mixed else ["x"] * CARDS for number in range(COLUMNS)})
    ann, board = open_board()
    every_column, columns = ann.keep(board, "columns")
    for _ in range(CARDS if are_mixed else 0):
        assert "ok" in ann.ask(every_column, "add_card", "x")
    return ann, board, [{"handle": column["handle"]} for column in columns]


def a_queue_for_each_column(ann, board, columns, card_at, order, shape):
    """Each column has a wait, a move that needs it, and two calls on its list behind that."""
    kept = [ann.keep(column, "cards") for column in columns]
    names = [f"{ann.last_id} {number}" for number in range(COLUMNS)]
    steps, ids = list(itertools.product(range(COLUMNS), range(3))), [[] for _ in columns]
    if shape == "moves first":
        steps.sort(key=lambda step: step[1])
    bo, its_board = open_board()
    with bystander(), within(4):
        for number, step in steps:
            cards, found = kept[number]
            if step == 0:
                awaited = ann.call(board, "wait_for_column", names[number], HOUR)
                ids[number].append(ann.last_id)
                ann.call({"handle": found[card_at]["handle"]}, "move_to", awaited)
            else:
                ann.call(cards, "get_name")
            ids[number].append(ann.last_id)
        assert ann.ask(board, "get_name")["ok"] == "Launch"
        for number in order:
            bo.make(its_board, "add_column", names[number])
            assert [reply["id"] for reply in ann.replies(4) if "ok" in reply] == ids[number]

    for column, (_, found) in zip(columns, kept):
        assert "ok" in ann.ask({"handle": found[card_at]["handle"]}, "move_to", column)
    ann.unsent += [{"forget": queue + [cards["each"]]} for queue, (cards, _) in zip(ids, kept)]


def part_1():
    for case in [long_batch_takes_turns, two_long_queues]:
        with running_server():
            case()
    with small_server(128):
        many_calls_on_three_lists()
    forwards = list(range(COLUMNS))
    orders = [forwards, forwards[::-1], random.Random(1).sample(forwards, COLUMNS)]
    for are_mixed in [False, True]:
        with running_server():
            caller = set_up_columns(are_mixed)
            for card_at, order, shape in itertools.product([0, -1], orders,
                                                           ["by column", "moves first"]):
                print(are_mixed, card_at, order[:3], shape, flush=True)
                a_queue_for_each_column(*caller, card_at, order, shape)


def part_2():
    for columns, size in [(300, 300), (330, 3000)]:
        with running_server():
            each_column_waits_for_its_last_card(columns, size)


if __name__ == "__main__":
    part_1()
