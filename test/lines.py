#!/usr/bin/env python3
"""However a caller's held calls stand in line, they're quick, and hold up nobody else."""
import itertools
import random

from harness import HOUR, bystander, make_board, open_board, running_server, within

COLUMNS, CARDS = 240, 300


def set_up(are_mixed):
    """Cards are made a column at a time, or else one for each column in turn."""
    make_board({f"{number}": [] if are_mixed else ["x"] * CARDS for number in range(COLUMNS)})
    ann, board = open_board()
    every_column, columns = ann.keep(board, "columns")
    for _ in range(CARDS if are_mixed else 0):
        assert "ok" in ann.ask(every_column, "add_card", "x")
    return ann, board, [{"handle": column["handle"]} for column in columns]


def calls_in_line(ann, board, columns, card_at, order, shape):
    """Each column has a wait, a move that needs it, and two calls on its list behind that."""
    kept = [ann.keep(column, "cards") for column in columns]
    names = [f"{ann.last_id} {number}" for number in range(COLUMNS)]
    steps, ids = list(itertools.product(range(COLUMNS), range(3))), [[] for _ in columns]
    if shape == "moves first":
        steps.sort(key=lambda step: step[1])
    bo, its_board = open_board()
    with bystander(), within(4):
        for number, step in steps:
            cards, found = kept[number]
            if step == 0:
                awaited = ann.call(board, "wait_for_column", names[number], HOUR)
                ids[number].append(ann.last_id)
                ann.call({"handle": found[card_at]["handle"]}, "move_to", awaited)
            else:
                ann.call(cards, "get_name")
            ids[number].append(ann.last_id)
        assert ann.ask(board, "get_name")["ok"] == "Launch"
        for number in order:
            bo.make(its_board, "add_column", names[number])
            assert [reply["id"] for reply in ann.replies(4) if "ok" in reply] == ids[number]

    for column, (_, found) in zip(columns, kept):
        assert "ok" in ann.ask({"handle": found[card_at]["handle"]}, "move_to", column)
    ann.unsent += [{"forget": line + [cards["each"]]} for line, (cards, _) in zip(ids, kept)]


def main():
    forwards = list(range(COLUMNS))
    orders = [forwards, forwards[::-1], random.Random(1).sample(forwards, COLUMNS)]
    for are_mixed in [False, True]:
        with running_server():
            caller = set_up(are_mixed)
            for card_at, order, shape in itertools.product([0, -1], orders,
                                                           ["by column", "moves first"]):
                print(are_mixed, card_at, order[:3], shape, flush=True)
                calls_in_line(*caller, card_at, order, shape)


main()
