#!/usr/bin/env python3
"""When memory is full, a caller can still find 100 objects, and releasing can't save up more."""
from harness import (LONG_NAME, fill_memory_with_cards, is_given, make_board, open_board,
                     small_server)


def fill_memory_with_handles(others, names):
    """Each in turn finds these cards until it's refused, so the later ones use their allowance."""
    for client, column in others:
        was_refused = not all(is_given(client.ask(column, "find_card", name)) for name in names)

        # With these results too, memory stays full though someone else lets go of a little.
        for _ in range(90 if was_refused else 0):
            client.call(column, "get_name")
        client.replies(len(client.unsent))
    assert was_refused


def many_handles_are_released_together():
    names = [f"{number}" for number in range(5000)]
    make_board({"Ann's": names[:700], LONG_NAME: names})
    make_board({}, "Heavy")
    ann, board = open_board()
    column = ann.make(board, "find_column", "Ann's")
    cards = [ann.make(column, "find_card", name) for name in names[:300]]
    others = [(client, client.make(its_board, "find_column", LONG_NAME))
              for client, its_board in [open_board() for _ in range(24)]]
    fill_memory_with_cards("Heavy")
    fill_memory_with_handles(others, names)

    assert ann.ask(column, "get_name")["ok"] == "Ann's"
    assert ann.release(cards) == [0] * 300
    found = [is_given(ann.ask(column, "find_card", name)) for name in names[300:700]]
    assert found == [True] * 100 + [False] * 300, sum(found)


def main():
    with small_server(64):
        many_handles_are_released_together()


if __name__ == "__main__":
    main()
