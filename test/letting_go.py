#!/usr/bin/env python3
"""Callers of the built server let go of what they held and stay connected, and that makes room."""
from harness import make_board, open_board, small_server


def callers_read_a_board_in_turn():
    columns = {f"{number}": ["x"] * 1000 for number in range(60)}
    make_board(columns)
    callers = []
    for _ in range(60):
        callers.append(open_board())
        client, board = callers[-1]
        held = client.find_columns(board, columns)
        held += [card for column in held[:] for card in client.ask(column, "cards")["ok"]]
        assert client.release(held) == [0] * 60_060

    newcomer, board = open_board()
    for name in columns:
        column = newcomer.make(board, "find_column", name)
        assert len(newcomer.ask(column, "cards")["ok"]) == 1000
    assert "ok" in newcomer.ask(column, "add_card", "x")


def main():
    with small_server(128):
        callers_read_a_board_in_turn()


main()
