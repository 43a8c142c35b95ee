#!/usr/bin/env python3
"""A crowd fills the built server's memory in each way that the protocol allows, and in pairs of
ways. Nobody is reset, and a bystander who holds a lot, but forgets as she goes, is still served."""
from harness import HOUR, LONG_NAME, Client, is_closing_line, is_given, small_server

CROWD = 28  # A 64 MB server has places for few more.
COLUMNS, CARDS = 100, 90
BOARD, COLUMN = {"handle": 1}, {"handle": 2}


def catch_up(client):
    """Reads what's due, and returns false if the server closed the connection."""
    while b"not_released" not in (line := client.lines.readline()):
        if is_closing_line(client, line):
            return False
    return True


def take_turn(crowd, meanwhile=lambda: None):
    for client in crowd:
        client.unsent.append({"release": 10**9})
        client.flush()
    meanwhile()
    return [client for client in crowd if catch_up(client)]


def set_up_crowd():
    """Ann keeps 9,000 names and 9,000 handles."""
    ann = Client()
    assert ann.make("root", "create_board", LONG_NAME) == BOARD
    assert ann.make(BOARD, "add_column", "Awaited") == COLUMN
    for number in range(COLUMNS):
        first_id = ann.last_id + 1
        column = ann.call(BOARD, "add_column", f"{number}")
        for card in range(CARDS):
            ann.call(column, "add_card", f"{card}")
        ann.forget_since(first_id)
    for _ in range(9000):
        ann.call(BOARD, "get_name")
    assert all("ok" in reply for reply in ann.replies(COLUMNS * (CARDS + 1) + 9000))

    crowd = [Client() for _ in range(CROWD)]
    for number, client in enumerate(crowd):
        client.make(client.make("root", "open_board", LONG_NAME), "find_column", "Awaited")
        client.own_column = client.make(BOARD, "add_column", f"Own {number}")
    return ann, crowd


def waits_end_together(name):
    """More and more callers wait for a card. It's moved there until there's no room for that, and
    then the move changes nothing."""
    ann, crowd = set_up_crowd()
    elsewhere = ann.make(BOARD, "add_column", "Elsewhere")
    card = ann.make(elsewhere, "add_card", name)
    moves = []
    for count in range(4, CROWD + 1, 4):
        for client in crowd[:count]:
            for _ in range(999):
                client.call(COLUMN, "wait_for_card", name, HOUR)
            client.forget_since(client.last_id - 998)
        assert take_turn(crowd) == crowd
        moves.append(ann.ask(card, "move_to", COLUMN))
        if not is_given(moves[-1]):
            assert "ok" in ann.ask(elsewhere, "find_card", name)
            assert "ok" in ann.ask(COLUMN, "remove")
            assert ann.ask(card, "move_to", COLUMN)["error"]["code"] == "removed"
            break
        assert "ok" in ann.ask(card, "move_to", elsewhere)
        assert take_turn(crowd) == crowd
    assert "ok" in moves[0]


def main():
    for name in ["x", LONG_NAME]:
        with small_server(64):
            waits_end_together(name)


if __name__ == "__main__":
    main()
