"""A crowd of callers who take turns on a 64 MB server, for no_resets.py and large_calls.py."""
from harness import LONG_NAME, Client, is_closing_line

CROWD = 28  # A 64 MB server has places for few more.
COLUMNS, CARDS = 100, 90
BOARD, COLUMN = {"handle": 1}, {"handle": 2}


def catch_up(client):
    """Reads what's due, and returns false if the server closed the connection."""
    while b"not_released" not in (line := client.lines.readline()):
        if is_closing_line(client, line):
            return False
    return True


def take_turn(crowd, meanwhile=lambda: None):
    for client in crowd:
        client.unsent.append({"release": 10**9})
        client.flush()
    meanwhile()
    return [client for client in crowd if catch_up(client)]


def set_up_crowd():
    """Returns Ann, who keeps 9,000 names and 9,000 handles, and the crowd."""
    ann = Client()
    assert ann.make("root", "create_board", LONG_NAME) == BOARD
    assert ann.make(BOARD, "add_column", "Awaited") == COLUMN
    for number in range(COLUMNS):
        first_id = ann.last_id + 1
        column = ann.call(BOARD, "add_column", f"{number}")
        for card in range(CARDS):
            ann.call(column, "add_card", f"{card}")
        ann.forget_since(first_id)
    for _ in range(9000):
        ann.call(BOARD, "get_name")
    assert all("ok" in reply for reply in ann.replies(COLUMNS * (CARDS + 1) + 9000))

    crowd = [Client() for _ in range(CROWD)]
    for number, client in enumerate(crowd):
        client.make(client.make("root", "open_board", LONG_NAME), "find_column", "Awaited")
        client.own_column = client.make(BOARD, "add_column", f"Own {number}")
    return ann, crowd
