#!/usr/bin/env python3
"""A crowd fills the built server's memory in each way that the protocol allows, and in pairs of
ways. Nobody is reset, and a bystander who holds a lot, but forgets as she goes, is still served."""
from harness import HOUR, LONG_NAME, Client, each, is_closing_line, is_given, small_server

CROWD = 28  # A 64 MB server has places for few more.
COLUMNS, CARDS = 100, 90
BOARD, COLUMN = {"handle": 1}, {"handle": 2}


# Each way to hold memory yields whenever it's the others' turn, so they all grow in step. Taken
# twice, it's still within every quota.
def long_texts(client):
    never = client.call(BOARD, "wait_for_column", "Never", HOUR)
    for _ in range(9):
        for _ in range(50):
            client.call(never, "rename", "y" * 8000)
        yield


def names(client):
    for _ in range(9):
        for _ in range(500):
            client.call(BOARD, "get_name")
        yield


def failures(client):
    for _ in range(9):
        for _ in range(500):
            client.call(BOARD, "is_done")
        yield


def promised_names(client):
    """Each argument is small until the card comes."""
    never = client.call(BOARD, "wait_for_column", "Never", HOUR)
    name = client.call(client.call(COLUMN, "wait_for_card", LONG_NAME, HOUR), "get_name")
    for _ in range(490):
        client.call(never, "rename", *[name] * 8)
    yield


def waits(client):
    for _ in range(490):
        client.call(COLUMN, "wait_for_card", LONG_NAME, HOUR)
    yield


def found_handles(client):
    for number in range(COLUMNS):
        first_id = client.last_id + 1
        column = client.call(BOARD, "find_column", f"{number}")
        for card in range(CARDS):
            client.call(column, "find_card", f"{card}")
        client.forget_since(first_id)
        if number % 10 == 9:
            yield


def listed_handles(client):
    for number in range(COLUMNS):
        client.call(client.call(BOARD, "find_column", f"{number}"), "cards")
        client.forget_since(client.last_id - 1)
        if number % 10 == 9:
            yield


def kept_lists(client):
    columns = client.call(BOARD, "columns")
    for _ in range(9):
        every_card = client.call(each(columns), "cards")
        client.call(each(every_card), "get_name")
        yield


def cards(client):
    for _ in range(9):
        for _ in range(500):
            client.call(client.own_column, "add_card", LONG_NAME)
            client.forget_since(client.last_id)
        yield


WAYS = [long_texts, names, failures, promised_names, waits, found_handles, listed_handles, cards]


def catch_up(client):
    """Reads what's due, and returns false if the server closed the connection."""
    while b"not_released" not in (line := client.lines.readline()):
        if is_closing_line(client, line):
            return False
    return True


def take_turn(crowd, meanwhile=lambda: None):
    for client in crowd:
        client.unsent.append({"release": 10**9})
        client.flush()
    meanwhile()
    return [client for client in crowd if catch_up(client)]


def set_up():
    """Ann keeps 9,000 names and 9,000 handles."""
    ann = Client()
    assert ann.make("root", "create_board", LONG_NAME) == BOARD
    assert ann.make(BOARD, "add_column", "Awaited") == COLUMN
    for number in range(COLUMNS):
        first_id = ann.last_id + 1
        column = ann.call(BOARD, "add_column", f"{number}")
        for card in range(CARDS):
            ann.call(column, "add_card", f"{card}")
        ann.forget_since(first_id)
    for _ in range(9000):
        ann.call(BOARD, "get_name")
    assert all("ok" in reply for reply in ann.replies(COLUMNS * (CARDS + 1) + 9000))

    crowd = [Client() for _ in range(CROWD)]
    for number, client in enumerate(crowd):
        client.make(client.make("root", "open_board", LONG_NAME), "find_column", "Awaited")
        client.own_column = client.make(BOARD, "add_column", f"Own {number}")
    return ann, crowd


def crowd_holds(*ways):
    ann, crowd = set_up()
    elsewhere = ann.make(BOARD, "add_column", "Elsewhere")
    card = ann.make(elsewhere, "add_card", LONG_NAME)

    def ann_works():
        for _ in range(100):
            for call in [(card, "move_to", elsewhere), (card, "get_name"),
                         (elsewhere, "find_card", LONG_NAME)]:
                ann.call(*call)
                ann.forget_since(ann.last_id)
        assert all("ok" in reply for reply in ann.replies(300))

    for way in ways:
        steps = {client: way(client) for client in crowd}
        while [client for client in crowd if next(steps[client], "done") != "done"]:
            crowd = take_turn(crowd, ann_works)

    # This ends all the waits for a card at once, and starts the calls that were held for them.
    reply = ann.ask(card, "move_to", COLUMN)
    assert is_given(reply) or waits in ways
    for _ in range(2):
        crowd = take_turn(crowd, ann_works)


def waits_end_together(name):
    """More and more callers wait for a card. It's moved there until there's no room for that, and
    then the move changes nothing."""
    ann, crowd = set_up()
    elsewhere = ann.make(BOARD, "add_column", "Elsewhere")
    card = ann.make(elsewhere, "add_card", name)
    moves = []
    for count in range(4, CROWD + 1, 4):
        for client in crowd[:count]:
            for _ in range(999):
                client.call(COLUMN, "wait_for_card", name, HOUR)
            client.forget_since(client.last_id - 998)
        assert take_turn(crowd) == crowd
        moves.append(ann.ask(card, "move_to", COLUMN))
        if not is_given(moves[-1]):
            assert "ok" in ann.ask(elsewhere, "find_card", name)
            assert "ok" in ann.ask(COLUMN, "remove")
            assert ann.ask(card, "move_to", COLUMN)["error"]["code"] == "removed"
            break
        assert "ok" in ann.ask(card, "move_to", elsewhere)
        assert take_turn(crowd) == crowd
    assert "ok" in moves[0]


def main():
    for name in ["x", LONG_NAME]:
        with small_server(64):
            waits_end_together(name)
    for ways in [*zip(WAYS, WAYS), *zip(WAYS, WAYS[3:] + WAYS[:3]),
                 (kept_lists, names), (found_handles, kept_lists)]:
        print(*[way.__name__ for way in ways], flush=True)
        with small_server(64):
            crowd_holds(*ways)


main()
