#!/usr/bin/env python3
"""A caller can go right up to each quota, and no further."""
from connections import shutdown_with_waiting_clients
from harness import (LONG_NAME, USUAL_COLUMNS, Client, fill, make_board, open_board, running_server,
                     small_server, usual_columns, wait_for_room, within)


def longest_queued_chain():
    ann, bo = Client(), Client()
    board = ann.call("root", "wait_for_board", "Chain", 60000)
    for number in range(999):
        board = ann.call(board, "rename", f"Chain {number}")
    assert ann.ask("root", "boards")["error"]["code"] == "over_limit"
    bo.ask("root", "create_board", "Chain")
    names = [reply["ok"]["name"] for reply in ann.replies(1000)]
    assert names == ["Chain"] + [f"Chain {number}" for number in range(999)]


def largest_list():
    ann, bo = Client(), Client()
    board = ann.make("root", "create_board", "Wide")
    column = ann.make(board, "add_column", "Full")
    name = '"' * 128 + "x" * 128
    assert all("ok" in reply for reply in fill(ann, column, [name] * 3000))
    assert all("ok" in reply for reply in fill(ann, column, [name] * 7000))
    assert ann.ask(column, "add_card", name)["error"]["code"] == "over_limit"
    assert [card["name"] for card in ann.ask(column, "cards")["ok"]] == [name] * 10_000

    # A client that asks for gigabytes and reads none of them holds up nobody else.
    for _ in range(1000):
        ann.call(column, "cards")
    ann.flush()
    assert "ok" in bo.ask(bo.make("root", "open_board", "Wide"), "remove")


def largest_answer():
    make_board(usual_columns(["x"] * 9999))
    ann, board = open_board()
    to_do, doing, _ = ann.find_columns(board, USUAL_COLUMNS)
    cards, _ = ann.keep(to_do, "cards")
    columns, _ = ann.keep(board, "columns")
    assert ann.ask(cards, "move_to", doing)["error"]["code"] == "over_limit"
    assert [card["name"] for card in ann.ask(to_do, "cards")["ok"]] == ["Ship", "Test"]
    assert ann.ask(columns, "cards")["error"]["code"] == "over_limit"
    assert "ok" in ann.ask(cards, "remove")
    every_card, found = ann.keep(columns, "cards")
    assert [len(entry) for entry in found] == [0, 9999, 1]

    with within(1):
        assert len(ann.ask(every_card, "remove")["ok"]) == 10_000
    assert ann.ask(columns, "cards")["ok"] == [[], [], []]


def quotas_in_full():
    make_board({}, LONG_NAME)
    ann, board = open_board(LONG_NAME)
    for _ in range(9000):
        ann.call(board, "get_name")
    column = ann.call(board, "wait_for_column", "Done", 20000)
    for _ in range(990):
        ann.call(column, "add_card", LONG_NAME)
    ann.call(board, "add_column", "Done")
    assert all("ok" in reply for reply in ann.replies(9992))


def full_server():
    ann = Client()
    board = ann.make("root", "create_board", "Huge")
    filler, added, refusal = None, 0, None
    for number in range(100):
        if number % 9 == 0:
            filler, its_board = open_board("Huge")  # The last one's handles go with its connection.
        column = filler.make(its_board, "add_column", f"{number}")
        replies = fill(filler, column, [LONG_NAME] * 10_000)
        added += sum("ok" in reply for reply in replies)
        refusal = replies[-1].get("error")
        if refusal:
            break
    assert added > 980_000 and refusal["message"] == "the limit is 1000000 objects on the server"
    filler.close()

    columns = [{"handle": one["handle"]} for one in ann.ask(board, "columns")["ok"]]
    for column in columns[:10]:
        cards = ann.ask(column, "cards")["ok"]
    assert "100000 handles" in ann.ask(columns[10], "cards")["error"]["message"]

    # Handles still work at the limit, and releasing a removed board makes room again.
    assert "ok" in ann.ask(board, "remove")
    assert ann.ask({"handle": cards[0]["handle"]}, "get_name")["ok"] == LONG_NAME
    ann.close()
    wait_for_room()


def main():
    for case in [longest_queued_chain, largest_list, largest_answer]:
        with running_server():
            case()
    with small_server(128):
        quotas_in_full()
    with running_server() as server:
        full_server()
        shutdown_with_waiting_clients(server)  # It's still freeing a million objects.


if __name__ == "__main__":
    main()
