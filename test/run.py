#!/usr/bin/env python3
"""Tries the built server, for what a simulation can't show: real sockets, speed and size."""
import itertools
import socket
import time

from harness import (LONG_NAME, Client, fill, make_board, open_board, running_server, small_server,
                     take_every_place, wait_for_places, wait_for_room)


def many_clients():
    clients = [Client() for _ in range(100)]
    for client in clients:
        client.call("root", "create_board", "Contested")
        client.flush()
    assert sum("ok" in client.replies(1)[0] for client in clients) == 1


def half_closed_client():
    ann, bo = Client(), Client()
    ann.call(ann.call("root", "wait_for_board", "Late", 60000), "add_column", "To do")
    ann.call(ann.call("root", "wait_for_board", "Never", 300), "columns")
    ann.flush()
    ann.socket.shutdown(socket.SHUT_WR)
    assert [reply["error"]["origin"] for reply in ann.replies(2)] == [3, 3]
    bo.call("root", "create_board", "Late")
    bo.replies(1)
    assert [reply["ok"]["name"] for reply in ann.replies(2)] == ["Late", "To do"]
    assert ann.lines.read() == b""


def largest_list():
    ann, bo = Client(), Client()
    board = ann.make("root", "create_board", "Wide")
    column = ann.make(board, "add_column", "Full")
    name = '"' * 128 + "x" * 128
    assert all("ok" in reply for reply in fill(ann, column, [name] * 3000))
    assert all("ok" in reply for reply in fill(ann, column, [name] * 7000))
    assert ann.ask(column, "add_card", name)["error"]["code"] == "over_limit"
    assert [card["name"] for card in ann.ask(column, "cards")["ok"]] == [name] * 10_000

    # A client that asks for gigabytes and reads none of them holds up nobody else.
    for _ in range(1000):
        ann.call(column, "cards")
    ann.flush()
    assert "ok" in bo.ask(bo.make("root", "open_board", "Wide"), "remove")


def refused_while_still_sending():
    """A client writes under 4 MB before it reads, and one of its lines is bad. Whether the goodbye
    has to wait depends on how full the socket is by then, so this tries many amounts."""
    name = "r" * 256
    make_board({}, name)
    for count in range(100, 2000, 50):
        ann, board = open_board(name, buffer_size=64 << 10)
        for _ in range(count):
            ann.call(board, "get_name")
        ann.unsent += ["oops"] + [" " * 8000] * 300
        ann.socket.settimeout(20)
        *answers, goodbye = ann.replies(count + 1)
        assert all(answer["ok"] == name for answer in answers)
        assert goodbye["closing"] == "bad_message"


def full_server():
    ann = Client()
    board = ann.make("root", "create_board", "Huge")
    filler, added, refusal = None, 0, None
    for number in range(100):
        if number % 9 == 0:
            filler, its_board = open_board("Huge")  # The last one's handles go with its connection.
        column = filler.make(its_board, "add_column", f"{number}")
        replies = fill(filler, column, [LONG_NAME] * 10_000)
        added += sum("ok" in reply for reply in replies)
        refusal = replies[-1].get("error")
        if refusal:
            break
    assert added > 980_000 and refusal["message"] == "the limit is 1000000 objects on the server"
    filler.close()

    columns = [{"handle": one["handle"]} for one in ann.ask(board, "columns")["ok"]]
    for column in columns[:10]:
        cards = ann.ask(column, "cards")["ok"]
    assert "100000 handles" in ann.ask(columns[10], "cards")["error"]["message"]

    # Handles still work at the limit, and releasing a removed board makes room again.
    assert "ok" in ann.ask(board, "remove")
    assert ann.ask({"handle": cards[0]["handle"]}, "get_name")["ok"] == LONG_NAME
    ann.close()
    wait_for_room()


def shutdown_with_waiting_clients(server):
    clients = [Client(), Client()]
    for client in clients:
        client.call("root", "wait_for_board", "Never", 60000)
        client.call("root", "wait_for_board", "Never", 100)
        client.flush()
    clients[0].socket.shutdown(socket.SHUT_WR)
    assert [client.replies(1)[0]["id"] for client in clients] == [2, 2]
    server.terminate()
    assert [client.replies(1)[0]["closing"] for client in clients] == ["shutting_down"] * 2
    for client in clients:
        client.close()
    assert server.wait(10) == 0


def departed_callers():
    """A caller's close looks like a half-close at first. Its system resets it a minute or two
    later, which slow/departed.py waits for."""
    clients = take_every_place()
    last_words = [b"", b'{"id":', b'{"forget":[1]}\n', b'{"id":9,"on":"root","method":"boards"}\n']
    cases = itertools.cycle(itertools.product(last_words, [False, True]))
    for client, (words, half_closes) in zip(clients, cases):
        client.socket.sendall(words)
        if half_closes:
            client.socket.shutdown(socket.SHUT_WR)
    time.sleep(0.2)
    for client in clients:
        client.reset()
    wait_for_places(len(clients), 15)


def main():
    with running_server() as server:
        many_clients()
        half_closed_client()
        largest_list()
        refused_while_still_sending()
        full_server()
        shutdown_with_waiting_clients(server)
    with small_server(64):
        departed_callers()


main()
