#!/usr/bin/env python3
"""Many can connect at once. However one ends, it gets what it's owed, and its place is freed."""
import itertools
import socket
import time

from harness import (Client, make_board, open_board, running_server, small_server, take_every_place,
                     wait_for_places)


def many_clients():
    clients = [Client() for _ in range(100)]
    for client in clients:
        client.call("root", "create_board", "Contested")
        client.flush()
    assert sum("ok" in client.replies(1)[0] for client in clients) == 1


def half_closed_client():
    ann, bo = Client(), Client()
    ann.call(ann.call("root", "wait_for_board", "Late", 60000), "add_column", "To do")
    ann.call(ann.call("root", "wait_for_board", "Never", 300), "columns")
    ann.flush()
    ann.socket.shutdown(socket.SHUT_WR)
    assert [reply["error"]["origin"] for reply in ann.replies(2)] == [3, 3]
    bo.call("root", "create_board", "Late")
    bo.replies(1)
    assert [reply["ok"]["name"] for reply in ann.replies(2)] == ["Late", "To do"]
    assert ann.lines.read() == b""


def last_line_has_no_newline():
    make_board({"To do": ["Ship"], "Done": []})
    bo = Client()
    bo.socket.sendall(b'{"id":1,"on":"root","method":"create_board","args":["A"]}\n'
                      b'{"id":2,"on":"root","method":"create_board","args":["B"]}')
    bo.socket.shutdown(socket.SHUT_WR)
    assert bo.lines.read() == b'{"id":1,"ok":{"handle":1,"type":"board","name":"A"}}\n'
    assert [board["name"] for board in Client().ask("root", "boards")["ok"]] == ["Launch", "A"]


def refused_while_still_sending():
    """A client writes under 4 MB before it reads, and one of its lines is bad. Whether the goodbye
    has to wait depends on how full the socket is by then, so this tries many amounts."""
    name = "r" * 256
    make_board({}, name)
    for count in range(100, 2000, 50):
        ann, board = open_board(name, buffer_size=64 << 10)
        for _ in range(count):
            ann.call(board, "get_name")
        ann.unsent += ["oops"] + [" " * 8000] * 300
        ann.socket.settimeout(20)
        *answers, goodbye = ann.replies(count + 1)
        assert all(answer["ok"] == name for answer in answers)
        assert goodbye["closing"] == "bad_message"


def shutdown_with_waiting_clients(server):
    clients = [Client(), Client()]
    for client in clients:
        client.call("root", "wait_for_board", "Never", 60000)
        client.call("root", "wait_for_board", "Never", 100)
        client.flush()
    clients[0].socket.shutdown(socket.SHUT_WR)
    assert [client.replies(1)[0]["id"] for client in clients] == [2, 2]
    server.terminate()
    assert [client.replies(1)[0]["closing"] for client in clients] == ["shutting_down"] * 2
    for client in clients:
        client.close()
    assert server.wait(10) == 0


def departed_callers():
    """A caller's close looks like a half-close at first. Its system resets it a minute or two
    later, which slow/departed.py waits for."""
    clients = take_every_place()
    last_words = [b"", b'{"id":', b'{"forget":[1]}\n', b'{"id":9,"on":"root","method":"boards"}\n']
    cases = itertools.cycle(itertools.product(last_words, [False, True]))
    for client, (words, half_closes) in zip(clients, cases):
        client.socket.sendall(words)
        if half_closes:
            client.socket.shutdown(socket.SHUT_WR)
    time.sleep(0.2)
    for client in clients:
        client.reset()
    wait_for_places(len(clients), 15)


def main():
    with running_server() as server:
        many_clients()
        half_closed_client()
        refused_while_still_sending()
        shutdown_with_waiting_clients(server)
    with running_server():
        last_line_has_no_newline()
    with small_server(64):
        departed_callers()


if __name__ == "__main__":
    main()
