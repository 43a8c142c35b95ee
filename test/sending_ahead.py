#!/usr/bin/env python3
"""Callers of the built server send as much as README.md allows before they read anything."""
import json

from harness import LONG_NAME, make_board, make_memory_short, open_board, small_server


def open_column(buffer_size):
    client, board = open_board(buffer_size)
    client.socket.settimeout(20)
    return client, client.make(board, "find_column", LONG_NAME)


def send_names(client, column, limit, most=10**9):
    """Sends as many calls, each with its forget, as fit in so many bytes. Returns how many."""
    data, count = bytearray(), 0
    while count < most:
        id = client.last_id + 1
        messages = [{"id": id, "on": column, "method": "get_name", "args": []}, {"forget": [id]}]
        lines = "".join(json.dumps(each, separators=(",", ":")) + "\n" for each in messages)
        if len(data) + len(lines) > limit:
            break
        data += lines.encode()
        client.last_id, count = id, count + 1
    client.socket.sendall(data)
    return count


def read_names(client, count):
    assert [reply["ok"] for reply in client.replies(count)] == [LONG_NAME] * count


def with_and_without_others():
    ann, column = open_column(64 << 10)
    assert send_names(ann, column, 4 << 20, 22_000) == 22_000
    read_names(ann, 22_000)
    _others = make_memory_short()
    read_names(ann, send_names(ann, column, 4 << 20, 22_000))


def main():
    with small_server(128):
        make_board({LONG_NAME: 0})
        with_and_without_others()


main()
