#!/usr/bin/env python3
"""Callers of the built server send as much as README.md allows before they read anything."""
import json

from harness import (LONG_NAME, make_board, make_memory_full, make_memory_short, open_board,
                     queue_long_texts, small_server)

# What a caller is promised.
ALWAYS = 64 << 10
WITH_ROOM = 4 << 20


def open_column(buffer_size):
    client, board = open_board(buffer_size=buffer_size)
    client.socket.settimeout(20)
    return client, client.make(board, "find_column", LONG_NAME)


def send_names(client, column, limit, most=10**9):
    """Sends as many calls, each with its forget, as fit in so many bytes. Returns how many."""
    data, count = bytearray(), 0
    while count < most:
        id = client.last_id + 1
        messages = [{"id": id, "on": column, "method": "get_name", "args": []}, {"forget": [id]}]
        lines = "".join(json.dumps(each, separators=(",", ":")) + "\n" for each in messages)
        if len(data) + len(lines) > limit:
            break
        data += lines.encode()
        client.last_id, count = id, count + 1
    client.socket.sendall(data)
    return count


def read_names(client, count):
    assert [reply["ok"] for reply in client.replies(count)] == [LONG_NAME] * count


def with_and_without_others():
    ann, column = open_column(64 << 10)
    assert send_names(ann, column, WITH_ROOM, 22_000) == 22_000
    read_names(ann, 22_000)
    _others = make_memory_short()
    read_names(ann, send_names(ann, column, ALWAYS, 22_000))


def short():
    return make_memory_short()


def full():
    return make_memory_short(), make_memory_full()


def crowd_sends_ahead():
    """Each sends all that the server will take, and has yet to read."""
    crowd = [open_column(4 << 10) for _ in range(35)]
    for client, column in crowd:
        send_names(client, column, 256 << 10)
        client.socket.settimeout(0.1)
    sending = [client for client, _ in crowd]
    for _ in range(16):
        for client in sending[:]:
            try:
                client.socket.sendall((b'{"forget":[]}'.ljust(1023) + b"\n") * 256)
            except TimeoutError:
                sending.remove(client)
    return crowd


def everyone_sends_ahead(fill_memory):
    callers = [open_column(4 << 10) for _ in range(12)]
    _others = fill_memory()
    counts = [send_names(*caller, ALWAYS) for caller in callers]
    for (client, _), count in zip(callers, counts):
        read_names(client, count)


def with_room_to_spare():
    """Others use nearly half of the memory."""
    _others = [queue_long_texts(998) for _ in range(6)]
    ann, column = open_column(4 << 10)
    read_names(ann, send_names(ann, column, WITH_ROOM))


def main():
    for case, *args in [(with_room_to_spare,), (with_and_without_others,),
                        *[(everyone_sends_ahead, way) for way in [short, full, crowd_sends_ahead]]]:
        with small_server(128):
            make_board({LONG_NAME: []})
            case(*args)


if __name__ == "__main__":
    main()
