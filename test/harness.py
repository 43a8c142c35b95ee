"""What the scripts share. PROGRAM has the server's path, and PORT a free port."""
import contextlib
import itertools
import json
import os
import socket
import struct
import subprocess
import threading
import time

PORT = int(os.environ["PORT"])
HOUR = 3_600_000
LONG_NAME = "x" * 256
WORST_NAME = '"' * 256  # It's twice as long in JSON.
SHORT_OF_MEMORY = "the server is short of memory"
USUAL_COLUMNS = ["To do", "Doing", "Done"]


class Client:
    def __init__(self, buffer_size=None):
        self.socket = socket.socket()
        if buffer_size:
            self.socket.setsockopt(socket.SOL_SOCKET, socket.SO_RCVBUF, buffer_size)
            self.socket.setsockopt(socket.SOL_SOCKET, socket.SO_SNDBUF, buffer_size)
        self.socket.settimeout(60)
        self.socket.connect(("127.0.0.1", PORT))
        self.lines = self.socket.makefile("rb")
        self.last_id = 0
        self.unsent = []

    def call(self, on, method, *args):
        self.last_id += 1
        self.unsent.append({"id": self.last_id, "on": on, "method": method, "args": args})
        return {"result": self.last_id}

    def forget_since(self, first_id):
        ids = list(range(first_id, self.last_id + 1))
        self.unsent += [{"forget": ids[at:at + 1000]} for at in range(0, len(ids), 1000)]

    def ask(self, on, method, *args):
        self.call(on, method, *args)
        self.forget_since(self.last_id)
        return self.replies(1)[0]

    def make(self, on, method, name):
        return {"handle": self.ask(on, method, name)["ok"]["handle"]}

    def find_columns(self, board, names):
        return [self.make(board, "find_column", name) for name in names]

    def keep(self, on, method, *args):
        """Makes a call whose list isn't forgotten. Returns `each` of that, and its objects."""
        return each(self.call(on, method, *args)), self.replies(1)[0]["ok"]

    def release(self, objects):
        """Gives back one reference to each, and returns how many are left of each."""
        self.unsent += [{"release": one["handle"]} for one in objects]
        return [reply["left"] for reply in self.replies(len(objects))]

    def flush(self):
        if self.unsent:
            self.socket.sendall("".join(json.dumps(one) + "\n" for one in self.unsent).encode())
        self.unsent = []

    def close(self):
        self.lines.close()
        self.socket.close()

    def reset(self):
        self.socket.setsockopt(socket.SOL_SOCKET, socket.SO_LINGER, struct.pack("ii", 1, 0))
        self.close()

    def replies(self, count):
        self.flush()
        return [json.loads(self.lines.readline()) for _ in range(count)]


def each(result):
    return {"each": result["result"]}


def is_given(reply, size=None):
    """If it isn't, it has to have been refused for a lack of memory. `size` is a list's length."""
    if "ok" in reply:
        assert size is None or len(reply["ok"]) == size
    else:
        assert reply["error"]["code"] == "over_limit"
        assert reply["error"]["message"] == SHORT_OF_MEMORY
    return "ok" in reply


def fill(client, column, names):
    """Adds cards in batches, and sends them all before it reads any reply."""
    for start in range(0, len(names), 1000):
        first_id = client.last_id + 1
        for name in names[start:start + 1000]:
            client.call(column, "add_card", name)
        client.forget_since(first_id)
    return client.replies(len(names))


def make_board(columns, name="Launch"):
    """Makes a board that nobody holds. `columns` has the names of each column's cards."""
    maker = Client()
    maker.make("root", "create_board", name)
    maker.close()
    for column, cards in columns.items():
        maker, board = open_board(name)
        replies = fill(maker, maker.make(board, "add_column", column), cards)
        assert all("ok" in reply for reply in replies)
        maker.close()


def usual_columns(doing):
    return dict(zip(USUAL_COLUMNS, [["Ship", "Test"], doing, ["Plan"]]))


def open_board(name="Launch", buffer_size=None):
    client = Client(buffer_size)
    return client, client.make("root", "open_board", name)


@contextlib.contextmanager
def within(seconds):
    started = time.monotonic()
    yield
    assert (taken := time.monotonic() - started) < seconds, f"that took {taken:.1f} s"


@contextlib.contextmanager
def bystander():
    """Asks for the board's name throughout, and mustn't have to wait as long as a second."""
    (client, board), is_over, waits = open_board(), threading.Event(), []

    def keep_asking():
        while not is_over.wait(0.01):
            waits.append(float("inf"))
            started = time.monotonic()
            assert client.ask(board, "get_name")["ok"] == "Launch"
            waits[-1] = time.monotonic() - started

    thread = threading.Thread(target=keep_asking)
    thread.start()
    try:
        yield
    finally:
        is_over.set()
        thread.join()
    assert max(waits, default=0) < 1, f"a bystander waited for {max(waits):.1f} s"


def is_closing_line(client, line):
    """If it is, it has to be for a limit, and the connection has to end cleanly after it."""
    assert line, "the connection ended without a closing line"
    if not line.startswith(b'{"closing"'):
        return False
    assert json.loads(line)["closing"] == "over_limit"
    client.socket.shutdown(socket.SHUT_WR)
    assert client.lines.read() == b""
    client.close()
    return True


def replies_until_closed(client, count):
    """Returns fewer than `count` only if the server closed the connection, as over a limit."""
    client.flush()
    replies = []
    while len(replies) < count and not is_closing_line(client, line := client.lines.readline()):
        replies.append(json.loads(line))
    return replies


def fill_memory_with_cards(board, name=LONG_NAME):
    """Adds columns of 2,000 cards until the server refuses, and returns how many are full."""
    for number in range(500):
        filler = Client()
        column = filler.call(filler.call("root", "open_board", board), "add_column", f"{number}")
        filler.replies(2)
        refusal = fill(filler, column, [name] * 2000)[-1].get("error")
        filler.close()
        if refusal:
            assert refusal["message"] == SHORT_OF_MEMORY
            return number
    raise AssertionError("memory never ran short")


def queue_long_texts(count):
    """Returns a caller that has tried to queue so many calls of 8 KB, and how many were let in."""
    client = Client()
    never = client.call("root", "wait_for_board", "Never", HOUR)
    for _ in range(count):
        client.call(never, "rename", "y" * 8000)
        client.forget_since(client.last_id)
    client.unsent.append({"release": 1})
    refused = 0
    while "error" in (reply := client.replies(1)[0]):
        assert reply["error"]["code"] == "over_limit"
        refused += 1
    return client, max(count - refused, 0)


def make_memory_short():
    """Returns the callers that use the memory, and how many calls of 8 KB there was room for."""
    clients, total = [], 0
    while total == 998 * len(clients):
        client, count = queue_long_texts(998)
        clients.append(client)
        total += count
    return clients, total


def make_memory_full():
    """Once memory is short, callers keep failures until there's no room for any more."""
    clients = []
    while True:
        clients.append(client := Client())
        for _ in range(190):
            for _ in range(50):
                client.call("root", "is_done")
            client.flush()
            if any(is_closing_line(client, client.lines.readline()) for _ in range(50)):
                return clients


def wait_for_room():
    client, deadline = Client(), time.monotonic() + 30
    while "error" in client.ask("root", "create_board", "Roomy"):
        assert time.monotonic() < deadline


def waiting_client():
    """Returns a client that has begun an hour's wait, or None if the server is full."""
    client = Client()
    client.call("root", "wait_for_board", "Never", HOUR)
    return None if client.ask("root", "boards").get("closing") == "full" else client


def take_every_place():
    clients = list(itertools.islice(iter(waiting_client, None), 100))
    assert 0 < len(clients) < 100
    return clients


def wait_for_places(count, seconds):
    clients, deadline = [], time.monotonic() + seconds
    while len(clients) < count:
        assert time.monotonic() < deadline, "callers that have gone still have their places"
        if client := waiting_client():
            clients.append(client)
        else:
            time.sleep(0.2)


@contextlib.contextmanager
def running_server(**settings):
    command = [os.environ["PROGRAM"], "--listen", f"127.0.0.1:{PORT}"]
    server = subprocess.Popen(command, stdout=subprocess.PIPE, env={**os.environ, **settings})
    try:
        assert server.stdout.readline().startswith(b"listening on")
        yield server
    finally:
        server.kill()
        server.wait()


def small_server(megabytes):
    return running_server(STET_MEMORY=str(megabytes << 20))
