#!/usr/bin/env python3
"""Runs the built server out of memory."""
from harness import Client, fill, running_server, wait_for_room


def small_server():
    return running_server(STET_MEMORY=str(128 << 20))


def short_of_memory():
    ann = Client()
    ann.make("root", "create_board", "Heavy")
    refusal = None
    for number in range(500):
        filler = Client()
        column = filler.call(filler.call("root", "open_board", "Heavy"), "add_column", f"{number}")
        filler.replies(2)
        refusal = fill(filler, column, 2000, "x" * 256)[-1].get("error")
        if refusal:
            break
        filler.close()
    assert refusal["message"] == "the server is short of memory"
    filler.close()

    assert "ok" in ann.ask(ann.make("root", "open_board", "Heavy"), "remove")
    ann.close()
    wait_for_room()


def main():
    with small_server():
        short_of_memory()


main()
