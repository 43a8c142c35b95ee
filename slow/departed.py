#!/usr/bin/env python3
"""Callers that close while they wait give their places back, once keepalive shows they've gone.

It takes a few minutes: PROGRAM=tmp/main PORT=9000 slow/departed.py
"""
import pathlib
import sys

sys.path.insert(0, str(pathlib.Path(__file__).parent.parent / "test"))
from harness import small_server, take_every_place, wait_for_places

with small_server(64):
    clients = take_every_place()
    for client in clients:
        client.close()
    wait_for_places(len(clients), 300)
