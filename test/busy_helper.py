#!/usr/bin/env python3
"""Plays a helper during a large build, which sends a great many reports, each with its own key."""
import json, socket
from broker import address, running, tokens

token = tokens["helper"]
reports = 110_000  # more than the store lets a caller have keys for, by default
at_once = 100  # A real helper waits for each reply, but the test would then wait for each sync.


def send(connection, path, key, body=""):
    head = (
        f"POST {path} HTTP/1.1\r\nhost: localhost\r\nauthorization: Bearer {token}\r\n"
        f"idempotency-key: {key}\r\ncontent-type: application/json\r\ncontent-length: {len(body)}"
    )
    connection.write(f"{head}\r\n\r\n{body}".encode())
    connection.flush()


def expect_saved(connection, what):
    status = connection.readline()
    assert status.startswith(b"HTTP/1.1 204"), (what, status)
    while connection.readline().strip():
        pass


with running():
    connections = [socket.create_connection(address, 60).makefile("rwb") for _ in range(at_once)]
    for first in range(0, reports, at_once):
        for pid, connection in enumerate(connections):
            event = {"type": "start", "process": {"pid": pid, "started": first}, "folder": "/work"}
            send(connection, "/processes/events", first + pid, json.dumps({"events": [event]}))
        for pid, connection in enumerate(connections):
            expect_saved(connection, f"report {first + pid}")

    for action in ("lock", "unlock"):
        send(connections[0], f"/screen/{action}", action)
        expect_saved(connections[0], action)
