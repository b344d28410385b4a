#!/usr/bin/env python3
"""Revokes the largest approvals once the store has no room to keep them for an undo."""
import http.client, itertools, json, os, secrets, subprocess

tokens = {name: secrets.token_hex(16) for name in ("developer", "helper")}
env = dict(
    os.environ,
    TOKENS=",".join(f"{name}:{token}" for name, token in tokens.items()),
    SECRETS_KEY=secrets.token_hex(32),
    STET_MEMORY="200M",
)


def call(caller, route, body=None):
    headers = {"authorization": f"Bearer {tokens[caller]}", "content-type": "application/json"}
    connection = http.client.HTTPConnection("127.0.0.1", int(os.environ["PORT"]), timeout=60)
    connection.request(*route.split(" "), None if body is None else json.dumps(body), headers)
    reply = connection.getresponse()
    text = reply.read()
    connection.close()
    return reply.status, json.loads(text) if text else None


def start(pid, **fields):
    event = {"type": "start", "process": {"pid": pid, "started": 1}, **fields}
    return call("helper", "POST /processes/events", {"events": [event]})[0]


server = subprocess.Popen(
    [os.environ["PROGRAM"]], env=env, stdout=subprocess.PIPE, stderr=open("log", "a")
)
try:
    assert server.stdout.readline().startswith(b"ready"), open("log").read()
    call("developer", "PUT /profiles/dev", {"client": "acme", "production": False})
    for pid in range(1000):
        assert start(pid, folder="/" + "f" * 4094) == 204
        new = {"process": {"pid": pid, "started": 1}, "profile": "dev", "inheritable": True}
        assert call("developer", "POST /approvals", dict(new, reason="r" * 1000))[0] == 201

    # Large reports fill most of the memory, and small ones the rest.
    pids = itertools.count(1000)
    for size in (200_000, 2000):
        while (status := start(next(pids), program="p" * size)) == 204:
            pass
    assert status == 507

    assert call("developer", "DELETE /approvals/0/dev")[0] == 204
    assert call("developer", "DELETE /approvals")[0] == 204
    assert call("developer", "GET /status")[1]["approvals"] == []

    # The memory in use wavers, so now and then the store does find room for them. Either way, it's
    # never the earlier revoke that's undone.
    exits = [{"type": "exit", "process": {"pid": pid, "started": 1}} for pid in range(1000, 1300)]
    assert call("helper", "POST /processes/events", {"events": exits})[0] == 204
    status, undone = call("developer", "POST /approvals/undo")
    if status == 200:
        assert [each["origin"]["process"]["pid"] for each in undone["restored"]] == [*range(1, 1000)]
    else:
        assert undone["error"] == "nothing_to_undo", undone
    print("kept for an undo:", status == 200)
finally:
    server.kill()
    server.wait()
