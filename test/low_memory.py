#!/usr/bin/env python3
"""Revokes the largest approvals once the store has no room to keep them for an undo."""
import contextlib, itertools, os, secrets, socket, tempfile, time
from broker import address, call, running, try_call

longest = "/" + "f" * 4094


def process(pid):
    return {"pid": pid, "started": 1}


def report(kind, pids, **fields):
    events = [{"type": kind, "process": process(pid), **fields} for pid in pids]
    return try_call("helper", "POST /processes/events", {"events": events})[0]


def approve(pid):
    new = {"process": process(pid), "profile": "dev", "inheritable": True, "reason": "r" * 1000}
    call("developer", "POST /approvals", new, status=201)


def borrow(pid):
    asked = {"process": process(pid), "folder": longest, "credential": "aws"}
    status, reply = try_call("tool", "POST /loans", asked)
    return reply["secret" if status == 200 else "error"]


def revoke_all(key=None):
    call("developer", "DELETE /approvals", key=key, status=204)


fillers = itertools.count(1000)


def fill_memory():
    """Large reports fill most of it, and small ones the rest."""
    for count in (40, 1):
        while (status := report("start", itertools.islice(fillers, count), folder=longest)) == 204:
            pass
    assert status == 507


def free_memory():
    for first in range(1000, next(fillers), 1000):
        assert report("exit", range(first, first + 1000)) == 204


@contextlib.contextmanager
def largest_approvals():
    """Runs a new service, in which processes 0 to 999 each have the largest approval."""
    with running(STET_MEMORY="200M", DATA=os.path.join(tempfile.mkdtemp(dir="."), "data")):
        call("developer", "PUT /profiles/dev", {"client": "acme", "production": False})
        call("developer", "PUT /profiles/dev/credentials/aws", {"secret": "lent"}, 204)
        call("developer", "POST /folders", {"folder": "/", "profile": "dev"})
        for pid in range(1000):
            assert report("start", [pid], folder=longest) == 204
            approve(pid)
        yield


with largest_approvals():
    fill_memory()
    call("developer", "DELETE /approvals/0/dev", status=204)
    revoke_all()
    assert call("developer", "GET /status")["approvals"] == []

    # The memory in use wavers, so now and then the store does find room for them. Either way, it's
    # never the earlier revoke that's undone.
    free_memory()
    status, undone = try_call("developer", "POST /approvals/undo")
    if status == 200:
        assert [each["origin"]["process"]["pid"] for each in undone["restored"]] == [*range(1, 1000)]
    else:
        assert undone["error"] == "nothing_to_undo", undone
    print("kept for an undo:", status == 200)

# A repeat under its key leaves a newer approval alone. This guards the second write that
# `revokes.revoke_all` makes after a 507.
with largest_approvals():
    fill_memory()
    revoke_all("b")
    assert call("developer", "GET /status")["approvals"] == []
    free_memory()
    approve(40)
    revoke_all("b")
    assert borrow(40) == "lent"
    revoke_all("c")
    assert borrow(40) == "approval_needed"

# Whichever call succeeds on full memory has used its key up, so its repeat can't run again.
with largest_approvals():
    assert report("start", [900_000], folder=longest) == 204
    assert borrow(900_000) == "approval_needed"
    request = call("developer", "GET /requests")["items"][0]["id"]
    given = {"process": process(0), "profile": "dev", "inheritable": True}
    for caller, route, body in [
        ("developer", "PUT /profiles/dev", {"client": "acme", "production": False}),
        ("developer", "PUT /profiles/dev/credentials/aws", {"secret": "new"}),
        ("developer", "POST /folders", {"folder": "/", "profile": "dev"}),
        ("developer", f"POST /requests/{request}/deny", None),
        ("developer", "DELETE /approvals/0/dev", None),
        ("developer", "POST /approvals/undo", None),
        ("developer", "DELETE /approvals", None),
        ("developer", f"POST /requests/{request}/approve", {}),
        ("developer", "POST /approvals", given),
        ("developer", "DELETE /profiles/dev/credentials/aws", None),
        ("developer", "DELETE /folders?folder=/", None),
        ("developer", "DELETE /profiles/dev", None),
        ("helper", "POST /processes/events", {"events": [{"type": "exit", "process": process(0)}]}),
        ("helper", "POST /screen/unlock", None),
    ]:
        fill_memory()
        key = secrets.token_hex(8)
        status, reply = try_call(caller, route, body, key)
        if status == 507 and not route.startswith("DELETE /approvals"):
            continue
        assert status < 300, (route, reply)
        other = "DELETE /profiles/other" if caller == "developer" else "POST /processes/events"
        _, reused = try_call(caller, other, None if caller == "developer" else {"events": []}, key)
        assert reused["error"] == "key_reused", (route, reused)

# With no room even for its key, it still revokes. The store refuses a new key once the caller has
# 1,000 and the memory is past full, which these unfinished requests see to.
with largest_approvals(), contextlib.ExitStack() as held:
    for number in range(1000):
        revoke_all(f"earlier {number}")
    approve(40)
    fill_memory()
    for _ in range(400):
        connection = socket.create_connection(address, 60)
        held.enter_context(connection).sendall(b"GET /status HTTP/1.1\r\nx: " + b"x" * 30_000)
    time.sleep(0.5)  # for the service to read them
    revoke_all("no room")
    assert call("developer", "GET /status")["approvals"] == []
