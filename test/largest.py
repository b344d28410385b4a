#!/usr/bin/env python3
"""Runs the built program on the largest inputs that it takes, and across a kill."""
import os, subprocess
from broker import call, env, running, slowest


def process(pid):
    return {"pid": pid, "started": pid * 7}


def start_chain(pids, folder):
    events = [
        {"type": "start", "process": process(pid), "parent": process(pid - 1), "folder": folder}
        for pid in pids
    ]
    call("helper", "POST /processes/events", {"events": events}, 204)


def approve(pid, profile, status=201, reason="r" * 1000):
    body = {"process": process(pid), "profile": profile, "inheritable": True, "reason": reason}
    call("developer", "POST /approvals", body, status)


def borrow(pid, folder, status=200):
    body = {"process": process(pid), "folder": folder, "credential": "aws"}
    return call("tool", "POST /loans", body, status)


secret = "\x01" * 32_768  # Each of these bytes takes six in JSON.
deepest = "/work" + "/É" * 1363  # 4,095 bytes, once it has its last slash
depth = 100_000

short_key = subprocess.run([os.environ["PROGRAM"]], env=dict(env, SECRETS_KEY="short"), timeout=60)
assert short_key.returncode == 2

with running():
    for profile in ("dev", "prod"):
        body = {"client": "acme", "production": profile == "prod"}
        call("developer", f"PUT /profiles/{profile}", body)
        call("developer", f"PUT /profiles/{profile}/credentials/aws", {"secret": secret}, 204)
    call("developer", "POST /folders", {"folder": "/work", "profile": "dev"})

    # One chain of processes, whose last thousand are in the deepest folder.
    for first in range(1, depth, 1000):
        start_chain(range(first, first + 1000), deepest if first > depth - 1000 else "/work")

    approve(1, "dev")
    for pid in range(depth - 998, depth + 1):
        call("helper", "POST /processes/events", {"events": []}, 204)
        approve(pid, "prod")
    approve(2, "prod", 409)
    fullest = call("developer", "GET /status")["approvals"]
    assert len(fullest) == 1000
    call("developer", "DELETE /approvals", status=204)
    assert call("developer", "GET /status")["approvals"] == []
    assert call("developer", "POST /approvals/undo")["restored"] == fullest
    assert call("developer", "GET /status")["approvals"] == fullest
    assert len(call("developer", "GET /processes?limit=1000")["items"]) == 1000
    assert borrow(depth, deepest)["secret"] == secret
    assert borrow(depth, "/work", 409)["error"] == "folder_mismatch"

    call("helper", "POST /screen/lock", status=204)
    assert [each["profile"] for each in call("developer", "GET /status")["approvals"]] == ["dev"]

# It has been killed, and starts again on the same data.
with running():
    assert borrow(depth, deepest, 409)["error"] == "screen_locked"
    call("helper", "POST /screen/unlock", status=204)
    assert borrow(depth, deepest, 403)["error"] == "approval_needed"

    # Nothing in the chain is marked, so its last process walks all of it to find that it's its own
    # terminal. 99 others fill the list.
    others = range(1_000_000, 1_000_099)
    marked = {"type": "start", "folder": deepest, "terminal": True}
    events = [dict(marked, process=process(pid)) for pid in others]
    call("helper", "POST /processes/events", {"events": events}, 204)
    ids = [borrow(pid, deepest, 403)["request"] for pid in [depth, *others]]
    assert "request" not in borrow(depth - 1, deepest, 403)
    listed = call("developer", "GET /requests")["items"]
    assert [each["id"] for each in listed] == ids
    assert [each["terminal"]["process"]["pid"] for each in listed] == [depth, *others]
    call("developer", f"POST /requests/{ids[0]}/deny", status=204)
    assert borrow(depth, deepest, 403)["error"] == "denied"
    assert call("developer", "GET /status")["waiting"] == 99
    call("developer", f"POST /requests/{ids[0]}/approve", {"reason": "\x01" * 1000}, 201)
    assert borrow(depth, deepest)["approval"]["origin"]["request"] == ids[0]

    call("developer", "DELETE /approvals", status=204)
    approve(1, "dev")
    assert borrow(depth, deepest)["secret"] == secret

    # A helper that has been missing exits leaves far more processes than ever run at once.
    for first in range(depth + 1, 600_000, 1000):
        start_chain(range(first, first + 1000), "/work")

    call("helper", "DELETE /processes", status=204)
    assert borrow(depth, deepest, 409)["error"] == "unknown_process"
    assert call("developer", "GET /processes")["items"] == []
    assert call("developer", "GET /requests")["items"] == []
    assert call("developer", "GET /status")["approvals"] == []

    # Each of these programs takes a whole report.
    start_chain([1], "/work")
    for profile in ("dev", "prod"):
        approve(1, profile)
    for pid in range(100, 140):
        event = {"type": "start", "process": process(pid), "folder": "/work"}
        event["program"] = "p" * 8_000_000
        call("helper", "POST /processes/events", {"events": [event]}, 204)
        borrow(pid, "/work", 403)
    listed = call("developer", "GET /requests")["items"]
    programs = [each[part]["program"] for each in listed for part in ("terminal", "last")]
    assert programs == ["p" * 1000] * 80
    for pid in range(100, 140):
        approve(pid, "dev")
    assert len(call("developer", "GET /status")["approvals"]) == 42
    call("developer", "DELETE /approvals", status=204)
    assert len(call("developer", "POST /approvals/undo")["restored"]) == 42

    # The longest replies of all: every list is full, and each text is too long or at its limit, in
    # bytes that take six in JSON.
    call("helper", "DELETE /processes", status=204)
    widest = "/work/" + "\x01" * 4089
    wide = {"type": "start", "folder": widest, "program": "\x01" * 100_000}
    for first in range(1, 1101, 10):
        events = [dict(wide, process=process(pid)) for pid in range(first, first + 10)]
        call("helper", "POST /processes/events", {"events": events}, 204)
    for pid in range(1, 1001):
        approve(pid, "dev", reason="\x01" * 1000)
    for pid in range(1001, 1101):
        borrow(pid, widest, 403)
    assert len(call("developer", "GET /requests")["items"]) == 100
    fullest = call("developer", "GET /status")["approvals"]
    assert len(fullest) == 1000
    call("developer", "DELETE /approvals", status=204)
    assert call("developer", "POST /approvals/undo")["restored"] == fullest

for route, seconds in slowest.items():
    print(f"{seconds * 1000:6.0f} ms  {route}")
