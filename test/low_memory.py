#!/usr/bin/env python3
"""Revokes the largest approvals once the store has no room to keep them for an undo."""
import contextlib, http.client, itertools, json, os, secrets, socket, subprocess, tempfile, time

tokens = {name: secrets.token_hex(16) for name in ("developer", "helper", "tool")}
env = dict(
    os.environ,
    TOKENS=",".join(f"{name}:{token}" for name, token in tokens.items()),
    SECRETS_KEY=secrets.token_hex(32),
    STET_MEMORY="200M",
)
longest = "/" + "f" * 4094


def call(caller, route, body=None, key=None):
    headers = {"authorization": f"Bearer {tokens[caller]}", "content-type": "application/json"}
    if key:
        headers["idempotency-key"] = key
    connection = http.client.HTTPConnection("127.0.0.1", int(os.environ["PORT"]), timeout=60)
    connection.request(*route.split(" "), None if body is None else json.dumps(body), headers)
    reply = connection.getresponse()
    text = reply.read()
    connection.close()
    return reply.status, json.loads(text) if text else None


def process(pid):
    return {"pid": pid, "started": 1}


def report(kind, pids, **fields):
    events = [{"type": kind, "process": process(pid), **fields} for pid in pids]
    return call("helper", "POST /processes/events", {"events": events})[0]


def approve(pid):
    new = {"process": process(pid), "profile": "dev", "inheritable": True, "reason": "r" * 1000}
    assert call("developer", "POST /approvals", new)[0] == 201


def borrow(pid):
    asked = {"process": process(pid), "folder": longest, "credential": "aws"}
    status, reply = call("tool", "POST /loans", asked)
    return reply["secret" if status == 200 else "error"]


def revoke_all(key=None):
    assert call("developer", "DELETE /approvals", key=key)[0] == 204


fillers = itertools.count(1000)


def fill_memory():
    """Large reports fill most of it, and small ones the rest."""
    for count in (40, 1):
        while (status := report("start", itertools.islice(fillers, count), folder=longest)) == 204:
            pass
    assert status == 507


def free_memory():
    for first in range(1000, next(fillers), 1000):
        assert report("exit", range(first, first + 1000)) == 204


@contextlib.contextmanager
def with_approvals():
    """Runs a new service, in which processes 0 to 999 each have the largest approval."""
    own_env = dict(env, DATA=os.path.join(tempfile.mkdtemp(dir="."), "data"))
    server = subprocess.Popen(
        [os.environ["PROGRAM"]], env=own_env, stdout=subprocess.PIPE, stderr=open("log", "a")
    )
    try:
        assert server.stdout.readline().startswith(b"ready"), open("log").read()
        call("developer", "PUT /profiles/dev", {"client": "acme", "production": False})
        call("developer", "PUT /profiles/dev/credentials/aws", {"secret": "lent"})
        call("developer", "POST /folders", {"folder": "/", "profile": "dev"})
        for pid in range(1000):
            assert report("start", [pid], folder=longest) == 204
            approve(pid)
        yield
    finally:
        server.kill()
        server.wait()


with with_approvals():
    fill_memory()
    assert call("developer", "DELETE /approvals/0/dev")[0] == 204
    revoke_all()
    assert call("developer", "GET /status")[1]["approvals"] == []

    # The memory in use wavers, so now and then the store does find room for them. Either way, it's
    # never the earlier revoke that's undone.
    free_memory()
    status, undone = call("developer", "POST /approvals/undo")
    if status == 200:
        assert [each["origin"]["process"]["pid"] for each in undone["restored"]] == [*range(1, 1000)]
    else:
        assert undone["error"] == "nothing_to_undo", undone
    print("kept for an undo:", status == 200)

# A repeat under its key leaves a newer approval alone.
with with_approvals():
    fill_memory()
    revoke_all("b")
    assert call("developer", "GET /status")[1]["approvals"] == []
    free_memory()
    approve(40)
    revoke_all("b")
    assert borrow(40) == "lent"
    revoke_all("c")
    assert borrow(40) == "approval_needed"

# Whichever call succeeds on full memory has used its key up, so its repeat can't run again.
with with_approvals():
    assert report("start", [900_000], folder=longest) == 204
    assert borrow(900_000) == "approval_needed"
    request = call("developer", "GET /requests")[1]["items"][0]["id"]
    given = {"process": process(0), "profile": "dev", "inheritable": True}
    for caller, route, body in [
        ("developer", "PUT /profiles/dev", {"client": "acme", "production": False}),
        ("developer", "PUT /profiles/dev/credentials/aws", {"secret": "new"}),
        ("developer", "POST /folders", {"folder": "/", "profile": "dev"}),
        ("developer", f"POST /requests/{request}/deny", None),
        ("developer", "DELETE /approvals/0/dev", None),
        ("developer", "POST /approvals/undo", None),
        ("developer", "DELETE /approvals", None),
        ("developer", f"POST /requests/{request}/approve", {}),
        ("developer", "POST /approvals", given),
        ("developer", "DELETE /profiles/dev/credentials/aws", None),
        ("developer", "DELETE /folders?folder=/", None),
        ("developer", "DELETE /profiles/dev", None),
        ("helper", "POST /processes/events", {"events": [{"type": "exit", "process": process(0)}]}),
        ("helper", "POST /screen/unlock", None),
    ]:
        fill_memory()
        key = secrets.token_hex(8)
        status, reply = call(caller, route, body, key)
        if status == 507 and not route.startswith("DELETE /approvals"):
            continue
        assert status < 300, (route, reply)
        other = "DELETE /profiles/other" if caller == "developer" else "POST /processes/events"
        _, reused = call(caller, other, None if caller == "developer" else {"events": []}, key)
        assert reused["error"] == "key_reused", (route, reused)

# With no room even for its key, it still revokes. The store refuses a new key once the caller has
# 1,000 and the memory is past full, which these unfinished requests see to.
with with_approvals(), contextlib.ExitStack() as held:
    for number in range(1000):
        revoke_all(f"earlier {number}")
    approve(40)
    fill_memory()
    for _ in range(400):
        connection = socket.create_connection(("127.0.0.1", int(os.environ["PORT"])), 60)
        held.enter_context(connection).sendall(b"GET /status HTTP/1.1\r\nx: " + b"x" * 30_000)
    time.sleep(0.5)  # for the service to read them
    revoke_all("no room")
    assert call("developer", "GET /status")[1]["approvals"] == []
