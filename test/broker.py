"""What the scripts share: starting the built program, and calling it."""
import collections, contextlib, http.client, json, os, secrets, subprocess, time

address = ("127.0.0.1", int(os.environ["PORT"]))
tokens = {name: secrets.token_hex(16) for name in ("developer", "helper", "tool")}
env = dict(
    os.environ,
    TOKENS=",".join(f"{name}:{token}" for name, token in tokens.items()),
    SECRETS_KEY=secrets.token_hex(32),
)
slowest = collections.defaultdict(float)  # the seconds that each route's slowest call took


@contextlib.contextmanager
def running(**settings):
    """Runs the service with these settings added to its environment, and then kills it."""
    server = subprocess.Popen(
        [os.environ["PROGRAM"]], env=env | settings, stdout=subprocess.PIPE, stderr=open("log", "a")
    )
    try:
        assert server.stdout.readline().startswith(b"ready"), open("log").read()
        yield
    finally:
        server.kill()
        server.wait()


def try_call(caller, route, body=None, key=None):
    """Returns the reply's status and its JSON. `key` is an idempotency key."""
    headers = {"authorization": f"Bearer {tokens[caller]}", "content-type": "application/json"}
    if key:
        headers["idempotency-key"] = key
    sent = None if body is None else json.dumps(body, ensure_ascii=False).encode()
    connection = http.client.HTTPConnection(*address, timeout=60)
    began = time.monotonic()
    connection.request(*route.split(" "), sent, headers)
    reply = connection.getresponse()
    text = reply.read()
    connection.close()
    slowest[route] = max(slowest[route], time.monotonic() - began)
    return reply.status, json.loads(text) if text else None


def call(caller, route, body=None, status=200, key=None):
    """Returns the JSON of a reply that has to have this status."""
    got, reply = try_call(caller, route, body, key)
    assert got == status, (route, got, str(reply)[:300])
    return reply
