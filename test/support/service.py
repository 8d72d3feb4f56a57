"""Starts the built server, and calls it."""
import contextlib, datetime, decimal, http.client, json, os, subprocess, threading, time

ADMIN = "the-admin-token-of-the-scripts"
connections = threading.local()


@contextlib.contextmanager
def running():
    """Kills the server afterward, so that the next start has to recover its data."""
    with open("server.log", "a") as log:
        server = subprocess.Popen([os.environ["PROGRAM"]], stdout=subprocess.PIPE, stderr=log,
                                  env=dict(os.environ, ADMIN_TOKEN=ADMIN))
    try:
        assert server.stdout.readline(), "the server didn't start"
        connections.__dict__.clear()
        yield server
    finally:
        server.kill()
        server.wait()


def call(token, method, path, body=None, status=200, more_headers={}):
    if not hasattr(connections, "own"):
        connections.own = http.client.HTTPConnection("127.0.0.1", int(os.environ["PORT"]), timeout=120)
    headers = {"authorization": f"Bearer {token}", "content-type": "application/json", **more_headers}
    connections.own.request(method, path, body and json.dumps(body).encode(), headers)
    reply = connections.own.getresponse()
    text = reply.read()
    assert reply.status == status, (method, path, reply.status, text[:300])
    return text and json.loads(text, parse_float=decimal.Decimal)


def enroll(id, role):
    return call(ADMIN, "POST", "/accounts", {"id": id, "name": id, "role": role}, 201)["token"]


def seat(desk, student, path):
    """Signs in with the student's token at this terminal, and returns their paper."""
    return call(desk, "PUT", path, more_headers={"student-token": student})


def stamp(ms):
    epoch = datetime.datetime(1970, 1, 1, tzinfo=datetime.timezone.utc)
    return (epoch + datetime.timedelta(milliseconds=ms)).isoformat()


@contextlib.contextmanager
def timed(name):
    began = time.monotonic()
    yield
    print(f"{name}: {time.monotonic() - began:.2f} s", flush=True)
