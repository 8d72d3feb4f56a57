"""Starts the built server, and calls it."""
import contextlib, datetime, decimal, http.client, json, os, subprocess, threading, time

ADMIN = "the-admin-token-of-the-scripts"
HOUR = 3600_000  # Times are in milliseconds, and moments count from 1970.
START = int(time.time()) * 1000  # when this script began
connections = threading.local()


@contextlib.contextmanager
def running():
    """Kills the server afterward, so that the next start has to recover its data."""
    with open("server.log", "a") as log:
        server = subprocess.Popen([os.environ["PROGRAM"]], stdout=subprocess.PIPE, stderr=log,
                                  env=dict(os.environ, ADMIN_TOKEN=ADMIN))
    try:
        assert server.stdout.readline(), "the server didn't start"
        connections.__dict__.clear()
        yield server
    finally:
        server.kill()
        server.wait()


def call(token, method, path, body=None, status=200, more_headers={}):
    if not hasattr(connections, "own"):
        connections.own = http.client.HTTPConnection("127.0.0.1", int(os.environ["PORT"]), timeout=120)
    headers = {"authorization": f"Bearer {token}", "content-type": "application/json", **more_headers}
    connections.own.request(method, path, body and json.dumps(body).encode(), headers)
    reply = connections.own.getresponse()
    text = reply.read()
    assert reply.status == status, (method, path, reply.status, text[:300])
    return text and json.loads(text, parse_float=decimal.Decimal)


def enroll(id, role):
    return call(ADMIN, "POST", "/accounts", {"id": id, "name": id, "role": role}, 201)["token"]


def question(text, **fields):
    """Unless the fields say otherwise, it's a single question whose key is the option "Right"."""
    return {"topic": "Optics", "text": text, "options": ["Right", "Wrong"], "key": {"accept": [1]}, **fields}


def set_exam(teacher, id, questions, starts_at=START, deadline=START + HOUR, **fields):
    exam = {"id": id, "title": id, "starts_at": stamp(starts_at), "deadline": stamp(deadline),
            "questions": questions, **fields}
    call(teacher, "POST", "/exams", exam, 201)


def correct(teacher, exam, number, key, reason="Misprint", status=201):
    call(teacher, "POST", f"/exams/{exam}/corrections", {"question": number, "key": key, "reason": reason}, status)


def seat(desk, student, path):
    """Signs in with the student's token at this terminal, and returns their paper."""
    return call(desk, "PUT", path, more_headers={"student-token": student})


def upload(desk, path, events, status=200):
    """`path` is the sitting's."""
    return call(desk, "POST", f"{path}/events", {"events": events}, status)


def wait_until(ms):
    time.sleep(max(0, ms / 1000 + 0.1 - time.time()))


def stamp(ms):
    epoch = datetime.datetime(1970, 1, 1, tzinfo=datetime.timezone.utc)
    return (epoch + datetime.timedelta(milliseconds=ms)).isoformat()


@contextlib.contextmanager
def timed(name):
    began = time.monotonic()
    yield
    print(f"{name}: {time.monotonic() - began:.2f} s", flush=True)
