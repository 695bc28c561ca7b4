"""Starts the built server, and calls it. PROGRAM is its path, and PORT is where it listens."""
import json
import os
import subprocess
import time
from concurrent.futures import ProcessPoolExecutor
from contextlib import contextmanager
from http.client import HTTPConnection

FIRST_PORT = int(os.environ["PORT"])


def password_of(name):
    """The accounts in old-data/ and old-incident/ have these passwords too."""
    return f"{name} password"


@contextmanager
def running(program=None, **more):
    settings = {**os.environ, "ADMIN_NAME": "root", "ADMIN_PASSWORD": password_of("root"), **more}
    server = subprocess.Popen([program or os.environ["PROGRAM"]], env=settings, stdout=subprocess.PIPE)
    try:
        assert server.stdout.readline(), "the server didn't start"
        yield
    finally:
        server.terminate()
        server.wait()


def run_side_by_side(trials, at_once=None):
    """Each trial is a function and its arguments, and gets a port and a folder of its own."""
    with ProcessPoolExecutor(at_once) as pool:
        list(pool.map(run_trial, range(len(trials)), trials))


def run_trial(number, trial):
    os.environ.update(PORT=str(FIRST_PORT + number), DATA=f"data-{number}")
    function, *arguments = trial
    function(*arguments)


def send_for_bytes(token, method, path, body=None, status=200):
    """`status` is the one that's expected, or a tuple of those that are allowed."""
    connection = HTTPConnection("127.0.0.1", int(os.environ["PORT"]), timeout=60)
    headers = {"content-type": "application/json"}
    if token:
        headers["authorization"] = f"Bearer {token}"
    connection.request(method, path, None if body is None else json.dumps(body), headers)
    reply = connection.getresponse()
    content = reply.read()
    connection.close()
    allowed = status if isinstance(status, tuple) else [status]
    assert reply.status in allowed, (method, path, reply.status, content[:300])
    return content


def send(token, method, path, body=None, status=200):
    return json.loads(send_for_bytes(token, method, path, body, status))


def timed(token, method, path, body=None, status=200, request=send):
    began = time.monotonic()
    reply = request(token, method, path, body, status)
    print(f"{time.monotonic() - began:6.3f} s  {method} {path}")
    return reply


def log_in(name):
    return send(None, "POST", "/login", {"name": name, "password": password_of(name)})["token"]


def add_member(name, role):
    joined = send(None, "POST", "/join", {"name": name, "password": password_of(name)})
    send_for_bytes(log_in("root"), "PUT", f"/members/{joined['id']}/role", {"role": role}, 204)
    return joined["token"]


def save(author, kind, name, document, revision=1, request=send):
    return request(author, "PUT", f"/{kind}/{name}/revisions/{revision}", document, 201)


def publish(reviewer, check, status=201, request=send):
    path = f"/runbooks/{check['runbook']}/revisions/{check['revision']}/publish"
    return request(reviewer, "POST", path, {"check": check["check"]}, status)


def wait_for_rechecks(author, procedure):
    began = time.monotonic()
    while True:
        callers = send(author, "GET", f"/procedures/{procedure}/callers")["callers"]
        if all(caller["status"] != "rechecking" for caller in callers):
            print(f"{time.monotonic() - began:6.3f} s  {len(callers)} rechecks of {procedure}")
            return [caller["status"] for caller in callers]
        assert time.monotonic() - began < 120, "the rechecks are stuck"
        time.sleep(0.1)


def wait_for_rechecks_to_stop(author, procedure):
    earlier = None
    while (callers := send(author, "GET", f"/procedures/{procedure}/callers")) != earlier:
        earlier = callers
        time.sleep(2)
    return [caller["status"] for caller in callers["callers"]]


class Incident:
    """Sends reports, and keeps the latest reply and the longest wait for one."""

    def __init__(self, reader, name):
        self.reader, self.slowest = reader, 0
        self.shown = timed(reader, "POST", "/incidents", {"runbook": name, "edition": 1}, 201)

    def report(self, *kinds, **fields):
        for kind in kinds:
            path = f"/incidents/{self.shown['id']}/reports/{len(self.shown['reports']) + 1}"
            began = time.monotonic()
            self.shown = send(self.reader, "PUT", path, {"type": kind, **fields}, 201)
            self.slowest = max(self.slowest, time.monotonic() - began)
        return self.shown

    def close(self):
        timed(self.reader, "GET", f"/incidents/{self.shown['id']}")
        assert self.report("close")["closed"]
        print(f"{self.slowest:6.3f} s  the slowest of {len(self.shown['reports'])} reports")
