#!/usr/bin/env python3
"""Starts the built server on data from before `unwarned_loss` and `own_procedure`.

Given the path of a build from then, this makes old-data/ instead. It isn't a scene, since a scene
can't sign in with a real password's hash.
"""
import json
import os
import shutil
import subprocess
import sys
from contextlib import contextmanager
from http.client import HTTPConnection
from pathlib import Path

OLD_DATA = Path(__file__).resolve().parent / "old-data"


def send_for_bytes(token, method, path, body=None, status=200):
    connection = HTTPConnection("127.0.0.1", int(os.environ["PORT"]), timeout=60)
    headers = {"content-type": "application/json"}
    if token:
        headers["authorization"] = f"Bearer {token}"
    connection.request(method, path, None if body is None else json.dumps(body), headers)
    reply = connection.getresponse()
    content = reply.read()
    connection.close()
    assert reply.status == status, (method, path, reply.status, content[:300])
    return content


def send(*request, **options):
    return json.loads(send_for_bytes(*request, **options))


@contextmanager
def running(program, **settings):
    server = subprocess.Popen([program], env={**os.environ, **settings}, stdout=subprocess.PIPE)
    try:
        assert server.stdout.readline(), "the server didn't start"
        yield
    finally:
        server.terminate()
        server.wait()


def log_in(name):
    return send(None, "POST", "/login", {"name": name, "password": f"{name} password"})["token"]


def member(name, role):
    joined = send(None, "POST", "/join", {"name": name, "password": f"{name} password"})
    send_for_bytes(log_in("root"), "PUT", f"/members/{joined['id']}/role", {"role": role}, 204)
    return joined["token"]


def save(author, kind, name, document):
    return send(author, "PUT", f"/{kind}/{name}/revisions/1", document, 201)


def publish(reviewer, check, status=201):
    path = f"/runbooks/{check['runbook']}/revisions/1/publish"
    return send(reviewer, "POST", path, {"check": check["check"]}, status)


def step(name, **fields):
    return {"type": "step", "name": name, "instruction": f"Do {name}.", **fields}


def calling(procedure):
    return {"title": "A runbook", "start": {"holds": ["up"]},
            "safe_states": [{"name": "normal", "holds": ["up"]}],
            "steps": [{"type": "call", "procedure": procedure}]}


def rebuild():
    unsilence = {"name": "unsilence", "instruction": "Do unsilence.", "establishes": ["alerts-on"]}
    return {
        "title": "Rebuild",
        "start": {"holds": ["old-data", "alerts-on"], "absent": ["healthy"]},
        "safe_states": [{"name": "well", "holds": ["healthy", "alerts-on"]}],
        "steps": [step("silence", removes=["alerts-on"], undo=[unsilence], warning="Alerts go off."),
                  step("look"), step("wipe", removes=["old-data"]),
                  step("restore", establishes=["healthy"])],
    }


def make_old_data(old_build):
    data = OLD_DATA / "data"
    data.mkdir(parents=True)
    with running(old_build, DATA=str(data), ADMIN_NAME="root", ADMIN_PASSWORD="root password"):
        ann, rev, sam = member("ann", "author"), member("rev", "reviewer"), member("sam", "reviewer")
        publish(rev, save(ann, "runbooks", "rebuild", rebuild()))
        save(ann, "runbooks", "copy", rebuild())
        for name, path in [("rebuild.json", ""), ("rebuild.txt", "/text")]:
            (OLD_DATA / name).write_bytes(send_for_bytes(ann, "GET", f"/published/rebuild{path}"))

        # Rev saves two procedures. Sam publishes a caller of one, and Rev a caller of the other.
        for procedure, reviewer in [("read", sam), ("unread", rev)]:
            save(rev, "procedures", procedure, {"title": "A procedure", "steps": [step("look")]})
            publish(reviewer, save(ann, "runbooks", f"calls-{procedure}", calling(procedure)))

    # These hold no rows, and the store makes them again.
    for name in ["state.room", "state.repeats"]:
        (data / name).unlink()


def try_old_losses():
    """An old edition with an unwarned loss is as it was, but an old check can't publish one."""
    sam = log_in("sam")
    for name in ["copy", "rebuild"]:
        check = send(sam, "GET", f"/runbooks/{name}/revisions/1/check")
        assert check["status"] == "passed"
        assert publish(sam, check, 409) == {
            "error": "failed_check",
            "message": "Step 3 (wipe) loses a condition, and needs a warning.",
        }

    send(sam, "GET", "/published/copy", status=404)
    assert send(sam, "GET", "/published/rebuild")["standing"] == "current"
    for name, path in [("rebuild.json", ""), ("rebuild.txt", "/text")]:
        assert send_for_bytes(sam, "GET", f"/published/rebuild{path}") == (OLD_DATA / name).read_bytes()


def try_old_readings():
    """An old edition is a second reading of a procedure, unless its author published that."""
    ann, rev = log_in("ann"), log_in("rev")
    publish(rev, save(ann, "runbooks", "also-calls-read", calling("read")))
    check = save(ann, "runbooks", "also-calls-unread", calling("unread"))
    assert publish(rev, check, 403)["error"] == "own_procedure"

    published = send(rev, "GET", "/runbooks/calls-unread/revisions/1/check")
    assert publish(rev, published, 409)["error"] == "already_published"


def try_old_incident():
    """An old edition can be followed, even though it couldn't be published now."""
    ann = log_in("ann")
    send(ann, "POST", "/incidents", {"runbook": "rebuild", "edition": 1}, 201)
    for number in range(1, 5):
        shown = send(ann, "PUT", f"/incidents/1/reports/{number}", {"type": "done"}, 201)
    assert shown["status"] == "finished"
    assert shown["way_back"] == {"undo_steps": [1], "safe_state": "well"}


def main():
    shutil.copytree(OLD_DATA / "data", "data")
    with running(os.environ["PROGRAM"]):
        try_old_losses()
        try_old_readings()
        try_old_incident()


if __name__ == "__main__":
    if len(sys.argv) == 2:
        make_old_data(sys.argv[1])
    else:
        main()
