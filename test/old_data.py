#!/usr/bin/env python3
"""Starts the built server on data from before `unwarned_loss` and `own_procedure`.

Given the path of a build from then, this makes old-data/ instead. It isn't a scene, since a scene
can't sign in with a real password's hash.
"""
import shutil
import sys
from pathlib import Path

from support.documents import action, calling, procedure, runbook, step
from support.server import add_member, log_in, publish, running, save, send, send_for_bytes

OLD_DATA = Path(__file__).resolve().parent / "old-data"


def rebuild():
    unsilence = action("unsilence", establishes=["alerts-on"])
    steps = [step("silence", removes=["alerts-on"], undo=[unsilence], warning="Alerts go off."),
             step("look"), step("wipe", removes=["old-data"]), step("restore", establishes=["healthy"])]
    return runbook({"holds": ["old-data", "alerts-on"], "absent": ["healthy"]}, steps,
                   [{"name": "well", "holds": ["healthy", "alerts-on"]}], "Rebuild")


def make_old_data(old_build):
    data = OLD_DATA / "data"
    data.mkdir(parents=True)
    with running(old_build, DATA=str(data)):
        ann = add_member("ann", "author")
        rev, sam = add_member("rev", "reviewer"), add_member("sam", "reviewer")
        publish(rev, save(ann, "runbooks", "rebuild", rebuild()))
        save(ann, "runbooks", "copy", rebuild())
        for name, path in [("rebuild.json", ""), ("rebuild.txt", "/text")]:
            (OLD_DATA / name).write_bytes(send_for_bytes(ann, "GET", f"/published/rebuild{path}"))

        # Rev saves two procedures. Sam publishes a caller of one, and Rev a caller of the other.
        for name, reviewer in [("read", sam), ("unread", rev)]:
            save(rev, "procedures", name, procedure([step("look")]))
            publish(reviewer, save(ann, "runbooks", f"calls-{name}", calling(name)))

    # These hold no rows, and the store makes them again.
    for name in ["state.room", "state.repeats"]:
        (data / name).unlink()


def try_old_losses():
    """An old edition with an unwarned loss is as it was, but an old check can't publish one."""
    sam = log_in("sam")
    for name in ["copy", "rebuild"]:
        check = send(sam, "GET", f"/runbooks/{name}/revisions/1/check")
        assert check["status"] == "passed"
        assert publish(sam, check, 409) == {
            "error": "failed_check",
            "message": "Step 3 (wipe) loses a condition, and needs a warning.",
        }

    send(sam, "GET", "/published/copy", status=404)
    assert send(sam, "GET", "/published/rebuild")["standing"] == "current"
    for name, path in [("rebuild.json", ""), ("rebuild.txt", "/text")]:
        assert send_for_bytes(sam, "GET", f"/published/rebuild{path}") == (OLD_DATA / name).read_bytes()


def try_old_readings():
    """An old edition is a second reading of a procedure, unless its author published that."""
    ann, rev = log_in("ann"), log_in("rev")
    publish(rev, save(ann, "runbooks", "also-calls-read", calling("read")))
    check = save(ann, "runbooks", "also-calls-unread", calling("unread"))
    assert publish(rev, check, 403)["error"] == "own_procedure"

    published = send(rev, "GET", "/runbooks/calls-unread/revisions/1/check")
    assert publish(rev, published, 409)["error"] == "already_published"


def try_following_an_old_edition():
    """An old edition can be followed, even though it couldn't be published now."""
    ann = log_in("ann")
    send(ann, "POST", "/incidents", {"runbook": "rebuild", "edition": 1}, 201)
    for number in range(1, 5):
        shown = send(ann, "PUT", f"/incidents/1/reports/{number}", {"type": "done"}, 201)
    assert shown["status"] == "finished"
    assert shown["way_back"] == {"undo_steps": [1], "safe_state": "well"}


def main():
    shutil.copytree(OLD_DATA / "data", "data")
    with running():
        try_old_losses()
        try_old_readings()
        try_following_an_old_edition()


if __name__ == "__main__":
    if len(sys.argv) == 2:
        make_old_data(sys.argv[1])
    else:
        main()
