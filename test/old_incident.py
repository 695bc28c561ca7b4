#!/usr/bin/env python3
"""Starts the built server on incidents that were opened before there was a `skip`.

Given the path of a build from then, this makes old-incident/ instead.
"""
import json
import shutil
import sys
from pathlib import Path

from support.documents import action, runbook, step
from support.server import add_member, log_in, publish, running, save, send

OLD_INCIDENT = Path(__file__).resolve().parent / "old-incident"

# Between them, these have every type of report that there was.
HISTORIES = [["done"], ["done", "failed", "observed", "retry"], ["done", "back_out", "done", "close"]]


def bounce():
    steps = [step("notify", establishes=["notice"], undo=[action("retract", removes=["notice"])]),
             step("stop", removes=["cache-up"], undo=[action("revive", establishes=["cache-up"])]),
             step("start", establishes=["cache-up"]), step("all-clear", removes=["notice"])]
    return runbook({"holds": ["cache-up"], "absent": ["notice"]}, steps, title="Bounce")


def read_incidents(reader):
    return [send(reader, "GET", f"/incidents/{number + 1}") for number in range(len(HISTORIES))]


def make_old_incidents(old_build):
    data = OLD_INCIDENT / "data"
    data.mkdir(parents=True)
    with running(old_build, DATA=str(data)):
        ann = add_member("ann", "author")
        publish(log_in("root"), save(ann, "runbooks", "bounce", bounce()))
        for kinds in HISTORIES:
            started = send(ann, "POST", "/incidents", {"runbook": "bounce", "edition": 1}, 201)
            for number, kind in enumerate(kinds, 1):
                report = {"type": kind, **({"holds": ["cache-up"]} if kind == "observed" else {})}
                send(ann, "PUT", f"/incidents/{started['id']}/reports/{number}", report, 201)
        (OLD_INCIDENT / "shown.json").write_text(json.dumps(read_incidents(ann)) + "\n")

    # These hold no rows, and the store makes them again.
    for name in ["state.room", "state.repeats"]:
        (data / name).unlink()


def main():
    shutil.copytree(OLD_INCIDENT / "data", "data")
    with running():
        ann = log_in("ann")
        expected = json.loads((OLD_INCIDENT / "shown.json").read_text())
        expected[0]["allowed"] = ["done", "failed", "skip", "back_out", "close"]

        # This one's failed step was seen to have changed nothing, which that build took no notice of.
        expected[1]["way_back"]["undo_steps"] = [1]
        assert read_incidents(ann) == expected

        shown = send(ann, "PUT", "/incidents/1/reports/2", {"type": "skip", "note": "It's stopped."}, 201)
        assert shown["status"] == "running" and shown["next"]["step"]["number"] == 3
        assert shown["conditions"] == {"holds": ["cache-up", "notice"], "absent": [], "unknown": []}
        assert shown["way_back"] == {"undo_steps": [1], "safe_state": "normal"}

    with running():
        assert read_incidents(log_in("ann")) == [shown] + expected[1:]


if __name__ == "__main__":
    if len(sys.argv) == 2:
        make_old_incidents(sys.argv[1])
    else:
        main()
