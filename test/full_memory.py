#!/usr/bin/env python3
"""Fills the built server's memory with what authors and reviewers write, and then runs incidents."""
import itertools

from largest import Incident, add_member, log_in, running, send

NUMBERS = itertools.count()


def action(name, size=1, **fields):
    return {"name": name, "instruction": "i" * size, **fields}


def step(name, undo, size=1, **fields):
    return {"type": "step", **action(name, size, **fields), "undo": [action("undo", size, **undo)]}


def runbook(normal, steps):
    return {"title": "T", "start": normal, "safe_states": [{"name": "normal", **normal}], "steps": steps}


def migration():
    return runbook({"holds": ["serving", "old-schema"]},
                   [step("drain", {"establishes": ["serving"]}, removes=["serving"]),
                    step("migrate", {"establishes": ["old-schema"]}, removes=["old-schema"])])


def rolling(hosts, size):
    normal = {"holds": [], "absent": ["notice"]}
    steps = [step("notify", {"removes": ["notice"]}, size, establishes=["notice"])]
    for n in range(1, hosts + 1):
        pool, up, new = [f"pool-{n}"], [f"up-{n}"], [f"new-{n}"]
        normal["holds"] += pool + up
        normal["absent"] += new
        steps += [step(f"drain-{n}", {"requires": up, "establishes": pool}, size, removes=pool),
                  step(f"stop-{n}", {"establishes": up}, size, requires_absent=pool, removes=up),
                  step(f"upgrade-{n}", {"requires_absent": up, "removes": new}, size,
                       requires_absent=up, establishes=new),
                  step(f"start-{n}", {"requires_absent": pool, "removes": up}, size, establishes=up),
                  step(f"rejoin-{n}", {"removes": pool}, size, requires=up, establishes=pool)]
    return runbook(normal, steps + [step("all-clear", {"establishes": ["notice"]}, size, removes=["notice"])])


def smaller_and_smaller():
    return [rolling(39, 2000), rolling(10, 2000), rolling(1, 2000), rolling(1, 1)]


def is_saved(token, method, path, body):
    """A write either works, or is refused just as the store refuses one when memory is full."""
    reply = send(token, method, path, body, (201, 507))
    if "error" in reply:
        assert reply == {"error": "memory", "message": "there's no room to save it"}, reply
    return "error" not in reply


def fill_with_drafts(author):
    for document in smaller_and_smaller():
        while is_saved(author, "PUT", f"/runbooks/r{next(NUMBERS)}/revisions/1", document):
            pass


def try_incidents(fill, **settings):
    with running(**settings):
        author = add_member("ann", "author")
        check = send(author, "PUT", "/runbooks/migration/revisions/1", migration(), 201)["check"]
        send(log_in("root"), "POST", "/runbooks/migration/revisions/1/publish", {"check": check}, 201)
        opened = Incident(author, "migration")

        fill(author)
        opened.report("done")
        Incident(log_in("ann"), "migration").report(*["failed", "retry"] * 1000, note="n" * 2000)
        log_in("root")


if __name__ == "__main__":
    try_incidents(fill_with_drafts, STET_MEMORY="512M")
