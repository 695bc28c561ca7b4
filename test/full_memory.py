#!/usr/bin/env python3
"""Fills the built server's memory with what authors and reviewers write, and then runs incidents."""
import itertools
from concurrent.futures import ThreadPoolExecutor

from support.documents import action, call, calling, procedure, runbook, step
from support.hardest import heaviest
from support.server import (Incident, add_member, log_in, publish, run_side_by_side, running, save, send,
                            send_for_bytes, wait_for_rechecks, wait_for_rechecks_to_stop)

NUMBERS = itertools.count()


def undoable(name, undo, size=1, **fields):
    """A step and its undo step, whose instructions each take `size` bytes."""
    return step(name, "i" * size, undo=[action("undo", "i" * size, **undo)], **fields)


def migration():
    return runbook({"holds": ["serving", "old-schema"]},
                   [undoable("drain", {"establishes": ["serving"]}, removes=["serving"]),
                    undoable("migrate", {"establishes": ["old-schema"]}, removes=["old-schema"])])


def rolling(hosts, size):
    normal = {"holds": [], "absent": ["notice"]}
    steps = [undoable("notify", {"removes": ["notice"]}, size, establishes=["notice"])]
    for n in range(1, hosts + 1):
        pool, up, new = [f"pool-{n}"], [f"up-{n}"], [f"new-{n}"]
        normal["holds"] += pool + up
        normal["absent"] += new
        steps += [undoable(f"drain-{n}", {"requires": up, "establishes": pool}, size, removes=pool),
                  undoable(f"stop-{n}", {"establishes": up}, size, requires_absent=pool, removes=up),
                  undoable(f"upgrade-{n}", {"requires_absent": up, "removes": new}, size,
                           requires_absent=up, establishes=new),
                  undoable(f"start-{n}", {"requires_absent": pool, "removes": up}, size, establishes=up),
                  undoable(f"rejoin-{n}", {"removes": pool}, size, requires=up, establishes=pool)]
    steps.append(undoable("all-clear", {"establishes": ["notice"]}, size, removes=["notice"]))
    return runbook(normal, steps)


def smaller_and_smaller():
    return [rolling(39, 2000), rolling(10, 2000), rolling(1, 2000), rolling(1, 1)]


def is_saved(token, method, path, body):
    """Once memory is full a write gets 507, or 503 if there's too little even to work on it."""
    reply = send(token, method, path, body, (201, 503, 507))
    assert reply.get("error") in (None, "memory", "unavailable"), reply
    return "error" not in reply


def save_new(author, kind, document):
    return is_saved(author, "PUT", f"/{kind}/r{next(NUMBERS)}/revisions/1", document)


SMALL = procedure([undoable("look", {})])


def fill_with_drafts(author):
    for document in smaller_and_smaller():
        while save_new(author, "runbooks", document):
            pass


def fill_with_procedures(author):
    for document in smaller_and_smaller():
        while save_new(author, "procedures", procedure(document["steps"])):
            pass


def fill_with_editions(author):
    reviewer, checks = log_in("root"), []
    for document in smaller_and_smaller():
        names = [f"r{next(NUMBERS)}" for _ in range(40)]
        checks += [(name, save(author, "runbooks", name, document)["check"]) for name in names]
    assert not all([is_saved(reviewer, "POST", f"/runbooks/{name}/revisions/1/publish", {"check": check})
                    for name, check in checks]), "they should be too large to fit"


def fill_all_at_once(author):
    """Each of these small saves makes the largest check, and they all arrive while there's room."""
    save(author, "procedures", "heavy", procedure(heaviest()["steps"]))
    with ThreadPoolExecutor(60) as pool:
        documents = [calling("heavy", warning="w")] * 60
        assert not all(list(pool.map(lambda document: save_new(author, "runbooks", document), documents)))
    fill_with_drafts(author)


def fill_with_changes(author):
    """The rechecks don't fit, and nor do the drafts after them. The author keeps on revising."""
    save(author, "procedures", "p", SMALL)
    for _ in range(60):
        assert save_new(author, "runbooks", calling("p", warning="w"))
    save(author, "procedures", "p", procedure(heaviest()["steps"]), 2)
    assert "rechecking" in wait_for_rechecks_to_stop(author, "p"), "they should be too large to fit"
    fill_with_drafts(author)

    revision, large = 3, procedure(heaviest()["steps"][:20])
    while is_saved(author, "PUT", f"/procedures/p/revisions/{revision}", large):
        revision += 1
    wait_for_rechecks_to_stop(author, "p")


FILLS = [fill_with_procedures, fill_with_editions, fill_all_at_once]


def open_incident():
    author = add_member("ann", "author")
    publish(log_in("root"), save(author, "runbooks", "migration", migration()))
    return author, Incident(author, "migration")


def try_all_reports_on_one_incident(memory, fill, note):
    with running(STET_MEMORY=memory):
        author, opened = open_incident()
        fill(author)
        opened.report("done")
        started = Incident(log_in("ann"), "migration").shown
        for number, kind in enumerate(["failed", "retry"] * 1000, 1):
            path = f"/incidents/{started['id']}/reports/{number}"
            send_for_bytes(author, "PUT", path, {"type": kind, "note": note}, 201)
        log_in("root")


def try_reports_on_many_incidents(fill):
    """The 2,000 reports are spread over 20 incidents, which takes as much room and less time."""
    with running(STET_MEMORY="256M"):
        author, opened = open_incident()
        fill(author)
        opened.report("done")
        for _ in range(20):
            Incident(author, "migration").report(*["failed", "retry"] * 50, note="n" * 2000)
        log_in("root")


def try_taking_back():
    """A change comes just before drafts fill memory, and is taken back to the largest procedure."""
    with running(STET_MEMORY="256M"):
        author, opened = open_incident()
        largest = procedure(heaviest()["steps"][:199])
        save(author, "procedures", "more", procedure(heaviest()["steps"][:100]))
        save(author, "procedures", "p", largest)
        assert save_new(author, "runbooks", calling("p", warning="w"))
        while save_new(author, "runbooks", rolling(39, 2000)):
            pass

        save(author, "procedures", "p", procedure([call("more")] * 2), 2)
        assert wait_for_rechecks_to_stop(author, "p") == ["rechecking"]
        fill_with_drafts(author)
        save(author, "procedures", "p", largest, 3)
        wait_for_rechecks(author, "p")
        opened.report("done")


# The second has the least room that's ever kept, and quotes make its replies twice as long.
TRIALS = [(try_all_reports_on_one_incident, "512M", fill_with_drafts, "n" * 2000),
          (try_all_reports_on_one_incident, "256M", fill_with_changes, '"' * 2000),
          (try_taking_back,), *[(try_reports_on_many_incidents, fill) for fill in FILLS]]


if __name__ == "__main__":
    run_side_by_side(TRIALS, at_once=3)
