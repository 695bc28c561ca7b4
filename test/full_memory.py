#!/usr/bin/env python3
"""Fills the built server's memory with what authors and reviewers write, and then runs incidents."""
import itertools
import os
from concurrent.futures import ProcessPoolExecutor, ThreadPoolExecutor

from largest import (FIRST_PORT, Incident, add_member, call, heaviest, log_in, running, send,
                     wait_for_rechecks, wait_for_rechecks_to_stop)
from support.server import send_for_bytes

NUMBERS = itertools.count()


def action(name, size=1, **fields):
    return {"name": name, "instruction": "i" * size, **fields}


def step(name, undo, size=1, **fields):
    return {"type": "step", **action(name, size, **fields), "undo": [action("undo", size, **undo)]}


def runbook(normal, steps):
    return {"title": "T", "start": normal, "safe_states": [{"name": "normal", **normal}], "steps": steps}


def migration():
    return runbook({"holds": ["serving", "old-schema"]},
                   [step("drain", {"establishes": ["serving"]}, removes=["serving"]),
                    step("migrate", {"establishes": ["old-schema"]}, removes=["old-schema"])])


def rolling(hosts, size):
    normal = {"holds": [], "absent": ["notice"]}
    steps = [step("notify", {"removes": ["notice"]}, size, establishes=["notice"])]
    for n in range(1, hosts + 1):
        pool, up, new = [f"pool-{n}"], [f"up-{n}"], [f"new-{n}"]
        normal["holds"] += pool + up
        normal["absent"] += new
        steps += [step(f"drain-{n}", {"requires": up, "establishes": pool}, size, removes=pool),
                  step(f"stop-{n}", {"establishes": up}, size, requires_absent=pool, removes=up),
                  step(f"upgrade-{n}", {"requires_absent": up, "removes": new}, size,
                       requires_absent=up, establishes=new),
                  step(f"start-{n}", {"requires_absent": pool, "removes": up}, size, establishes=up),
                  step(f"rejoin-{n}", {"removes": pool}, size, requires=up, establishes=pool)]
    return runbook(normal, steps + [step("all-clear", {"establishes": ["notice"]}, size, removes=["notice"])])


def smaller_and_smaller():
    return [rolling(39, 2000), rolling(10, 2000), rolling(1, 2000), rolling(1, 1)]


def is_saved(token, method, path, body):
    """Once memory is full a write gets 507, or 503 if there's too little even to work on it."""
    reply = send(token, method, path, body, (201, 503, 507))
    assert reply.get("error") in (None, "memory", "unavailable"), reply
    return "error" not in reply


def save_new(author, kind, document):
    return is_saved(author, "PUT", f"/{kind}/r{next(NUMBERS)}/revisions/1", document)


def procedure(steps):
    return {"title": "T", "steps": steps}


def calling(name):
    return runbook({"holds": ["up"]}, [call(name, warning="w")])


SMALL = procedure([step("look", {})])


def fill_with_drafts(author):
    for document in smaller_and_smaller():
        while save_new(author, "runbooks", document):
            pass


def fill_with_procedures(author):
    for document in smaller_and_smaller():
        while save_new(author, "procedures", procedure(document["steps"])):
            pass


def fill_with_editions(author):
    reviewer, checks = log_in("root"), []
    for document in smaller_and_smaller():
        names = [f"r{next(NUMBERS)}" for _ in range(40)]
        checks += [(name, send(author, "PUT", f"/runbooks/{name}/revisions/1", document, 201)["check"])
                   for name in names]
    assert not all([is_saved(reviewer, "POST", f"/runbooks/{name}/revisions/1/publish", {"check": check})
                    for name, check in checks]), "they should be too large to fit"


def fill_all_at_once(author):
    """Each of these small saves makes the largest check, and they all arrive while there's room."""
    send(author, "PUT", "/procedures/heavy/revisions/1", procedure(heaviest()["steps"]), 201)
    with ThreadPoolExecutor(60) as pool:
        assert not all(list(pool.map(lambda _: save_new(author, "runbooks", calling("heavy")), range(60))))
    fill_with_drafts(author)


def fill_with_changes(author):
    """The rechecks don't fit, and nor do the drafts after them. The author keeps on revising."""
    send(author, "PUT", "/procedures/p/revisions/1", SMALL, 201)
    for _ in range(60):
        assert save_new(author, "runbooks", calling("p"))
    send(author, "PUT", "/procedures/p/revisions/2", procedure(heaviest()["steps"]), 201)
    assert "rechecking" in wait_for_rechecks_to_stop(author, "p"), "they should be too large to fit"
    fill_with_drafts(author)

    revision, large = 3, procedure(heaviest()["steps"][:20])
    while is_saved(author, "PUT", f"/procedures/p/revisions/{revision}", large):
        revision += 1
    wait_for_rechecks_to_stop(author, "p")


FILLS = [fill_with_procedures, fill_with_editions, fill_all_at_once]


def open_incident():
    author = add_member("ann", "author")
    check = send(author, "PUT", "/runbooks/migration/revisions/1", migration(), 201)["check"]
    send(log_in("root"), "POST", "/runbooks/migration/revisions/1/publish", {"check": check}, 201)
    return author, Incident(author, "migration")


def try_longest_incident(memory, fill, note):
    with running(STET_MEMORY=memory):
        author, opened = open_incident()
        fill(author)
        opened.report("done")
        started = Incident(log_in("ann"), "migration").shown
        for number, kind in enumerate(["failed", "retry"] * 1000, 1):
            path = f"/incidents/{started['id']}/reports/{number}"
            send_for_bytes(author, "PUT", path, {"type": kind, "note": note}, 201)
        log_in("root")


def try_filling(fill):
    """The 2,000 reports are spread over 20 incidents, which takes as much room and less time."""
    with running(STET_MEMORY="256M"):
        author, opened = open_incident()
        fill(author)
        opened.report("done")
        for _ in range(20):
            Incident(author, "migration").report(*["failed", "retry"] * 50, note="n" * 2000)
        log_in("root")


def try_taking_back():
    """A change comes just before drafts fill memory, and is taken back to the largest procedure."""
    with running(STET_MEMORY="256M"):
        author, opened = open_incident()
        largest = procedure(heaviest()["steps"][:199])
        send(author, "PUT", "/procedures/more/revisions/1", procedure(heaviest()["steps"][:100]), 201)
        send(author, "PUT", "/procedures/p/revisions/1", largest, 201)
        assert save_new(author, "runbooks", calling("p"))
        while save_new(author, "runbooks", rolling(39, 2000)):
            pass

        send(author, "PUT", "/procedures/p/revisions/2", procedure([call("more")] * 2), 201)
        assert wait_for_rechecks_to_stop(author, "p") == ["rechecking"]
        fill_with_drafts(author)
        send(author, "PUT", "/procedures/p/revisions/3", largest, 201)
        wait_for_rechecks(author, "p")
        opened.report("done")


# The second has the least room that's ever kept, and quotes make its replies twice as long.
TRIALS = [(try_longest_incident, "512M", fill_with_drafts, "n" * 2000),
          (try_longest_incident, "256M", fill_with_changes, '"' * 2000),
          (try_taking_back,), *[(try_filling, fill) for fill in FILLS]]


def run_trial(number):
    os.environ.update(PORT=str(FIRST_PORT + number), DATA=f"data-{number}")
    trial, *arguments = TRIALS[number]
    trial(*arguments)


if __name__ == "__main__":
    with ProcessPoolExecutor(3) as pool:
        list(pool.map(run_trial, range(len(TRIALS))))
