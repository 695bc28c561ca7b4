#!/usr/bin/env python3
"""Sends the built server the largest and hardest runbooks and incidents that its limits allow.

CALLERS sets how many runbooks call the procedure that try_many_callers changes, and EDITIONS
how many pin the procedures in try_most_own_procedures.
"""
import os
from concurrent.futures import ThreadPoolExecutor

from support.documents import call, calling, procedure, step
from support.hardest import (LONGEST_WARNING, back_to_front, conditions, heaviest, hopeless, long_action,
                             long_step, many_groups, past_no_return, wide_runbook)
from support.server import (Incident, add_member, log_in, publish, running, save, send, send_for_bytes, timed,
                            wait_for_rechecks)

CALLERS = int(os.environ.get("CALLERS", "1000"))
EDITIONS = int(os.environ.get("EDITIONS", "200"))


def try_largest(author, reviewer, name, document):
    save(author, "runbooks", name, document, request=timed)
    timed(author, "GET", f"/runbooks/{name}")

    # The same steps again, through a procedure, so that a background job checks them too.
    save(author, "runbooks", name, {**document, "steps": [call(name, warning=LONGEST_WARNING)]}, 2)
    save(author, "procedures", name, procedure(document["steps"]), request=timed)
    assert wait_for_rechecks(author, name) == ["passed"]

    publish(reviewer, timed(reviewer, "GET", f"/runbooks/{name}/revisions/2/check"), request=timed)
    timed(author, "GET", f"/published/{name}")
    assert b"STEP 200" in timed(author, "GET", f"/published/{name}/text", request=send_for_bytes)
    return timed(author, "GET", f"/published/{name}/editions/1/steps/200")["if_it_fails"]


def try_longest_incident(reader):
    """It has all the reports that it can, and each has the longest note."""
    incident = Incident(reader, "heaviest")
    kinds = ["done"] * 200 + ["back_out"] + ["done"] * 399 + ["failed", "retry"] * 700
    assert incident.report(*kinds, note="n" * 2000)["allowed"] == ["close"]
    incident.close()


def try_hardest_searches(author, reviewer):
    incident = Incident(author, "hopeless")
    assert incident.report(*["done"] * 199, "failed")["way_back"] is None
    incident.close()

    # After 397 undo steps, one fails, and leaves a condition unknown that only a repeat restores.
    steps = [long_step([long_action(establishes=conditions(i, 1))] * 2, removes=conditions(i, 1))
             for i in range(200)]
    steps[1]["undo"][1] = long_action(removes=conditions(100, 1))
    steps[0]["undo"][0] = long_action(requires_absent=conditions(100, 1), establishes=conditions(100, 1))
    document = wide_runbook(conditions(0, 255), [], conditions(0, 200), steps)
    publish(reviewer, save(author, "runbooks", "spoiled", document))
    incident = Incident(author, "spoiled")
    shown = incident.report(*["done"] * 200, "back_out", *["done"] * 397, "failed")
    assert shown["way_back"]["undo_steps"] == [201, 2]
    incident.close()


def try_most_losses(author, reviewer):
    def save_and_publish(revision, undo_requires, status):
        save(author, "runbooks", "losses", past_no_return(undo_requires), revision, timed)
        check = timed(reviewer, "GET", f"/runbooks/losses/revisions/{revision}/check")
        publish(reviewer, check, status, timed)
        return [(problem["type"], len(problem["lost"])) for problem in check["problems"]]

    assert save_and_publish(1, conditions(239, 16), 409) == [("unwarned_loss", 16)] * 199
    assert save_and_publish(2, conditions(238, 16), 201) == []


def try_most_own_procedures(author, reviewer, second_reader):
    """The reviewer saved all 200 procedures, and publishes all but one edition that pins them."""
    names = conditions(0, 200)
    for name in names:
        save(reviewer, "procedures", name, procedure([step("look")]))

    def save_and_publish(name, publisher, status, request=send):
        return publish(publisher, save(author, "runbooks", name, calling(*names)), status, request)

    assert names[0] in save_and_publish("own-refused", reviewer, 403, timed)["message"]
    save_and_publish("own-z", second_reader, 201, timed)
    for i in range(EDITIONS):
        save_and_publish(f"own-{i}", reviewer, 201)
    save_and_publish("own-last", reviewer, 201, timed)


def try_many_callers(author):
    def shared(undo):
        return procedure([long_step(undo, warning=None, removes=["up"])])

    save(author, "procedures", "shared", shared([long_action(establishes=["up"])]))
    with ThreadPoolExecutor(8) as pool:
        list(pool.map(lambda i: save(author, "runbooks", f"r{i}", calling("shared")), range(CALLERS)))
    save(author, "procedures", "shared", shared([]), 2, timed)
    assert wait_for_rechecks(author, "shared") == ["failed"] * CALLERS
    timed(author, "GET", "/runbooks?limit=200")


def main():
    with running():
        author, reviewer = add_member("ann", "author"), log_in("root")
        assert len(try_largest(author, reviewer, "heaviest", heaviest())["undo_steps"]) == 400
        assert len(try_largest(author, reviewer, "back-to-front", back_to_front())["undo_steps"]) == 400
        assert try_largest(author, reviewer, "hopeless", hopeless()) is None
        assert try_largest(author, reviewer, "many-groups", many_groups()) is None
        try_longest_incident(author)
        try_hardest_searches(author, reviewer)
        try_most_losses(author, reviewer)
        try_most_own_procedures(author, reviewer, add_member("sam", "reviewer"))
        try_many_callers(author)


if __name__ == "__main__":
    main()
