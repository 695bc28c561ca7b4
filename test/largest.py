#!/usr/bin/env python3
"""Sends the built server the largest and hardest runbooks and incidents that its limits allow, and
then changes that make more checks than a small machine has memory for.

CALLERS sets how many runbooks call the procedure that try_many_callers changes, and EDITIONS
how many pin the procedures in try_most_own_procedures.
"""
import http.client
import json
import os
import subprocess
import time
from concurrent.futures import ProcessPoolExecutor, ThreadPoolExecutor
from contextlib import contextmanager

CALLERS = int(os.environ.get("CALLERS", "1000"))
EDITIONS = int(os.environ.get("EDITIONS", "200"))
FIRST_PORT = int(os.environ["PORT"])
PASSWORD = "a long password"


def send(token, method, path, body=None, status=200):
    connection = http.client.HTTPConnection("127.0.0.1", int(os.environ["PORT"]), timeout=60)
    headers = {"content-type": "application/json"}
    if token:
        headers["authorization"] = f"Bearer {token}"
    connection.request(method, path, None if body is None else json.dumps(body), headers)
    reply = connection.getresponse()
    text = reply.read().decode()
    connection.close()
    assert reply.status in (status if isinstance(status, tuple) else [status]), (method, path, reply.status, text[:300])
    return json.loads(text) if "json" in reply.getheader("content-type", "") else text


def timed(token, method, path, body=None, status=200):
    began = time.monotonic()
    reply = send(token, method, path, body, status)
    print(f"{time.monotonic() - began:6.3f} s  {method} {path}")
    return reply


def condition(number):
    return f"c{number}".rjust(64, "x")


def conditions(first, count):
    return [condition(number) for number in range(first, first + count)]


def action(**fields):
    return {"name": "n" * 64, "instruction": "i" * 2000, **fields}


def step(undo, **fields):
    return {"type": "step", "warning": "w" * 2000, "undo": undo, **action(**fields)}


def runbook(holds, absent, safe, steps):
    # Only the last safe state can be reached, so that all of them are looked at.
    others = [{"name": f"s{i}", "holds": safe + [condition(255)]} for i in range(15)]
    return {
        "title": "t" * 200,
        "start": {"holds": holds, "absent": absent},
        "safe_states": others + [{"name": "safe", "holds": safe}],
        "steps": steps,
    }


def heaviest():
    """Every list is full, and every way back runs every undo step."""
    full = dict(requires=conditions(200, 16), requires_absent=conditions(216, 16),
                establishes=conditions(200, 16))
    steps = [step([action(**full, removes=conditions(216, 16)),
                   action(**{**full, "establishes": conditions(i, 1) + conditions(200, 15)},
                          removes=conditions(216, 16))],
                  **full, removes=conditions(i, 1) + conditions(216, 15)) for i in range(200)]
    return runbook(conditions(0, 216), conditions(216, 40), conditions(0, 216), steps)


def back_to_front():
    """Each undo step waits for the one before it, so that a pass runs only one."""
    steps = [step([action(requires=conditions(i, 1), establishes=conditions(i + 1, 1))] * 2,
                  removes=conditions(i + 1, 1)) for i in range(200)]
    return runbook(conditions(0, 255), [], conditions(0, 201), steps)


def hopeless():
    """The first step's undo steps spoil each other, so every search runs until it gives up."""
    a, b = conditions(250, 1), conditions(251, 1)
    steps = [step([action(establishes=a, removes=b), action(establishes=b, removes=a)], removes=a + b)]
    steps += [step([action(establishes=conditions(i, 1)),
                    action(establishes=conditions(i, 1), removes=conditions(i - 1, 1))],
                   removes=conditions(i, 1)) for i in range(1, 200)]
    return runbook(conditions(0, 255), [], conditions(0, 255), steps)


def many_groups():
    """Each pair of steps is a group of its own, and the first step spoils every safe state."""
    seesaw = [action(establishes=conditions(200, 1), removes=conditions(201, 1)),
              action(establishes=conditions(201, 1), removes=conditions(200, 1))]
    steps = [step(seesaw + [action(establishes=conditions(202, 16), removes=conditions(200, 2))],
                  removes=conditions(200, 16))]
    for i in range(0, 198, 2):
        a, b = conditions(i, 1), conditions(i + 1, 1)
        steps += [step([action(requires_absent=b, establishes=a), action(removes=b)], removes=a),
                  step([action(establishes=b), action(removes=a)], removes=b)]
    steps.append(step([]))
    document = runbook(conditions(0, 220), [], conditions(0, 1), steps)

    # The pairs tell the safe states apart, so each has to be ruled out by itself.
    document["safe_states"] = [
        {"name": f"s{i}", "absent": conditions(2 * i, 1),
         "holds": [name for name in conditions(0, 202) if name != condition(2 * i)]} for i in range(16)]
    return document


def past_no_return(undo_requires):
    """It's never safe, and only its first step has a warning. Each removes all that a step can."""
    halves = [conditions(0, 16), conditions(16, 16)]
    steps = [step([action(requires=undo_requires, establishes=halves[i % 2])] * 2,
                  warning=None, removes=halves[i % 2], establishes=halves[1 - i % 2]) for i in range(200)]
    steps[0]["warning"] = "w" * 2000
    return runbook(conditions(0, 254), [], conditions(0, 255), steps)


def wait_for_rechecks(author, procedure):
    began = time.monotonic()
    while True:
        callers = send(author, "GET", f"/procedures/{procedure}/callers")["callers"]
        if all(caller["status"] != "rechecking" for caller in callers):
            print(f"{time.monotonic() - began:6.3f} s  {len(callers)} rechecks of {procedure}")
            return [caller["status"] for caller in callers]
        assert time.monotonic() - began < 120, "the rechecks are stuck"
        time.sleep(0.1)


def try_largest(author, reviewer, name, document):
    timed(author, "PUT", f"/runbooks/{name}/revisions/1", document, 201)
    timed(author, "GET", f"/runbooks/{name}")

    # The same steps again, through a procedure, so that a background job checks them too.
    calling = {**document, "steps": [{"type": "call", "procedure": name, "warning": "w" * 2000}]}
    send(author, "PUT", f"/runbooks/{name}/revisions/2", calling, 201)
    timed(author, "PUT", f"/procedures/{name}/revisions/1", {"title": "T", "steps": document["steps"]}, 201)
    assert wait_for_rechecks(author, name) == ["passed"]

    check = timed(reviewer, "GET", f"/runbooks/{name}/revisions/2/check")["check"]
    timed(reviewer, "POST", f"/runbooks/{name}/revisions/2/publish", {"check": check}, 201)
    timed(author, "GET", f"/published/{name}")
    assert "STEP 200" in timed(author, "GET", f"/published/{name}/text")
    return timed(author, "GET", f"/published/{name}/editions/1/steps/200")["if_it_fails"]


class Incident:
    """Sends reports, and keeps the latest reply and the longest wait for one."""

    def __init__(self, reader, name):
        self.reader, self.slowest = reader, 0
        self.shown = timed(reader, "POST", "/incidents", {"runbook": name, "edition": 1}, 201)

    def report(self, *kinds, **fields):
        for kind in kinds:
            path = f"/incidents/{self.shown['id']}/reports/{len(self.shown['reports']) + 1}"
            began = time.monotonic()
            self.shown = send(self.reader, "PUT", path, {"type": kind, **fields}, 201)
            self.slowest = max(self.slowest, time.monotonic() - began)
        return self.shown

    def close(self):
        timed(self.reader, "GET", f"/incidents/{self.shown['id']}")
        assert self.report("close")["closed"]
        print(f"{self.slowest:6.3f} s  the slowest of {len(self.shown['reports'])} reports")


def try_longest_incident(reader):
    """It has all the reports that it can, and each has the longest note."""
    incident = Incident(reader, "heaviest")
    kinds = ["done"] * 200 + ["back_out"] + ["done"] * 399 + ["failed", "retry"] * 700
    assert incident.report(*kinds, note="n" * 2000)["allowed"] == ["close"]
    incident.close()


def try_hardest_searches(author, reviewer):
    incident = Incident(author, "hopeless")
    assert incident.report(*["done"] * 199, "failed")["way_back"] is None
    incident.close()

    # After 397 undo steps, one fails, and leaves a condition unknown that only a repeat restores.
    steps = [step([action(establishes=conditions(i, 1))] * 2, removes=conditions(i, 1)) for i in range(200)]
    steps[1]["undo"][1] = action(removes=conditions(100, 1))
    steps[0]["undo"][0] = action(requires_absent=conditions(100, 1), establishes=conditions(100, 1))
    document = runbook(conditions(0, 255), [], conditions(0, 200), steps)
    check = send(author, "PUT", "/runbooks/spoiled/revisions/1", document, 201)["check"]
    send(reviewer, "POST", "/runbooks/spoiled/revisions/1/publish", {"check": check}, 201)
    incident = Incident(author, "spoiled")
    shown = incident.report(*["done"] * 200, "back_out", *["done"] * 397, "failed")
    assert shown["way_back"]["undo_steps"] == [201, 2]
    incident.close()


def try_most_losses(author, reviewer):
    def save_and_publish(revision, undo_requires, status):
        path = f"/runbooks/losses/revisions/{revision}"
        timed(author, "PUT", path, past_no_return(undo_requires), 201)
        check = timed(reviewer, "GET", f"{path}/check")
        timed(reviewer, "POST", f"{path}/publish", {"check": check["check"]}, status)
        return [(problem["type"], len(problem["lost"])) for problem in check["problems"]]

    assert save_and_publish(1, conditions(239, 16), 409) == [("unwarned_loss", 16)] * 199
    assert save_and_publish(2, conditions(238, 16), 201) == []


def try_most_own_procedures(author, reviewer, second_reader):
    """The reviewer saved all 200 procedures, and publishes all but one edition that pins them."""
    names = conditions(0, 200)
    for name in names:
        procedure = {"title": "T", "steps": [{"type": "step", "name": "s", "instruction": "i"}]}
        send(reviewer, "PUT", f"/procedures/{name}/revisions/1", procedure, 201)

    def save_and_publish(name, publisher, status, request=send):
        calling = {"title": "T", "start": {"holds": ["up"]}, "safe_states": [{"name": "up", "holds": ["up"]}],
                   "steps": [call(procedure) for procedure in names]}
        path = f"/runbooks/{name}/revisions/1"
        check = send(author, "PUT", path, calling, 201)["check"]
        return request(publisher, "POST", f"{path}/publish", {"check": check}, status)

    assert names[0] in save_and_publish("own-refused", reviewer, 403, timed)["message"]
    save_and_publish("own-z", second_reader, 201, timed)
    for i in range(EDITIONS):
        save_and_publish(f"own-{i}", reviewer, 201)
    save_and_publish("own-last", reviewer, 201, timed)


def try_many_callers(author):
    def shared(undo):
        return {"title": "T", "steps": [{"type": "step", **action(removes=["up"]), "undo": undo}]}

    send(author, "PUT", "/procedures/shared/revisions/1", shared([action(establishes=["up"])]), 201)
    calling = {"title": "T", "start": {"holds": ["up"]}, "safe_states": [{"name": "up", "holds": ["up"]}],
               "steps": [{"type": "call", "procedure": "shared"}]}
    with ThreadPoolExecutor(8) as pool:
        list(pool.map(lambda i: send(author, "PUT", f"/runbooks/r{i}/revisions/1", calling, 201),
                      range(CALLERS)))
    timed(author, "PUT", "/procedures/shared/revisions/2", shared([]), 201)
    assert wait_for_rechecks(author, "shared") == ["failed"] * CALLERS
    timed(author, "GET", "/runbooks?limit=200")


def log_in(name):
    return send(None, "POST", "/login", {"name": name, "password": PASSWORD})["token"]


@contextmanager
def running(**more):
    settings = {**os.environ, "ADMIN_NAME": "root", "ADMIN_PASSWORD": PASSWORD, **more}
    server = subprocess.Popen([os.environ["PROGRAM"]], env=settings, stdout=subprocess.PIPE)
    try:
        assert server.stdout.readline(), "the server didn't start"
        yield
    finally:
        server.terminate()
        server.wait()


def add_member(name, role):
    joined = send(None, "POST", "/join", {"name": name, "password": PASSWORD})
    send(log_in("root"), "PUT", f"/members/{joined['id']}/role", {"role": role}, 204)
    return joined["token"]


def wait_for_rechecks_to_stop(author, procedure):
    earlier = None
    while (callers := send(author, "GET", f"/procedures/{procedure}/callers")) != earlier:
        earlier = callers
        time.sleep(2)
    return [caller["status"] for caller in callers["callers"]]


def call(procedure, **fields):
    return {"type": "call", "procedure": procedure, **fields}


def ways_to_fill_memory():
    """Each is a number of callers, and steps for their procedure that make all their checks grow."""
    return [
        (80, heaviest()["steps"]),
        (2000, heaviest()["steps"][:5]),
        (300, [call("heavy")]),
        (600, [call("light", warning="w" * 2000)] * 199),
    ]


def try_filling_memory(number):
    """However the rechecks would fill memory, people can sign in, and take the change back."""
    os.environ["PORT"] = str(FIRST_PORT + number)
    callers, grown = ways_to_fill_memory()[number]
    small = [{"type": "step", **action()}]
    calling = {"title": "T", "start": {"holds": ["up"]}, "safe_states": [{"name": "up", "holds": ["up"]}],
               "steps": [call("p")]}

    def save(name, revision, steps):
        send(log_in("ann"), "PUT", f"/procedures/{name}/revisions/{revision}", {"title": "T", "steps": steps}, 201)

    settings = dict(DATA=f"small-machine-{number}", STET_MEMORY="256M")
    with running(**settings):
        author = add_member("ann", "author")
        for name, steps in [("p", small), ("light", small), ("heavy", heaviest()["steps"][:40])]:
            save(name, 1, steps)
        for i in range(callers):
            send(author, "PUT", f"/runbooks/r{i}/revisions/1", calling, 201)
        save("p", 2, grown)
        assert "rechecking" in wait_for_rechecks_to_stop(author, "p"), "they should be too large to fit"
        send(log_in("ann"), "GET", "/published")

    with running(**settings):
        wait_for_rechecks_to_stop(author, "p")
        save("p", 3, small)
        assert wait_for_rechecks(author, "p") == ["passed"] * callers


def main():
    with running():
        author, reviewer = add_member("ann", "author"), log_in("root")
        assert len(try_largest(author, reviewer, "heaviest", heaviest())["undo_steps"]) == 400
        assert len(try_largest(author, reviewer, "back-to-front", back_to_front())["undo_steps"]) == 400
        assert try_largest(author, reviewer, "hopeless", hopeless()) is None
        assert try_largest(author, reviewer, "many-groups", many_groups()) is None
        try_longest_incident(author)
        try_hardest_searches(author, reviewer)
        try_most_losses(author, reviewer)
        try_most_own_procedures(author, reviewer, add_member("sam", "reviewer"))
        try_many_callers(author)

    with ProcessPoolExecutor() as pool:
        list(pool.map(try_filling_memory, range(len(ways_to_fill_memory()))))


if __name__ == "__main__":
    main()
