#!/usr/bin/env python3
"""Makes the largest incident that the limits allow, whose reply is about 40 MB, and closes it.

After `stet build`, run it in an empty folder, with PROGRAM and PORT set. It takes a few minutes.
"""
import sys
from pathlib import Path

sys.path.insert(0, str(Path(__file__).resolve().parent.parent / "test"))
from support.hardest import conditions, long_step, wide_runbook
from support.server import Incident, add_member, log_in, publish, running, save


def reports():
    """Each failure leaves 32 conditions unknown, and each is then observed by itself, 256 times."""
    while True:
        yield "failed", {}
        for field, first in [("holds", 0), ("absent", 200)]:
            for name in conditions(first, 16):
                yield "observed", {field: [name] * 256}
        yield "retry", {}


def main():
    with running(STET_MEMORY="512M"):
        author = add_member("ann", "author")
        steps = [long_step([], removes=conditions(0, 16), establishes=conditions(200, 16))]
        document = wide_runbook(conditions(0, 200), [], conditions(100, 1), steps)
        publish(log_in("root"), save(author, "runbooks", "wide", document))

        incident = Incident(author, "wide")
        for _, (kind, fields) in zip(range(2000), reports()):
            incident.report(kind, note='"' * 2000, **fields)
        incident.close()


if __name__ == "__main__":
    main()
