#!/usr/bin/env python3
"""Changes a procedure so that its callers' checks need more memory than the built server has."""
from support.documents import call, calling, procedure
from support.hardest import LONGEST_WARNING, heaviest, long_step
from support.server import (add_member, log_in, run_side_by_side, running, save, send, wait_for_rechecks,
                            wait_for_rechecks_to_stop)

SMALL = [long_step([], warning=None)]


def ways_to_fill_memory():
    """Each is a number of callers, and steps for their procedure that make all their checks grow."""
    return [
        (80, heaviest()["steps"]),
        (2000, heaviest()["steps"][:5]),
        (300, [call("heavy")]),
        (600, [call("light", warning=LONGEST_WARNING)] * 199),
    ]


def sign_in_and_save(name, revision, steps):
    save(log_in("ann"), "procedures", name, procedure(steps), revision)


def try_growing(callers, grown):
    """However the rechecks would fill memory, people can sign in, and take the change back."""
    with running(STET_MEMORY="256M"):
        author = add_member("ann", "author")
        for name, steps in [("p", SMALL), ("light", SMALL), ("heavy", heaviest()["steps"][:40])]:
            sign_in_and_save(name, 1, steps)
        for i in range(callers):
            save(author, "runbooks", f"r{i}", calling("p"))
        sign_in_and_save("p", 2, grown)
        assert "rechecking" in wait_for_rechecks_to_stop(author, "p"), "they should be too large to fit"
        send(log_in("ann"), "GET", "/published")

    with running(STET_MEMORY="256M"):
        wait_for_rechecks_to_stop(author, "p")
        sign_in_and_save("p", 3, SMALL)
        assert wait_for_rechecks(author, "p") == ["passed"] * callers


if __name__ == "__main__":
    run_side_by_side([(try_growing, *way) for way in ways_to_fill_memory()])
