"""The largest and hardest runbooks that the limits allow."""
from .documents import action, runbook, step

LONGEST_NAME = "n" * 64
LONGEST_INSTRUCTION = "i" * 2000
LONGEST_WARNING = "w" * 2000


def condition(number):
    return f"c{number}".rjust(64, "x")


def conditions(first, count):
    return [condition(number) for number in range(first, first + count)]


def long_action(**fields):
    return action(LONGEST_NAME, LONGEST_INSTRUCTION, **fields)


def long_step(undo, warning=LONGEST_WARNING, **fields):
    return step(LONGEST_NAME, LONGEST_INSTRUCTION, warning=warning, undo=undo, **fields)


def wide_runbook(holds, absent, safe, steps):
    """It has 16 safe states. Only the last can be reached, so that all of them are looked at."""
    others = [{"name": f"s{i}", "holds": safe + [condition(255)]} for i in range(15)]
    return runbook({"holds": holds, "absent": absent}, steps, others + [{"name": "safe", "holds": safe}],
                   "t" * 200)


def heaviest():
    """Every list is full, and every way back runs every undo step."""
    full = dict(requires=conditions(200, 16), requires_absent=conditions(216, 16),
                establishes=conditions(200, 16))
    steps = [long_step([long_action(**full, removes=conditions(216, 16)),
                        long_action(**{**full, "establishes": conditions(i, 1) + conditions(200, 15)},
                                    removes=conditions(216, 16))],
                       **full, removes=conditions(i, 1) + conditions(216, 15)) for i in range(200)]
    return wide_runbook(conditions(0, 216), conditions(216, 40), conditions(0, 216), steps)


def back_to_front():
    """Each undo step waits for the one before it, so that a pass runs only one."""
    steps = [long_step([long_action(requires=conditions(i, 1), establishes=conditions(i + 1, 1))] * 2,
                       removes=conditions(i + 1, 1)) for i in range(200)]
    return wide_runbook(conditions(0, 255), [], conditions(0, 201), steps)


def hopeless():
    """The first step's undo steps spoil each other, so every search runs until it gives up."""
    a, b = conditions(250, 1), conditions(251, 1)
    steps = [long_step([long_action(establishes=a, removes=b), long_action(establishes=b, removes=a)],
                       removes=a + b)]
    steps += [long_step([long_action(establishes=conditions(i, 1)),
                         long_action(establishes=conditions(i, 1), removes=conditions(i - 1, 1))],
                        removes=conditions(i, 1)) for i in range(1, 200)]
    return wide_runbook(conditions(0, 255), [], conditions(0, 255), steps)


def many_groups():
    """Each pair of steps is a group of its own, and the first step spoils every safe state."""
    seesaw = [long_action(establishes=conditions(200, 1), removes=conditions(201, 1)),
              long_action(establishes=conditions(201, 1), removes=conditions(200, 1))]
    steps = [long_step(seesaw + [long_action(establishes=conditions(202, 16), removes=conditions(200, 2))],
                       removes=conditions(200, 16))]
    for i in range(0, 198, 2):
        a, b = conditions(i, 1), conditions(i + 1, 1)
        steps += [long_step([long_action(requires_absent=b, establishes=a), long_action(removes=b)], removes=a),
                  long_step([long_action(establishes=b), long_action(removes=a)], removes=b)]
    steps.append(long_step([]))
    document = wide_runbook(conditions(0, 220), [], conditions(0, 1), steps)

    # The pairs tell the safe states apart, so each has to be ruled out by itself.
    document["safe_states"] = [
        {"name": f"s{i}", "absent": conditions(2 * i, 1),
         "holds": [name for name in conditions(0, 202) if name != condition(2 * i)]} for i in range(16)]
    return document


def past_no_return(undo_requires):
    """It's never safe, and only its first step has a warning. Each removes all that a step can."""
    halves = [conditions(0, 16), conditions(16, 16)]
    steps = [long_step([long_action(requires=undo_requires, establishes=halves[i % 2])] * 2,
                       warning=None, removes=halves[i % 2], establishes=halves[1 - i % 2])
             for i in range(200)]
    steps[0]["warning"] = LONGEST_WARNING
    return wide_runbook(conditions(0, 254), [], conditions(0, 255), steps)
