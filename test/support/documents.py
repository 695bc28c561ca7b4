"""Writes runbooks and procedures."""


def action(name, instruction=None, **fields):
    return {"name": name, "instruction": instruction or f"Do {name}.", **fields}


def step(name, instruction=None, **fields):
    return {"type": "step", **action(name, instruction, **fields)}


def call(name, **fields):
    return {"type": "call", "procedure": name, **fields}


def procedure(steps):
    return {"title": "A procedure", "steps": steps}


def runbook(start, steps, safe_states=None, title="A runbook"):
    """Unless it's given others, its one safe state is `normal`, which says the same as its start."""
    return {"title": title, "start": start, "safe_states": safe_states or [{"name": "normal", **start}],
            "steps": steps}


def calling(*names, **fields):
    """A runbook that only calls these procedures."""
    return runbook({"holds": ["up"]}, [call(name, **fields) for name in names])
