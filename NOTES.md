# Notes

## Open questions about the spec
- **Who writes the warning at a point of no return?** Here the service finds the point, and the
  author has to write the warning. Otherwise the check fails. A warning that the service made up
  couldn't say what's about to be lost, and a procedure could lose its undo step unnoticed.
- **What has a failed step done?** Here, any part of what it establishes and removes, and nobody
  knows which. If its author marks it `atomic`, it has done nothing.
- **May a reviewer publish their own work?** Here, not a revision of a runbook that they saved. They
  may publish one that calls a procedure of theirs, or a team of two could get stuck. So a reviewer
  can rewrite a procedure, and publish its callers again, with nobody else having read the new steps.
- **Should a runbook stay published once a changed procedure makes its recheck fail?** Here it does,
  since it still has the revisions that passed. Its readers are told about the recheck.
- **Should one warning cover every step until there's a way back again?** Here it does. So if a
  runbook starts in an unsafe state, its harmless first step is the point of no return, and a later
  step that destroys data needs no warning from its author. Each such step could need its own.
- **What if an undo step fails?** Here they're taken to succeed, so the engineer is told nothing
  about that. A failure could be tried at each of them too.
- **How much may an author store?** Here there's no quota, and nothing is deleted. A runbook of 200
  bytes that calls the largest procedure takes over 5 MB, so about 65 of them fill a 512 MB server,
  and saves then get 507. There could be a quota, or checks and editions could be kept on disk.

## Rules that must always hold
1. Every published step has a checked way back to a declared safe state, or a warning before it.
2. A way back never tells me to run a step whose requirements are unmet, however much of the failed
   step took effect.
3. What's published never changes. It keeps the exact revisions that it was checked with.
4. When a shared procedure changes, every runbook that calls it is rechecked, even through another
   procedure, and nothing is published on the strength of the old check.
5. Only a reviewer publishes, and they publish exactly what they reviewed.

## Other rules
- Everyone on a server is in one team. Any author can revise any document.
- Nothing is deleted or withdrawn. A later edition replaces one, and an account loses its role.
- An admin can change any role but their own.
- Only a runbook's latest revision and its published one have checks, are rechecked, and can be
  published. The published one can be published again once it's been rechecked.
- A call always means the procedure's latest revision. A procedure isn't checked by itself, since
  it has no start or safe states.
- Rechecks run in the background, just after the procedure is saved. Each has a new id, so a review
  of the earlier check no longer counts.
- Once memory is nearly 70% full, a recheck that would make its check larger stays `rechecking`
  until there's room. That leaves enough to sign in, and to take the procedure's change back.
- A way back is one series of undo steps, to one safe state, that works for every partial failure.
  It never asks the engineer to work out how far a step got.
- A failure can't change a condition that the step doesn't mention, or one that already had the
  value that the step gives it. So write a restart as a stop and a start.
- A way back undoes the latest step first, puts off an undo step that can't run yet, and stops at
  the first safe state. If that fails, it may reorder, repeat or leave out undo steps.
- That wider search first runs the undo steps that can spoil nothing and that nothing can spoil. It
  has a fixed effort for the rest. If it gives up, the step counts as having no way back, and a
  `missing_warning` says `search_gave_up`.
- A runbook needn't start or end in a safe state. Its last step needs ways back like any other.
- An author's warning is shown even if its step has a way back.
- Once its calls are expanded, a runbook may have 200 steps, 400 undo steps, 256 conditions and 200
  calls, nested 10 deep. One that's over a limit is only read, and only counts as a caller, as far
  as that limit.
- A runbook has 1 to 16 safe states, each of which names a condition. A step has up to 10 undo
  steps, and up to 16 conditions in each of its lists.
- A name is 1 to 64 of `a-z`, `0-9`, `-` and `_`. A title may take 200 bytes, an instruction or a
  warning 2,000, and a document 5 MiB. Text needs a visible character, and can't have control
  characters, apart from tabs and, outside a title, line feeds. An unknown field is refused.
