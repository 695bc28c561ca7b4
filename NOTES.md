# Notes

## Open questions about the spec
None.

## Rules that must always hold
1. Every step, in an edition or as the next in an incident, has checked ways back to a declared safe
   state, or a warning before it.
2. Neither a way back nor an incident ever tells me to run a step or an undo step whose requirements
   may be unmet, given the start and all that's been reported, however much of a failed step took
   effect.
3. What's published never changes. It keeps the exact revisions that it was checked with.
4. When a shared procedure changes, every runbook that calls it is rechecked, even through another
   procedure, and nothing is published on the strength of the old check.
5. Only a reviewer publishes, and they publish exactly what they reviewed.
6. In each new edition, a step that lacks a way back and loses something has an author's warning, on
   itself or on a call that it's in.
7. Each revision that a new edition uses, of the runbook or of a procedure, has been published by
   someone who didn't save it, in that edition or an earlier one.
8. An incident says `backed_out` only in a declared safe state.
9. An incident keeps its edition whatever changes later, and an accepted report is never changed or
   lost.
10. A skip is on the record, with who sent it and why. Its step is never taken as done, and an
    incident never tells me to undo it.
11. Drafts never take the room that's kept for incidents.

## Other rules
- Everyone on a server is in one team. Any author can revise any document.
- Nothing is deleted or withdrawn. A later edition replaces one, and an account loses its role.
- There's no storage quota. README.md gives the memory that's needed.
- An admin can change any role but their own.
- Nobody publishes a revision of a runbook that they saved, or a check that pins a procedure
  revision that they saved, however deep the call. That goes for admins too. The second refusal,
  `own_procedure`, comes after every other, and names the first such procedure that's called.
- A procedure revision doesn't stand in its author's way once an edition that someone else published
  pins it. That may be any runbook's edition, superseded or not, and however old.
- Only a runbook's latest revision and its published one have checks, are rechecked, and can be
  published. The published one can be published again once it's been rechecked.
- A call always means the procedure's latest revision. A procedure isn't checked by itself, since
  it has no start or safe states.
- Rechecks run in the background, just after the procedure is saved. Each has a new id, so a review
  of the earlier check no longer counts.
- A failed recheck leaves the edition published, and its readers are told.
- A save or an edition is counted at twice its size, so a large one is refused a little sooner than
  it has to be. One that frees at least that much is never refused for the sake of incidents.
- Any revision of a procedure counts as taking a change back while a caller's recheck is waiting.
- A failed step may have done any part of its work, unless it's atomic.
- A check takes undo steps to succeed.
- A way back is one series of undo steps, to one safe state, that works for every partial failure.
  It never asks the engineer to work out how far a step got.
- A failure can't change a condition that the step doesn't mention, or one that already had the
  value that the step gives it. So write a restart as a stop and a start.
- A way back undoes the latest step first, puts off an undo step that can't run yet, and stops at
  the first safe state. If that fails, it may reorder, repeat or leave out undo steps.
- That wider search first runs the undo steps that can spoil nothing and that nothing can spoil. It
  then undoes one group of the rest after another, the latest first, so one host is back before the
  next is touched. README.md says what a group is, and how much effort the search has.
- If that effort runs out, the usual order is tried once more, without the undo steps that can't
  help. Failing that, the step counts as having no way back.
- A runbook needn't start or end in a safe state. Its last step needs ways back like any other.
- The service finds where a warning is needed, and the author writes it. One is needed at each point
  of no return, and at each step past one that loses a condition.
- To find what a step loses, take it as done, and go once through its own undo steps in their
  written order, running each whose requirements are met at its turn. A condition is lost if the
  step removes it, it wasn't known to be absent before the step, and it isn't now known to hold.
- `unwarned_loss` problems follow all the others, in step order. `lost` gives each condition once,
  in the order of the step's `removes`.
- A check from before rule 6 keeps its status until a procedure's change has it made again, and so
  its edition keeps its standing. If it breaks that rule, publishing it gets `failed_check`, even if
  it's been published already. The message names the first step that breaks it.
- An author's warning is shown even if its step has a way back.
- Once its calls are expanded, a runbook may have 200 steps, 400 undo steps, 256 conditions and 200
  calls, nested 10 deep. One that's over a limit is only read, and only counts as a caller, as far
  as that limit.
- A runbook has 1 to 16 safe states, each of which names a condition. A step has up to 10 undo
  steps, and up to 16 conditions in each of its lists.
- A name is 1 to 64 of `a-z`, `0-9`, `-` and `_`. A title may take 200 bytes, an instruction or a
  warning 2,000, and a document 5 MiB. Text needs a visible character, and can't have control
  characters, apart from tabs and, outside a title, line feeds. An unknown field is refused.

## Other rules for incidents
- An incident takes the edition's `start`, and each report, on trust.
- A report is refused with 400 first, then 404, `not_next` and `not_allowed`, even on a closed
  incident. Only `observed` may have `holds` or `absent`. They may repeat a name, and between them
  take up to 256, which is as many conditions as an edition can have.
- A report is shown as it was sent, so a list or a note that was left out stays out. `by` is the
  member's name.
- A step that has failed counts as begun from then on, unless it's atomic or it's been seen to have
  changed nothing. Until it's done, the edition's own way back is its `if_it_fails`, even after a
  retry.
- A step has been seen to have changed nothing once each condition that it would have changed has
  been observed, since its latest failure and before any backing out, to be as it was before its
  first try. There has to be such a condition, and each has to have been known then, if only from an
  earlier step's observation.
- A step that a later one needs can't be skipped, even if that one would be skipped too.
- To allow a skip, the later steps' requirements are tried from what's known now, taking each of
  those steps as done in its turn. A skip that only costs a later step its way back is allowed.
- After a skip, the edition's own way back stands only if it still works and undoes no skipped step.
  Otherwise the service looks for one. A step that's just been skipped offers its `once_done`.
- After a skip or an observation, the step that's `next` shows the ways back that the incident would
  give if it failed or was done, with the `mark` and the automatic warning that go with those (rules
  1, 2 and 10). It's `past_no_return` only if an earlier step has been done, and there's no way back
  now, which may be because this step has already failed.
- `done` is allowed at once after the failure of something that has no effects.
- Backing out by a way that has no undo steps makes an incident `backed_out` at once. Once it has
  begun to back out, an incident never goes forward again.
- After a failed undo step, a way back that repeats nothing comes first. Failing that, a way keeps
  only the repeats that it needs to reach its safe state. Any set of them that it would work
  without, such as a stop and a start, goes, whatever lies between them. README.md has the limit.
- In a way that an incident has searched for, an undo step that comes twice is a repeat too.
- An incident's search for a way back has the effort of a whole check. If it gives up, `way_back` is
  null.
- An incident that has 2,000 reports still shows its `next` and its `way_back`.
- Both lists of incidents are in the order that they were started.
