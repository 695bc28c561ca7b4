# Notes

## Open questions about the spec
None.

## Rules that must always hold
1. Every step, in an edition or as the next in an incident, has checked ways back to a declared safe
   state, or a warning before it.
2. Neither a way back nor an incident ever tells me to run a step or an undo step whose requirements
   may be unmet, given the start and all that's been reported, however much of a failed step took
   effect.
3. What's published never changes. It keeps the exact revisions that it was checked with.
4. When a shared procedure changes, every runbook that calls it is rechecked, even through another
   procedure, and nothing is published on the strength of the old check.
5. Only a reviewer publishes, and they publish exactly what they reviewed.
6. In each new edition, a step that lacks a way back and loses something has an author's warning, on
   itself or on a call that it's in.
7. Each revision that a new edition uses, of the runbook or of a procedure, has been published by
   someone who didn't save it, in that edition or an earlier one.
8. An incident says `backed_out` only in a declared safe state.
9. An incident keeps its edition whatever changes later, and an accepted report is never changed or
   lost.
10. A skip is on the record, with who sent it and why. Its step is never taken as done, and an
    incident never tells me to undo it.
11. Drafts never take the room that's kept for incidents.

## Other rules
These are the ones that neither SPEC.md nor README.md gives.

### Members and documents
- Everyone on a server is in one team, and any author can revise any document.
- An admin can change any role but their own. An account can lose its role, but isn't deleted.
- An edition can't be withdrawn, but a later one supersedes it.
- Signing out ends only that session, and a new password ends all the earlier ones.
- A call always means the procedure's latest revision. A procedure isn't checked by itself.
- Once its calls are expanded, a runbook may have 200 steps, 400 undo steps, 256 conditions and 200
  calls, nested 10 deep. One that's over a limit is only read, and only counts as a caller, as far
  as that limit.
- A runbook has 1 to 16 safe states, each of which names a condition. A step has up to 10 undo
  steps, and up to 16 conditions in each of its lists.
- A name is 1 to 64 of `a-z`, `0-9`, `-` and `_`. A title may take 200 bytes, an instruction or a
  warning 2,000, and a document 5 MiB. Text needs a visible character, and can't have control
  characters, apart from tabs and, outside a title, line feeds. An unknown field is refused.
- A save or an edition is counted at twice its size, so a large one is refused a little sooner than
  it has to be. One that frees at least that much is never refused for the sake of incidents.

### Checks and publishing
- Only a runbook's latest revision and its published one have checks, are rechecked, and can be
  published. The published one can be published again once it's been rechecked.
- `own_procedure` comes after every other refusal, and names the first such procedure that's called.
- A failure can't change a condition that already had the value that the step gives it. So write a
  restart as a stop and a start.
- A runbook needn't start or end in a safe state. Its last step needs ways back like any other.
- An author's warning is shown even if its step has a way back.
- To find what a step loses, take it as done, and go once through its own undo steps in their
  written order, running each whose requirements are met at its turn. A condition is lost if the
  step removes it, it wasn't known to be absent before the step, and it isn't now known to hold.
- `unwarned_loss` problems follow all the others, in step order. `lost` gives each condition once,
  in the order of the step's `removes`.
- A stored check that says `passed` but breaks rule 6 gets `failed_check` when it's published, even
  if it has been already. The message names the first step that breaks it.

### Which way back is chosen
- A way back is one series of undo steps, to one safe state, that works for every partial failure.
- It undoes the latest step first, puts off an undo step that can't run yet, and stops at the first
  safe state. If that fails, it may reorder, repeat or leave out undo steps.
- That wider search first runs the undo steps that can spoil nothing and that nothing can spoil. It
  then undoes one group after another, the latest first, so one host is back before the next is
  touched. If it gives up, the usual order is tried once more, without the undo steps that can't
  help. Failing that, the step counts as having no way back.
- In an incident, a way that repeats nothing comes first. An undo step that comes twice in a way
  that it has searched for counts as a repeat too.
- A step that has failed counts as begun, unless it's atomic or it's been seen to have changed
  nothing. Until it's done, the edition's own way back is its `if_it_fails`, even after a retry.
- To see that a step changed nothing, only what's observed since its latest failure counts. What was
  known before its first try may come from an earlier step's observation.
- After a skip, the edition's own way back stands only if it still works and undoes no skipped step.
  A step that's just been skipped offers its `once_done`.

### Incidents
- A report is refused with 400 first, then 404, `not_next` and `not_allowed`, even on a closed
  incident. Only `observed` may have `holds` or `absent`. They may repeat a name, and between them
  take up to 256.
- A report is shown as it was sent, so a list or a note that was left out stays out. `by` is the
  member's name.
- To allow a skip, the later steps' requirements are tried from what's known now, taking each of
  those steps as done in its turn, even one that would be skipped too.
- After a skip or an observation, the next step is `past_no_return` only if an earlier step has been
  done, and there's no way back now, which may be because this step has already failed.
- `done` is allowed at once after the failure of something that has no effects.
- Backing out by a way that has no undo steps makes an incident `backed_out` at once. Once it has
  begun to back out, an incident never goes forward again.
- An incident that has 2,000 reports still shows its `next` and its `way_back`.
- Both lists of incidents are in the order that they were started.
