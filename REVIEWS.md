# Reviews

## 2027-01-09, after `skip`
I found one bug. All of this was seen on the built server.

### What I tried
- About 15,000 drawn runbooks of up to 7 steps, and 59,000 incidents on them with every type of
  report but `close`, against a model of my own that tries every order of undo steps. Conditions,
  statuses, `next`, `allowed` and the ways back all agreed.
- Rolling upgrades of 2 to 39 hosts, with a skip or a failed undo step, and test/largest_skips.py.
- Odd notes, names and numbers, repeated and misspelled fields, and paging.
- A stranger, a repeat, 16 callers at once, a new password, and kills while reports were being sent.
- A nested procedure that was broken and mended, with a kill after each change.
- Data behind a link, which opens, and data that's cut short or in use, which is refused.

### Bug: skipping a notice takes away a long rolling upgrade's way back
**Input.** Publish this runbook, with the middle five steps for each host N from 1 to 18 in turn. At
its start and in its one safe state, every `pool-N` and `up-N` holds, and `notice` and every `new-N`
are absent. It has 92 steps and no point of no return.

| Step | Requires | Effect | Its undo step requires | Its undo step's effect |
|-|-|-|-|-|
| `notify` | | establishes `notice` | | removes `notice` |
| `drain-N` | | removes `pool-N` | `up-N` | establishes `pool-N` |
| `stop-N` | not `pool-N` | removes `up-N` | | establishes `up-N` |
| `upgrade-N` | not `up-N` | establishes `new-N` | not `up-N` | removes `new-N` |
| `start-N` | | establishes `up-N` | not `pool-N` | removes `up-N` |
| `rejoin-N` | `up-N` | establishes `pool-N` | | removes `pool-N` |
| `all-clear` | | removes `notice` | | establishes `notice` |

Start an incident, and send `skip` and then `done` 90 times. The `way_back` is U91 down to U2. Send
`done` once more, for `all-clear`, which changes no condition.

**The right answer** is that same way back, with `back_out` allowed. Nothing has changed, and it
still replays. Skipping a notice is the ticket's own example.

**What it did.** It marked `all-clear` as a `point_of_no_return`. After it, `way_back` was null, and
`back_out` got 409 `not_allowed`. With 17 hosts, or with no skip, there's a way back.

It's worse with 28 hosts, and `all-clear` just after the first. After the same skip, every step from
92 to 142 is shown as at or past a point of no return. If step 100 (`upgrade-20`) fails, `way_back`
is null with that host down, though U100 down to U2, without U7, works.

NOTES.md lets a search give up, but README.md warned of that only if dozens of undo steps depend on
one another. Here each host's five depend on no other's, and nothing in the reply says that a way
may exist. The check has the same limit. With 17 hosts, and a `notify` that has no effect or undo
step, `all-clear` gets a false `missing_warning`, though that does say `search_gave_up`.

### For the owner to decide
These follow the rules as they're written, but could hurt someone.
1. **After a skipped backup, the way back can still be to restore it.** If the undo step doesn't list
   the backup in its `requires`, the destructive step stays `recoverable`, with no warning. Authors
   had no need to list it before `skip`, and no check asks them to. Should `skip` warn of that?
2. **A skip can make a loss permanent with no author's warning.** Skip a backup that two later undo
   steps require. The skip is accepted, the first of those steps gets only the general warning of a
   point of no return, and the second only "You are past a point of no return". An edition couldn't
   be published like that (rule 6). Should the warnings say what will be lost?
3. **A way back can do what the skipped step would have done.** Take `mute`, `deploy` and `unmute`,
   whose undo step mutes again, with a safe state that doesn't mention `muted`. After `skip`, `done`,
   `done`, backing out mutes alerts that were never muted, and ends there as `backed_out`.
4. **A mistaken report can't be taken back.** After `observed` says that a backup holds, saying that
   it's absent gets `not_allowed`. Nothing reverses a `done`, a `skip` or a `close` either.
5. **A check that failed can be reported `done` at once,** with no retry and no note, if it has no
   effects, as with "verify the backup". A `skip` would need a note, and is refused there.
6. **A notice can't be skipped if its all-clear requires it,** and the refusal doesn't say why. This
   is the open question in NOTES.md.
7. **Drafts can stop an incident.** Once one author's drafts had filled memory, an open incident's
   next report and a new incident both got 507. Nothing can be deleted to make room. Editions could
   still be read. Should incidents have room kept for them?

## 2027-01-09, a second review of the same code
I found one more bug, and the one above is still open. All of this was seen on the built server.

### What I tried
- Whether a way back needs each undo step that it repeats. About 69,000 ways after a failed undo
  step, on drawn runbooks of up to 4 steps, were fine. The bug took a longer one, written by hand.
- 12 callers revising nested procedures and publishing at once, with 5 kills. All 4,825 editions that
  were acknowledged had the plan and the revisions that were reviewed, and no check was left outdated.
- 200 runbooks that call the largest procedure: their lists, reports during their rechecks, and a
  kill during those. Also three more of the hardest searches. No request that I timed took 0.2 s.
- A restart with memory full, after about 6,000 editions in 512 MB. Reading, signing in and taking
  away a role still worked.
- Idempotency keys, the limits on calls, odd members' names and ids, odd text and misplaced fields in
  documents, the printout, and saving a revision again as it was read.

### Bug: after a failed undo step, the way back stops a healthy database for nothing
**Input.** Publish this runbook. At its start and in its one safe state, `agent` and `db` hold, and
`new-config` is absent. It has no point of no return.

| Step | Requires | Effect | Undo step | That requires | Its effect |
|-|-|-|-|-|-|
| 1 `stop-agent` | | removes `agent` | U1 `start-agent` | | establishes `agent` |
| 2 `configure` | not `agent` | establishes `new-config` | U2 `unconfigure` | not `agent` | removes `new-config` |
| 3 `start-agent` | | establishes `agent` | U3 `stop-agent` | | removes `agent` |
| 4 `stop-db`, atomic | | removes `db` | U4 `start-db` | not `db` | establishes `db` |
| 5 `stop-agent` | | removes `agent` | U5 `start-agent` | | establishes `agent` |
| 6 `start-agent` | | establishes `agent` | U6 `stop-agent` | | removes `agent` |
| 7 `start-db` | | establishes `db` | U7 `stop-db` | | removes `db` |

Start an incident. Send `done` 7 times, `back_out`, `done` 6 times, and `failed`, which is for U1.
Now `db` holds, `new-config` is absent, and only `agent` is unknown.

**The right answer** is a `way_back` of `[5]`. README.md says that the service repeats an undo step
"only if the way needs it". NOTES.md says that a way keeps only the repeats that it needs, and that
"a stop and a start" that it would work without go too. U5 requires nothing, and is enough by itself.

**What it did.** It gave `[7, 5, 4]`: stop the database, start the agent, and start the database.
After `back_out`, `next` was `stop-db`. I did that and reported that U5 failed, as U1 had. The
database was then down, and `way_back` was null. With `stop-db` moved to just before `start-db`, or
without U4's requirement, it rightly gives just the one undo step.

### For the owner to decide
These follow the rules as they're written, but could hurt someone. They're numbered on from above.

8. **Backing out can undo nothing, and still say `backed_out`.** Declare both the old version and
   the new one safe, and give `deploy` a `roll-back` undo step. Once `deploy` is done, `back_out`
   gives `backed_out` at once, with the new version in place. There's no way to ask for the other
   safe state. Should an engineer be able to choose one?
9. **An undo step can destroy something with no warning.** If `restore` removes `orders`, which no
   safe state names, its step is `recoverable` and the check passes. An undo step can't have a
   `warning`, and rule 6 only looks at steps.
10. **I'm told to restore after seeing that nothing changed.** `migrate` fails, and `observed` shows
    that the system is still in its safe state. The way back is still `restore`, and `back_out`
    makes that next. Should an observation shorten the edition's way?
11. **Any warning on a call covers whatever the procedure later gains.** A call says "This takes ten
    minutes", and its procedure gains a `wipe` with no undo step. The recheck passes, and `callers`
    says `passed`. The step has only that warning and the automatic one, for a reviewer to notice.
12. **After an observation, the real point of no return can be shown as already past.** Step 1's
    undo step requires a `snapshot` that `start` doesn't mention. Step 1 fails, the engineer
    observes the snapshot, and the retry works. Steps 2 and 3 each say "You are past a point of no
    return", beside a `way_back` that works until step 3 deletes the snapshot.
13. **Only the latest undo step to fail can be tried again.** With two that each bring a service up,
    fail the first, back out by the second, and fail that. `way_back` is null, and the first is
    never offered again, though it requires nothing.
14. **Accounts aren't people.** An admin can join under a second name, make that a reviewer, and
    publish their own work. A stranger can join as `аnn`, with a Cyrillic `а`, which looks just like
    `ann` in the list from which an admin gives roles.
