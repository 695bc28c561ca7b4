# Reviews

## 2027-01-09, after `skip`
I found one bug. All of this was seen on the built server.

### What I tried
- About 15,000 drawn runbooks of up to 7 steps, and 59,000 incidents on them with every type of
  report but `close`, against a model of my own that tries every order of undo steps. Conditions,
  statuses, `next`, `allowed` and the ways back all agreed.
- Rolling upgrades of 2 to 39 hosts, with a skip or a failed undo step, and test/largest_skips.py.
- Odd notes, names and numbers, repeated and misspelled fields, and paging.
- A stranger, a repeat, 16 callers at once, a new password, and kills while reports were being sent.
- A nested procedure that was broken and mended, with a kill after each change.
- Data behind a link, which opens, and data that's cut short or in use, which is refused.

### Bug: skipping a notice takes away a long rolling upgrade's way back
**Input.** Publish this runbook, with the middle five steps for each host N from 1 to 18 in turn. At
its start and in its one safe state, every `pool-N` and `up-N` holds, and `notice` and every `new-N`
are absent. It has 92 steps and no point of no return.

| Step | Requires | Effect | Its undo step requires | Its undo step's effect |
|-|-|-|-|-|
| `notify` | | establishes `notice` | | removes `notice` |
| `drain-N` | | removes `pool-N` | `up-N` | establishes `pool-N` |
| `stop-N` | not `pool-N` | removes `up-N` | | establishes `up-N` |
| `upgrade-N` | not `up-N` | establishes `new-N` | not `up-N` | removes `new-N` |
| `start-N` | | establishes `up-N` | not `pool-N` | removes `up-N` |
| `rejoin-N` | `up-N` | establishes `pool-N` | | removes `pool-N` |
| `all-clear` | | removes `notice` | | establishes `notice` |

Start an incident, and send `skip` and then `done` 90 times. The `way_back` is U91 down to U2. Send
`done` once more, for `all-clear`, which changes no condition.

**The right answer** is that same way back, with `back_out` allowed. Nothing has changed, and it
still replays. Skipping a notice is the ticket's own example.

**What it did.** It marked `all-clear` as a `point_of_no_return`. After it, `way_back` was null, and
`back_out` got 409 `not_allowed`. With 17 hosts, or with no skip, there's a way back.

It's worse with 28 hosts, and `all-clear` just after the first. After the same skip, every step from
92 to 142 is shown as at or past a point of no return. If step 100 (`upgrade-20`) fails, `way_back`
is null with that host down, though U100 down to U2, without U7, works.

NOTES.md lets a search give up, but README.md warned of that only if dozens of undo steps depend on
one another. Here each host's five depend on no other's, and nothing in the reply says that a way
may exist. The check has the same limit. With 17 hosts, and a `notify` that has no effect or undo
step, `all-clear` gets a false `missing_warning`, though that does say `search_gave_up`.

### For the owner to decide
These follow the rules as they're written, but could hurt someone.
1. **After a skipped backup, the way back can still be to restore it.** If the undo step doesn't list
   the backup in its `requires`, the destructive step stays `recoverable`, with no warning. Authors
   had no need to list it before `skip`, and no check asks them to. Should `skip` warn of that?
2. **A skip can make a loss permanent with no author's warning.** Skip a backup that two later undo
   steps require. The skip is accepted, the first of those steps gets only the general warning of a
   point of no return, and the second only "You are past a point of no return". An edition couldn't
   be published like that (rule 6). Should the warnings say what will be lost?
3. **A way back can do what the skipped step would have done.** Take `mute`, `deploy` and `unmute`,
   whose undo step mutes again, with a safe state that doesn't mention `muted`. After `skip`, `done`,
   `done`, backing out mutes alerts that were never muted, and ends there as `backed_out`.
4. **A mistaken report can't be taken back.** After `observed` says that a backup holds, saying that
   it's absent gets `not_allowed`. Nothing reverses a `done`, a `skip` or a `close` either.
5. **A check that failed can be reported `done` at once,** with no retry and no note, if it has no
   effects, as with "verify the backup". A `skip` would need a note, and is refused there.
6. **A notice can't be skipped if its all-clear requires it,** and the refusal doesn't say why. This
   is the open question in NOTES.md.
7. **Drafts can stop an incident.** Once one author's drafts had filled memory, an open incident's
   next report and a new incident both got 507. Nothing can be deleted to make room. Editions could
   still be read. Should incidents have room kept for them?
