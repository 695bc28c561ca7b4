# Runbooks With a Way Back

An HTTP service that publishes emergency procedures only after checking that someone can recover
from a failure at each step. SPEC.md is the brief, and NOTES.md has the rules.

Authors draft steps that require, establish or remove named conditions, with undo steps and calls
to shared procedures. The service tries a failure at each step, builds the way back to a safe
state, and marks the points of no return. A reviewer publishes the result. Changing a procedure
rechecks every runbook that calls it, and leaves what's published as it was. During an incident, the
service follows what an engineer reports, and says what's next.

## Running it

    stet build
    ADMIN_NAME=root ADMIN_PASSWORD='a long password' tmp/main

It listens on 127.0.0.1:8080 and keeps its data in data/. `HOST`, `PORT` and `DATA` change those,
and `HOSTS` lists the names that it answers to. The two `ADMIN_` settings make the first account.

All of the data is held in memory, whose limit `STET_MEMORY` sets. Give it at least 128 MB. Each
check and each edition has its own copy of its procedures' steps, which may take up to about 10 MB.
There's no quota, and nothing is deleted, so allow for every revision and edition that you'll ever
save. A limit of 512 MB holds about 5,000 published runbooks of 20 short steps, or about 20 that
call the largest procedure there can be.

**5% of the limit is kept for incidents, and at least 32 MB.** That's enough to start one and send
it 2,000 reports with the longest notes. Data may take 75% of the limit in all, and each kind of
write stops at its own point on the way there:

| What stops | Where | With 512 MB | Then it |
|-|-|-|-|
| A recheck that would make its check larger | 24 MB short of the room that's kept | 328 MB | Stays `rechecking` until there's room |
| Saving and publishing | 16 MB short of it | 336 MB | Gets 507, or 503 if it's large |
| Saving a procedure whose callers' rechecks are waiting, as to take a change back | At it | 352 MB | The same |
| Incidents and their reports | At 75% | 384 MB | The same |

People can sign in even then. Incidents may use up their room, and closing one doesn't free it. If
an earlier build has already filled that room with drafts, raise `STET_MEMORY`.

This session needs curl and Python. Ann joins, and the admin makes her an author:

```sh
URL=http://127.0.0.1:8080
field() { python3 -c "import json, sys; print(json.load(sys.stdin)['$1'])"; }
as() { token=$1; path=$2; shift 2; curl -s -H "Authorization: Bearer $token" "$URL$path" "$@"; }

ROOT=$(curl -s $URL/login --json '{"name": "root", "password": "a long password"}' | field token)
JOINED=$(curl -s $URL/join --json '{"name": "ann", "password": "another long password"}')
ANN=$(echo "$JOINED" | field token)
as $ROOT /members/$(echo "$JOINED" | field id)/role -X PUT --json '{"role": "author"}'
```

She writes a shared procedure, and a runbook that calls it:

```sh
as $ANN /procedures/drain/revisions/1 -X PUT --json '{
  "title": "Drain traffic",
  "steps": [{"type": "step", "name": "drain", "instruction": "Take the host out of the pool.",
    "requires": ["serving"], "removes": ["serving"],
    "undo": [{"name": "undrain", "instruction": "Put the host back in the pool.",
      "requires": ["db-up"], "establishes": ["serving"]}]}]}'

as $ANN /runbooks/full-disk/revisions/1 -X PUT --json '{
  "title": "Free a full database disk",
  "start": {"holds": ["serving", "db-up", "old-logs"]},
  "safe_states": [{"name": "as-before", "holds": ["serving", "old-logs"]},
                  {"name": "fixed", "holds": ["serving"], "absent": ["old-logs"]}],
  "steps": [
    {"type": "call", "procedure": "drain"},
    {"type": "step", "name": "stop-db", "instruction": "Stop the database.",
     "requires_absent": ["serving"], "removes": ["db-up"],
     "undo": [{"name": "start-db", "instruction": "Start the database.", "establishes": ["db-up"]}]},
    {"type": "step", "name": "purge", "instruction": "Delete the old logs.",
     "requires_absent": ["db-up"], "removes": ["old-logs"],
     "warning": "Logs that are half deleted cannot be replayed."},
    {"type": "step", "name": "resume", "instruction": "Start the database, and rejoin the pool.",
     "establishes": ["db-up", "serving"]}]}'
```

A reviewer reads the check and publishes it by its id. Then any reader can have the runbook:

```sh
CHECK=$(as $ROOT /runbooks/full-disk/revisions/1/check | field check)
as $ROOT /runbooks/full-disk/revisions/1/publish --json "{\"check\": \"$CHECK\"}"
as $ANN /published/full-disk/text
```

Part of that is:

    STEP 2: stop-db
      Requires: not serving
      | Stop the database.
      Afterward: not db-up
      If it fails: run U2, U1 to reach safe state as-before.
      To back out once it's done: run U2, U1 to reach safe state as-before.

    STEP 3: purge
      WARNING: This is a point of no return. Once you begin, there may be no way back.
      WARNING: Logs that are half deleted cannot be replayed.

## An incident
An engineer starts one on the latest edition, and sends numbered reports. Here `drain` works and
`stop-db` fails:

```sh
report() { as $ANN /incidents/1/reports/$1 -X PUT --json "$2"; echo; }

as $ANN /incidents --json '{"runbook": "full-disk", "edition": 1}'
report 1 '{"type": "done"}'
report 2 '{"type": "failed", "note": "It hung."}'
```

Each reply is the whole incident, which is now:

```json
{"id": 1, "runbook": "full-disk", "edition": 1, "standing": "current", "closed": false,
 "status": "failed", "next": null,
 "conditions": {"holds": ["old-logs"], "absent": ["serving"], "unknown": ["db-up"]},
 "way_back": {"undo_steps": [2, 1], "safe_state": "as-before"},
 "allowed": ["retry", "observed", "back_out", "close"],
 "reports": [{"type": "done", "step": 1, "by": "ann", "at": "…"},
             {"type": "failed", "note": "It hung.", "step": 2, "by": "ann", "at": "…"}]}
```

She looks, finds that the database is down, and decides to back out:

```sh
report 3 '{"type": "observed", "absent": ["db-up"]}'
report 4 '{"type": "back_out"}'  # next is {"undo_step": …}, which is U2, start-db
report 5 '{"type": "done"}'      # next is U1, undrain
report 6 '{"type": "done"}'      # status is backed_out
report 7 '{"type": "close"}'
```

| Report | Allowed | What it does |
|-|-|-|
| `done` | While something's next, or while `failed` once all the effects of what failed are known to be in place | Goes on, until it's `finished` or `backed_out` |
| `failed` | While something's next | Makes its effects unknown, unless it's an atomic step. An undo step never is |
| `skip` | While `running`, if the step that's next has never failed, and every later step would still have its requirements met | Leaves that step out, changes no condition, and goes on. It needs a `note` that says why |
| `retry` | While `failed`, if the requirements of what failed are known to be met | Makes it next again, on the same course |
| `observed` | While `failed`, of conditions that are unknown | Takes `holds` and `absent`, which the engineer found by looking |
| `back_out` | While `running`, `failed` or `finished`, if there's a `way_back` | Follows that way. Send it only if you haven't started on what's next |
| `close` | Until it's closed. After 2,000 reports, nothing else is | Ends the incident, and keeps its status |

Any report may have a `note`. One whose number isn't the next gets 409 `not_next`, and one that isn't
allowed gets 409 `not_allowed`.

The `way_back` is what's left of the one being followed, or before any backing out, the edition's
own. If there's no such way, as after a failed undo step, the service looks for one from what's now
known, so an observation may open one. It leaves out an undo step that has failed and hasn't been
done since, and repeats one that's been done only if the way needs it. So a stop and a start that
it would work without both go, whatever lies between them. That's certain unless more than 10 of the
repeats that it might make depend on one another. The service then tries 512 sets of them for each
one, and may keep some that are needless.

**If a step fails, look at what it would have changed.** Once you've observed that all of that is as
it was before the step was first tried, the way back is found as if the step hadn't begun, even if
an undo step later fails. Its own undo steps are only used if there's no way without them. That
lasts until it's done or fails again, and it still can't be skipped. Look before you back out. It
doesn't apply to a step that would have changed nothing, or something that was unknown before it.

**After a skip or an observation, go by the incident and not by the edition.** The step that's
`next` shows its `if_it_fails`, `once_done`, `mark` and automatic warning as they now stand, and
keeps its authors' warnings. So if you observe a snapshot that an undo step requires, the point of
no return may move to the step that deletes it.

A skipped step hasn't begun, so none of the incident's ways back has its undo steps. If you skip a
backup, a later step whose undo step `requires` it becomes a point of no return, and says so when
it's next. If its author left that requirement out, the way back still says to restore the backup.
In `full-disk`, `purge` can be skipped, but `drain` can't, since `stop-db` requires what it does.

## How a runbook is checked
- A condition is known to hold, known to be absent, or unknown. One that `start` doesn't mention is
  unknown, and an unknown one meets no requirement.
- A step that fails may have done any part of its work, so what it would have changed becomes
  unknown. Mark it `"atomic": true` if a failure changes nothing.
- Each step needs two ways back to a safe state, `if_it_fails` and `once_done`. They're made of the
  undo steps of the steps that have begun.
- A step that lacks either is a point of no return, and needs a `warning`, on itself or on a call
  that it's in. The steps after it are warned automatically, until there's a way back again.
- One of those later steps needs a `warning` too if it loses a condition: it removes one that may
  have held, and one pass through its own undo steps doesn't put that back.
- A check fails with `unmet_requirements`, `missing_warning`, `unwarned_loss`, `unknown_procedure`,
  `call_cycle` or `too_large`. The draft is still saved.

**The search for a way back can give up, but only where many undo steps depend on one another.** Two
do if one changes a condition that the other changes or requires, and that a safe state or an undo
step needs. Those that are linked like that form a *group*, such as one host's five in a rolling
upgrade, and each group is ordered by itself. With one safe state, a group of m undo steps that
change c conditions takes at most m × 3^c tries, and the groups' tries add up. A check has 400,000,
and one way back may use half of what's left. An incident has at least 100,000 for each way back,
which is enough for a group of 40 undo steps and 7 conditions, or for 50 groups of 8 and 5. If the
search gives up, a `missing_warning` says `search_gave_up`, but an incident just shows no way back.

**Write anything that's destroyed as a removal.** The check sees a loss in `"removes": ["old-data"]`,
and none in `"establishes": ["wiped"]` or in an instruction.

**If the state that you start from is stable, declare it safe,** even if it's the fault that you're
there to mend. That puts the point of no return where it belongs. Otherwise it falls on the first
step, however harmless that is.

**If a step isn't safe to run twice, have it require something that it changes.** Only requirements
keep a step or an undo step from being retried, and an instruction or a warning doesn't. `drain`
requires `serving` and removes it, so once it has failed, `retry` is refused until the engineer has
observed that `serving` still holds. `stop-db` requires nothing that it changes, so it can be retried
at once, and so can any atomic step. For a step that adds something, put the same condition in its
`establishes` and its `requires_absent`, and under `absent` in the runbook's `start`.

## Who may publish
A reviewer or an admin publishes, but not their own work. They get 403 `own_revision` for a
runbook's revision that they saved, and 403 `own_procedure` if its check pins a procedure's revision
that they saved, however deep the call. Once someone else has published that revision of the
procedure, in any edition of any runbook, it no longer stands in their way.

**In a team of two,** one saves both the runbook and the procedure, and the other publishes. If each
has saved one, neither can publish, until one of them reads the other's and saves it again.

## Routes
Send JSON, with the token from `/join` or `/login`. An error has an `error` code and a `message`.
Each role includes those above it, and a new member is `waiting` until an admin gives them one.

| Role | Route | What it does |
|-|-|-|
| anyone | `POST /join`, `POST /login` | Take `name` and `password` |
| anyone | `GET /healthz` | |
| waiting | `POST /logout`, `POST /password` | The second takes `old_password` and `new_password` |
| reader | `GET /published` | Lists the latest editions |
| reader | `GET /published/:name`, `…/editions/:n` | The latest edition, or any. Add `/text` for plain text |
| reader | `GET /published/:name/editions/:n/steps/:step` | One step, with its ways back in full, and the edition's `standing` |
| reader | `POST /incidents` | Takes `runbook` and `edition`, and starts an incident. An older edition gets 409 `superseded` |
| reader | `GET /incidents`, `…/:id` | The open ones, or with `closed=true` the closed ones, up to their `status`. Or anyone's incident, whole |
| reader | `PUT /incidents/:id/reports/:n` | Adds report n, which has to be the next, and returns the incident |
| author | `PUT /runbooks/:name/revisions/:n` | Saves and checks revision n, which has to be the next |
| author | `PUT /procedures/:name/revisions/:n` | Saves revision n, and queues its callers' rechecks |
| author | `GET /runbooks`, `…/:name`, `…/:name/revisions/:n` | The list, the latest revision, or any. The same for `/procedures` |
| author | `GET /runbooks/:name/revisions/:n/check` | Its `status` (`passed`, `failed` or `rechecking`), problems and plan |
| author | `GET /procedures/:name/callers` | The status of each runbook that calls it |
| reviewer | `POST /runbooks/:name/revisions/:n/publish` | Takes the `check` that was reviewed, and makes the next edition |
| admin | `GET /members`, `PUT /members/:id/role` | The second takes `role` |

The lists of editions, incidents, runbooks, procedures and members take `limit` and `after`, which is
the last page's `next`. An edition's `standing` is `current` or `superseded`, or once one of its
procedures has changed, `rechecking`, `recheck_passed` or `recheck_failed`.

## What's proved, and what isn't
All of this is about the conditions that authors declare. Nothing can check that a step really does
what it says, that a report is true, or that nothing else changes the system meanwhile.

To *replay* a plan or a way back is to go through it on paper, testing each requirement and that each
way back ends in a safe state. A plan's replay also looks for its warnings. A check or an edition
*pins* the procedure revisions that it was made with.

**Proved,** for every route and job. The numbers are those of the rules in NOTES.md.
- (1) Each step of a published plan has its requirements met when it's reached, on every system that
  matches the runbook's `start`. It has both ways back, or else its author has warned of it, or of
  an earlier step since which there's been no way back.
- (2) A published way back uses only undo steps of steps that have begun, has each one's
  requirements met, and ends in a declared safe state, however much of the failed step took effect.
- (3) A saved revision or edition is never changed or removed.
- (3) The plan of a check or an edition has the start and safe states of its runbook revision. Its
  steps, undo steps and authors' warnings are just those that the revision and its pinned procedure
  revisions have, with the steps in their order.
- (4) A runbook's latest and published revisions always have a check. If one reaches a procedure,
  through however many calls, its check pins that procedure's latest revision, or is queued to be
  made again, or says `too_large`. A recheck that completes pins the latest revisions.
- (4) An edition's procedure revisions were the latest when it was published.
- (5) Only a reviewer or an admin publishes, and never a revision of a runbook that they saved. Only
  the publishing route adds an edition, and that has the plan and the procedure revisions of the
  check whose id the reviewer sent.
- (6) In a new edition, a step that lacks a way back and loses a condition has an author's warning.
  So on any system that matches `start`, if such a step takes away a condition that held, either
  it has that warning or one of its own undo steps establishes the condition.
- (7) Each procedure revision that a new edition pins was saved by someone other than its publisher,
  or is pinned by an earlier edition whose publisher didn't save it.
- (8, 9) What an incident has stored as known is true of every system that began as its edition's
  `start` says and agrees with its reports, however much of each failure took effect.
- (10) An incident is never removed, and never changes its edition. A stored report is never changed
  or removed, and an incident's reports are numbered from 1 with no gaps.
- (11) No step of an incident has both a `skip` and a `done`. What's stored as known is true of a
  system that the skipped steps left unchanged.

**Proved** of the functions that make the replies:
- A check is shown with its own id, plan and procedure revisions, and an edition with its own plan
  and revisions. Each step has its stored ways back and its authors' warnings, and one that lacks a
  way back always has a warning.
- The route for one step gives the same undo steps, in the same order, and the same safe state as
  looking them up in the whole edition does. That goes for `if_it_fails` and for `once_done`.
- An edition, whole or a step at a time, is shown as `superseded` just when there's a later one. The
  latest is `rechecking` just when its recheck is queued, and otherwise `recheck_failed` just when
  its stored check has problems. It's `current` only while that's the check it was published from.
- If a check is up to date and unpublished, and its plan passes the replay, a reviewer is refused it
  only for being an author, as in "Who may publish".
- (12) An accepted report is stored under its number, as it was sent and with who sent it. A `skip`
  has a note and a step.
- (8, 9) On every system that fits an incident's start and reports, the conditions that it shows as
  holding or absent are so, what it shows as `next` has its requirements met, and `backed_out` means
  a declared safe state. The last two hold because they're checked on every call, as below.
- (11) An incident never shows an undo step of a step that was reported as skipped: not as `next`, in
  its `way_back`, or in the ways back of the step that's next. That's checked on every call too.
- (1, 13) If the step that's `next` is shown without both ways back, it has a warning. That may be
  only the automatic one.

**Where the proofs stop:**
- Rules 1, 2 and 6 hold because every plan is replayed before it's published, and the replay is
  proved. The search that finds the ways back isn't.
- **The search can miss a way back,** past the limit in "How a runbook is checked".
- The proofs about an edition take every earlier step to be done, and every undo step to work. After
  a skip, a step may lack a way back, and lose something, with no warning from its author.
- Rules 5 and 7 go by the author that's stored with a revision. That a revision is stored as it was
  sent, under the member who sent it, is only tested.
- Editions from before rules 6 and 7 are as they were, and may break either.
- What ties checks and editions to their documents, the queue to the checks, and incidents to their
  reports, is proved of a new server and of each change (src/validity.stet, src/histories.stet).
  Nothing tests it of data that's read from disk.
- The proofs about replies end at the values that are sent. They don't cover the JSON or the text
  that's written from those, or that a handler asks for the name and numbers in its path.
- They assume that the store and its indexes work as their authors say, and that sign-in finds the
  right member. A call that panics saves nothing, and no claim is about it.

**Checked on every call or change:** that a draft's ways back pass the same replay, and that a
check which changes gets a higher id. That's why the id that a reviewer sends still means the check
that they read. Also that an incident's `next` is known to have its requirements met, that its
`way_back` passes the replay from what's known and undoes no skipped step, and that `backed_out` is
known to be safe. After a skip or an observation, the ways back of the step that's next are replayed
too. If one of those failed, the request would get 500 and save nothing.

**Only tested:**
- That a way back is found if there is one, that a check says `passed` just when its runbook is good,
  and that it pins no procedure that it doesn't reach. These are compared with a model that tries
  every state, on drawn runbooks with and without calls, with 190 unrelated steps added, and with
  25 of them shuffled into one. `too_large` and rolling upgrades are tested at the limits.
- The step, the conditions and the order of each `unwarned_loss`, which are compared with the same
  model. Also the order of the refusals to publish, and what their messages name.
- That an incident never fails those checks, which step is next, which reports it allows, its status,
  that it knows all that it could, which way back it gives, when a failed step is left out of that,
  and a step's `mark` after a skip or an observation. These are compared with a model that lists
  every state, on drawn runbooks and reports. So is that a way needs its repeats, in every
  combination. The lists, the refusals, the limit of 2,000 reports and how reports are shown are
  tested by example.
- That data from before rules 6 and 7 opens, and reads as it did (test/old_data.py), and that an
  incident from before `skip` can use it (test/old_incident.py).
- That the JSON, the text and the route for one step tell an engineer the same thing. Drawn editions
  are read back from all three, and each way back is followed from every state that it may start in.
- That a queued recheck does run, and that each reply to a reviewer is the right one. The server is
  compared with a model of a team that revises, reviews and publishes, through power cuts.
- Who may use the other routes, and that rechecks, editions and reports survive crashes and disk
  faults, and rechecks a jump of the clock.
- That people can still sign in, and take a change back, when its rechecks don't fit in memory.
- (14) That incidents go on once drafts, editions or rechecks have filled memory, even if the saves
  come all at once (test/full_memory.py).
