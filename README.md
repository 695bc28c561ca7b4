# Runbooks With a Way Back

An engineer who's woken at night needs to know how to back out of a half-finished procedure. This
HTTP service publishes an emergency procedure, or *runbook*, only once every step has either a
checked way back to a safe state or a warning before it.

Authors write steps that require, establish or remove named conditions, such as `db-up`. They add
undo steps, and calls to shared procedures. The service tries a failure at each step, works out the
way back, and marks the points of no return. A reviewer then publishes the result as an *edition*,
which never changes. When a shared procedure changes, every runbook that calls it is checked again.
During an *incident*, an engineer reports how each step went, and the service says what to do next.

## Publish a runbook, and back out of it

Build the server and start it. It listens on 127.0.0.1:8080, and keeps its data in data/.

```sh
stet build
ADMIN_NAME=root ADMIN_PASSWORD='a long password' tmp/main
```

Run the rest in a second terminal, with Python 3 and curl 7.82 or later. First Ann joins, and the
admin makes her an author.

```sh
URL=http://127.0.0.1:8080
field() { python3 -c "import json, sys; print(json.load(sys.stdin)['$1'])"; }
as() { token=$1; route=$2; shift 2; curl -s -H "Authorization: Bearer $token" "$URL$route" "$@"; }

ROOT=$(curl -s $URL/login --json '{"name": "root", "password": "a long password"}' | field token)
JOINED=$(curl -s $URL/join --json '{"name": "ann", "password": "another long password"}')
ANN=$(echo "$JOINED" | field token)
as $ROOT /members/$(echo "$JOINED" | field id)/role -X PUT --json '{"role": "author"}'
```

She writes a shared procedure, and a runbook that calls it.

```sh
as $ANN /procedures/drain/revisions/1 -X PUT --json '{
  "title": "Drain traffic",
  "steps": [{"type": "step", "name": "drain", "instruction": "Take the host out of the pool.",
    "requires": ["serving"], "removes": ["serving"],
    "undo": [{"name": "undrain", "instruction": "Put the host back in the pool.",
      "requires": ["db-up"], "establishes": ["serving"]}]}]}'

as $ANN /runbooks/full-disk/revisions/1 -X PUT --json '{
  "title": "Free a full database disk",
  "start": {"holds": ["serving", "db-up", "old-logs"]},
  "safe_states": [{"name": "as-before", "holds": ["serving", "old-logs"]},
                  {"name": "fixed", "holds": ["serving"], "absent": ["old-logs"]}],
  "steps": [
    {"type": "call", "procedure": "drain"},
    {"type": "step", "name": "stop-db", "instruction": "Stop the database.",
     "requires_absent": ["serving"], "removes": ["db-up"],
     "undo": [{"name": "start-db", "instruction": "Start the database.", "establishes": ["db-up"]}]},
    {"type": "step", "name": "purge", "instruction": "Delete the old logs.",
     "requires_absent": ["db-up"], "removes": ["old-logs"],
     "warning": "Logs that are half deleted cannot be replayed."},
    {"type": "step", "name": "resume", "instruction": "Start the database, and rejoin the pool.",
     "establishes": ["db-up", "serving"]}]}'
```

Saving a runbook checks it. Someone other than its author reads that check and publishes it by its
id. Here the admin does, and then any reader can print the edition.

```sh
CHECK=$(as $ROOT /runbooks/full-disk/revisions/1/check | field check)
as $ROOT /runbooks/full-disk/revisions/1/publish --json "{\"check\": \"$CHECK\"}"
as $ANN /published/full-disk/text
```

This is part of what it prints. U1 and U2 are the undo steps `undrain` and `start-db`.

    STEP 2: stop-db
      Requires: not serving
      | Stop the database.
      Afterward: not db-up
      If it fails: run U2, U1 to reach safe state as-before.
      To back out once it's done: run U2, U1 to reach safe state as-before.

    STEP 3: purge
      WARNING: This is a point of no return. Once you begin, there may be no way back.
      WARNING: Logs that are half deleted cannot be replayed.

One night the disk fills, so Ann starts an incident and sends numbered reports. The first step
works, and the second fails.

```sh
report() { as $ANN /incidents/1/reports/$1 -X PUT --json "$2"; echo; }

as $ANN /incidents --json '{"runbook": "full-disk", "edition": 1}'
report 1 '{"type": "done"}'
report 2 '{"type": "failed", "note": "It hung."}'
```

Each reply is the whole incident. The last one says that the database may or may not be up, and
gives a way back that works in either case.

```json
{"id": 1, "runbook": "full-disk", "edition": 1, "standing": "current", "closed": false,
 "status": "failed", "next": null,
 "conditions": {"holds": ["old-logs"], "absent": ["serving"], "unknown": ["db-up"]},
 "way_back": {"undo_steps": [2, 1], "safe_state": "as-before"},
 "allowed": ["retry", "observed", "back_out", "close"],
 "reports": [{"type": "done", "step": 1, "by": "ann", "at": "…"},
             {"type": "failed", "note": "It hung.", "step": 2, "by": "ann", "at": "…"}]}
```

She looks, finds that the database is down, and backs out. After `back_out`, each reply's `next` is
the undo step to run, until its `status` is `backed_out`.

```sh
report 3 '{"type": "observed", "absent": ["db-up"]}'
report 4 '{"type": "back_out"}'
report 5 '{"type": "done"}'
report 6 '{"type": "done"}'
report 7 '{"type": "close"}'
```

## What's proved, and what's only tested

All of this is about the conditions that authors declare. Nothing can check that a step really does
what it says, that a report is true, or that nothing else changes the system meanwhile. The numbers
are those of the rules in NOTES.md.

**These are proved.**
- On any system that matches the runbook's `start`, each published step has its requirements met
  when it's reached. It has a way back if it fails and another once it's done, or else its author
  has warned of it, or of an earlier step since which there's been no way back (1).
- A published way back uses only undo steps of steps that have begun, has each one's requirements
  met, and ends in a declared safe state, however much of the failed step took effect (2).
- In a new edition, if a step that lacks a way back takes away a condition that held, it has an
  author's warning, or one of its own undo steps establishes that condition (6).
- A saved revision or edition is never changed or removed. An edition has just the steps, undo steps
  and authors' warnings of the revisions that it was checked with (3).
- When a procedure changes, each runbook that reaches it is queued to be checked again, unless its
  check says `too_large`. An edition's procedures were the latest when it was published (4).
- Only a reviewer or an admin publishes, and the edition is a copy of the check that they named.
  They didn't save the runbook's revision. If they saved the revision of a procedure that it uses,
  someone else has already published that (5, 7).
- An incident keeps its edition, and its reports are never changed or removed (9). What it shows as
  holding or absent is true of every system that fits its start and its reports.
- No step is both skipped and done, and each skip is stored with its sender and its note (10).
- An incident's next step is never shown without both ways back, unless it has a warning (1).

**These are checked on every call.** If one didn't hold, the request would get 500 and save nothing.
- What an incident says to do next is known to have its requirements met (2).
- The ways back that a check or an incident works out are *replayed*, which is to go through them on
  paper from what's known. No way back in an incident undoes a skipped step (2, 10).
- An incident that says `backed_out` is known to be in a safe state (8).
- A check that changes gets a new id, so a reviewer's id still means what they read (5).

**These are only tested.**
- The search finds a way back if there is one, up to [its limit](#the-search-for-a-way-back). A
  check passes just when its runbook is good, and names each unwarned loss.
- An incident never fails the checks above. It gives the right step, status, mark and way back,
  allows the right reports, knows all that it could, and repeats no undo step needlessly.
- The JSON, the printed text and the route for one step all tell an engineer the same thing.
- A queued recheck does run, each refusal is the right one, and each route refuses the roles that
  may not use it.
- Rechecks, editions and reports survive crashes and disk faults. Data from earlier builds opens.
- When drafts, editions or rechecks have filled memory, incidents go on, and people can still sign
  in and take a change back (11).

[More about the proofs and tests](#more-about-the-proofs-and-tests) says where each of these stops.

## What it won't protect you from

- **`back_out` can't choose its safe state, so it may undo nothing.** If both the old version and
  the new one are declared safe, backing out of a finished deploy leaves the new one in place.
- **An undo step can destroy something with no warning.** Only steps are checked for losses, so a
  restore may remove a condition that no safe state names.
- **A call's warning covers whatever its procedure later gains.** "This takes ten minutes" is enough
  for a recheck to pass after the procedure gains a step that wipes the data. Read each new check.
- **Only the latest undo step to fail can be retried.** If you go around one that failed and the
  next fails too, the first isn't offered again.
- **A mistaken report can't be taken back,** whether it's an observation, a `done`, a `skip` or a
  `close`.
- **A skip can make a loss permanent with no warning from the author.** If you skip a backup, a step
  whose undo step requires it gets only the automatic warning. If the author left that requirement
  out, the way back still says to restore the backup.
- **Accounts aren't people.** One person can have two, and publish their own work with the second.
  Names can look alike, as `ann` does with a Cyrillic `а`, so make sure who you're giving a role to.
- **When memory is full, several large saves at once may get 500 `unsure`** in place of 507. That
  was seen for 7 of 20, sent four at a time. Read the revision to find out whether it was saved.

## Reference

You can pass over the rest of this page until you need it. SPEC.md is the brief, and NOTES.md has
the rules that must always hold and the finer ones that aren't here.

### Routes
Send JSON, with the token from `/join` or `/login`. An error has an `error` code and a `message`.
Each role includes those above it, and a new member is `waiting` until an admin gives them one.

| Role | Route | What it does |
|-|-|-|
| anyone | `POST /join`, `POST /login` | Take `name` and `password` |
| anyone | `GET /healthz` | Says that the server is up |
| waiting | `POST /logout`, `POST /password` | The second takes `old_password` and `new_password` |
| reader | `GET /published` | Lists the latest editions |
| reader | `GET /published/:name`, `…/editions/:n` | The latest edition, or any. Add `/text` for plain text |
| reader | `GET /published/:name/editions/:n/steps/:step` | One step, with its ways back in full, and the edition's `standing` |
| reader | `POST /incidents` | Takes `runbook` and `edition`, and starts an incident. An older edition gets 409 `superseded` |
| reader | `GET /incidents`, `…/:id` | The open ones, or with `closed=true` the closed ones, up to their `status`. Or anyone's incident, whole |
| reader | `PUT /incidents/:id/reports/:n` | Adds report n, which has to be the next, and returns the incident |
| author | `PUT /runbooks/:name/revisions/:n` | Saves and checks revision n, which has to be the next |
| author | `PUT /procedures/:name/revisions/:n` | Saves revision n, and queues its callers' rechecks |
| author | `GET /runbooks`, `…/:name`, `…/:name/revisions/:n` | The list, the latest revision, or any. The same for `/procedures` |
| author | `GET /runbooks/:name/revisions/:n/check` | Its `status` (`passed`, `failed` or `rechecking`), problems and plan |
| author | `GET /procedures/:name/callers` | The status of each runbook that calls it |
| reviewer | `POST /runbooks/:name/revisions/:n/publish` | Takes the `check` that was reviewed, and makes the next edition |
| admin | `GET /members`, `PUT /members/:id/role` | The second takes `role` |

The lists of editions, incidents, runbooks, procedures and members take a `limit` of 1 to 200, and
`after`, which is the last page's `next`. An edition's `standing` is `current` or `superseded`, or
once one of its procedures has changed, `rechecking`, `recheck_passed` or `recheck_failed`. It stays
published even if its recheck fails.

### Writing a runbook
- A condition is known to hold, known to be absent, or unknown. One that `start` doesn't mention is
  unknown, and an unknown one meets no requirement.
- A step that fails may have done any part of its work, so what it would have changed becomes
  unknown. Mark it `"atomic": true` if a failure changes nothing.
- Each step needs two ways back to a safe state, `if_it_fails` and `once_done`. They're made of the
  undo steps of the steps that have begun.
- A step that lacks either is a point of no return, and needs a `warning`, on itself or on a call
  that it's in. The steps after it are warned automatically, until there's a way back again.
- One of those later steps needs a `warning` too if it loses a condition: it removes one that may
  have held, and one pass through its own undo steps doesn't put that back.
- A check fails with `unmet_requirements`, `missing_warning`, `unwarned_loss`, `unknown_procedure`,
  `call_cycle` or `too_large`. The draft is still saved.

**Write anything that's destroyed as a removal.** The check sees a loss in `"removes": ["old-data"]`,
and none in `"establishes": ["wiped"]` or in an instruction.

**If the state that you start from is stable, declare it safe,** even if it's the fault that you're
there to mend. That puts the point of no return where it belongs. Otherwise it falls on the first
step, however harmless that is.

**If a step isn't safe to run twice, have it require something that it changes.** Only requirements
keep a step or an undo step from being retried, and an instruction or a warning doesn't. `drain`
requires `serving` and removes it, so once it has failed, `retry` is refused until the engineer has
observed that `serving` still holds. `stop-db` requires nothing that it changes, so it can be retried
at once, and so can any atomic step. For a step that adds something, put the same condition in its
`establishes` and its `requires_absent`, and under `absent` in the runbook's `start`.

### Who may publish
A reviewer or an admin publishes, but not their own work. They get 403 `own_revision` for a
runbook's revision that they saved. They get 403 `own_procedure` if its check *pins*, or was made
with, a procedure's revision that they saved, however deep the call. Once someone else has published
that revision of the procedure, in any edition of any runbook, it no longer stands in their way.

**In a team of two,** one saves both the runbook and the procedure, and the other publishes. If each
has saved one, neither can publish, until one of them reads the other's and saves it again.

### Reports in an incident
| Report | Allowed | What it does |
|-|-|-|
| `done` | While something's next, or while `failed` once all the effects of what failed are known to be in place | Goes on, until it's `finished` or `backed_out` |
| `failed` | While something's next | Makes its effects unknown, unless it's an atomic step. An undo step never is |
| `skip` | While `running`, if the step that's next has never failed, and every later step would still have its requirements met | Leaves that step out, changes no condition, and goes on. It needs a `note` that says why |
| `retry` | While `failed`, if the requirements of what failed are known to be met | Makes it next again, on the same course |
| `observed` | While `failed`, of conditions that are unknown | Takes `holds` and `absent`, which the engineer found by looking |
| `back_out` | While `running`, `failed` or `finished`, if there's a `way_back` | Follows that way. Send it only if you haven't started on what's next |
| `close` | Until it's closed. After 2,000 reports, nothing else is | Ends the incident, and keeps its status |

Any report may have a `note`. One whose number isn't the next gets 409 `not_next`, and one that isn't
allowed gets 409 `not_allowed`.

The `way_back` is what's left of the one being followed, or before any backing out, the edition's
own. If there's no such way, as after a failed undo step, the service looks for one from what's now
known, so an observation may open one. It leaves out an undo step that has failed and hasn't been
done since, and repeats one that's been done only if the way needs it.

**If a step fails, look at what it would have changed.** Once you've observed that all of that is as
it was before the step was first tried, the way back is found as if the step hadn't begun, even if
an undo step later fails. Its own undo steps are only used if there's no way without them. That
lasts until it's done or fails again, and it still can't be skipped. Look before you back out. It
doesn't apply to a step that would have changed nothing, or something that was unknown before it.

**After a skip or an observation, go by the incident and not by the edition.** The step that's
`next` shows its `if_it_fails`, `once_done`, `mark` and automatic warning as they now stand, and
keeps its authors' warnings. So if you observe a snapshot that an undo step requires, the point of
no return may move to the step that deletes it.

A skipped step hasn't begun, so none of the incident's ways back has its undo steps. Another step's
undo step may still do what it would have done. In `full-disk`, `purge` can be skipped, but `drain`
can't, since `stop-db` requires what it does.

### The search for a way back
The search can give up, but only where many undo steps depend on one another. If it does, a
`missing_warning` says `search_gave_up`, but an incident just shows no way back.

Two undo steps depend on one another if one changes a condition that the other changes or requires,
and that a safe state or an undo step needs. Those that are linked like that form a *group*, such as
one host's five in a rolling upgrade, and each group is ordered by itself. With one safe state, a
group of m undo steps that change c conditions takes at most m × 3^c tries, and the groups' tries
add up. A check has 400,000, and one way back may use half of what's left. An incident has at least
100,000 for each way back, which is enough for a group of 40 undo steps and 7 conditions, or for 50
groups of 8 and 5.

An incident drops any set of repeats that its way would work without, such as a stop and a start,
whatever lies between them. That's certain unless more than 10 of them depend on one another. The
service then tries 512 sets of them for each one, and may keep some that are needless.

### Settings and memory
`HOST`, `PORT` and `DATA` say where the server listens and keeps its data, and `HOSTS` lists the
names that it answers to. `ADMIN_NAME` and `ADMIN_PASSWORD` make the first account.

All of the data is held in memory, whose limit `STET_MEMORY` sets. Give it at least 128 MB. Each
check and each edition has its own copy of its procedures' steps, which may take up to about 10 MB.
There's no quota, and nothing is deleted, so allow for every revision and edition that you'll ever
save. A limit of 512 MB holds about 5,000 published runbooks of 20 short steps, or about 20 that
call the largest procedure there can be.

**5% of the limit is kept for incidents, and at least 32 MB.** That's enough to start one and send
it 2,000 reports with the longest notes. Data may take 75% of the limit in all, and each kind of
write stops at its own point on the way there:

| What stops | Where | With 512 MB | Then it |
|-|-|-|-|
| A recheck that would make its check larger | 24 MB short of the room that's kept | 328 MB | Stays `rechecking` until there's room |
| Saving and publishing | 16 MB short of it | 336 MB | Gets 507, or 503 if it's large |
| Saving a procedure whose callers' rechecks are waiting, as to take a change back | At it | 352 MB | The same |
| Incidents and their reports | At 75% | 384 MB | The same |

People can sign in even then. Incidents may use up their room, and closing one doesn't free it. If
an earlier build has already filled that room with drafts, raise `STET_MEMORY`.

### More about the proofs and tests
`stet prove --thorough` runs the proofs, and `stet test --thorough --scripts` runs the tests.

**These are proved too,** of every route and job:
- A check or an edition has the start and the safe states of its runbook's revision, and its steps
  are in their written order.
- A runbook's latest and published revisions always have a check, and a recheck that completes pins
  the latest revisions. Only the publishing route adds an edition.
- In a new edition, a step that lacks a way back and loses a condition, as "Writing a runbook" has
  it, has an author's warning.
- An incident is never removed, and its reports are numbered from 1 with no gaps.

**These are proved of the functions that make the replies:**
- A check is shown with its own id, plan and procedure revisions, and an edition with its own plan
  and revisions. Each step has its stored ways back and its authors' warnings, and one that lacks a
  way back always has a warning.
- The route for one step gives the same undo steps, in the same order, and the same safe state as
  looking them up in the whole edition does. That goes for `if_it_fails` and for `once_done`.
- An edition, whole or a step at a time, is shown as `superseded` just when there's a later one. The
  latest is `rechecking` just when its recheck is queued, and otherwise `recheck_failed` just when
  its stored check has problems. It's `current` only while that's the check it was published from.
- If a check is up to date and unpublished, and its plan passes the replay, a reviewer is refused it
  only for being an author, as in "Who may publish".
- An accepted report is stored under its number, as it was sent and with who sent it.

**This is where the proofs stop:**
- Rules 1, 2 and 6 hold of an edition because its plan is replayed before it's published, and the
  replay is proved. The search that finds the ways back isn't.
- The proofs about an edition take every earlier step to be done, and every undo step to work. So
  they don't cover what follows a skip.
- Rules 5 and 7 go by the author that's stored with a revision. That a revision is stored as it was
  sent, under the member who sent it, is only tested.
- Editions from before rules 6 and 7 are as they were, and may break either.
- What ties checks and editions to their documents, the queue to the checks, and incidents to their
  reports, is proved of a new server and of each change (src/validity.stet, src/histories.stet).
  Nothing tests it of data that's read from disk.
- The proofs about replies end at the values that are sent. They don't cover the JSON or the text
  that's written from those, or that a handler asks for the name and numbers in its path.
- They assume that the store and its indexes work as their authors say, and that sign-in finds the
  right member. A call that panics saves nothing, and no claim is about it.

**Most of the tests compare the service with slow models,** on drawn runbooks and reports. The model
of a check tries every state, with and without calls, with 190 unrelated steps added, and with 25
runbooks shuffled into one. The model of an incident lists every state that the system may be in.
The model of a team revises, reviews and publishes through power cuts. The lists, the refusals of
reports, the limits, jumps of the clock and rolling upgrades are tested by example. The scripts in
test/ run the built server on the largest inputs, on full memory and on earlier builds' data.
