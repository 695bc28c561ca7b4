// A short way to write documents in tests.
import format
import server/store
import ./documents {
  Action, Call, Entry, Name, Procedure, Prose, Runbook, SafeState, Situation, Step,
}
import ./revisions { Procedures, Revision }

fn marked(words: Str, mark: Str) -> List<Name> {
  words.words().filter_map(word => Name(try word.strip_prefix(mark)))
}

// In "stop ?up !serving -up +stopped", the name comes first. ? is a requirement, ! a condition that
// has to be absent, + one that's established and - one that's removed.
pub fn action(words: Str) -> Action {
  name = Name(words.cut(' ').0)
  Action {
    name,
    instruction: Prose("Do {name}."),
    requires: marked(words, "?"),
    requires_absent: marked(words, "!"),
    establishes: marked(words, "+"),
    removes: marked(words, "-"),
  }
}

pub fn step(
  words: Str,
  undo: [Str] = [],
  is_atomic: Bool = false,
  take warning: Prose? = none,
) -> Entry {
  :step(Step {
    action: format.Flat(action(words)),
    atomic: is_atomic,
    warning,
    undo: undo.map(each_one => action(each_one)),
  })
}

pub fn call(procedure: Str, take warning: Prose? = none) -> Entry {
  :call(Call { procedure: Name(procedure), warning })
}

pub fn procedure(take steps: List<Entry>) -> Procedure { Procedure { title: "A procedure", steps } }

// Saves each procedure as this revision. Its earlier ones have only a step named "outdated".
pub fn saved(written: [(Str, List<Entry>)] = [], revision: Int = 1) -> Procedures {
  var procedures: Procedures = store.Table()
  for (name, steps) in written {
    for number in 1..=revision {
      content = procedure(if number == revision { steps } else { [step("outdated")] })
      procedures.put((name, number), Revision {
        author_id: "ann",
        saved_at: Moment.epoch(),
        content,
      })
    }
  }

  procedures
}

// The start is written as "+up -frozen", and a safe state as "normal +up -frozen".
pub fn runbook(start: Str, safe_states: [Str], take steps: List<Entry>) -> Runbook {
  Runbook {
    title: "A runbook",
    start: Situation { holds: marked(start, "+"), absent: marked(start, "-") },
    safe_states: safe_states.map(words => SafeState {
      name: Name(words.cut(' ').0),
      holds: marked(words, "+"),
      absent: marked(words, "-"),
    }),
    steps,
  }
}

// The runbook in README.md, or a copy that differs in one of its first two steps.
pub fn full_disk(take drain: Entry = call("drain"), is_stop_atomic: Bool = false) -> Runbook {
  runbook(
    "+serving +db-up +old-logs",
    ["as-before +serving +old-logs", "fixed +serving -old-logs"],
    [
      drain,
      step("stop-db !serving -db-up", ["start-db +db-up"], is_atomic: is_stop_atomic),
      step("purge !db-up -old-logs", warning: "Logs that are half deleted cannot be replayed."),
      step("resume +db-up +serving"),
    ],
  )
}

// Restarts a cache, between a notice and its all-clear. Any of its steps can be skipped.
pub fn bounce() -> Runbook {
  runbook(
    "+cache-up -notice",
    ["normal +cache-up -notice"],
    [
      step("notify +notice", ["retract -notice"]),
      step("stop -cache-up", ["revive +cache-up"]),
      step("start +cache-up"),
      step("all-clear -notice"),
    ],
  )
}

// Its safe state is only reached at the end, so "silence" is its point of no return.
pub fn rebuild(take wipe: Entry, start: Str = "+old-data", look: Str = "look") -> Runbook {
  silence = step("silence -alerts-on", ["unsilence +alerts-on"], warning: "Alerts go off.")
  runbook(
    "{start} +alerts-on -healthy",
    ["well +healthy +alerts-on"],
    [silence, step(look), wipe, step("restore +healthy")],
  )
}

// Each of these steps removes a condition of its own, and its undo step puts that back.
pub fn unrelated_steps(count: Size) -> List<Entry> {
  List.filled_by(count, i => step("s{i} -own{i}", ["u{i} +own{i}"]))
}

// Says that the conditions of those steps all hold, for a start or a safe state.
pub fn unrelated_conditions(count: Size) -> Text { List.filled_by(count, i => "+own{i}").join(" ") }

// The steps that upgrade one host.
fn host_upgrade(n: Int) -> List<Entry> {
  [
    step("drain-{n} -pool-{n}", ["undrain-{n} ?up-{n} +pool-{n}"]),
    step("stop-{n} !pool-{n} -up-{n}", ["unstop-{n} +up-{n}"]),
    step("upgrade-{n} !up-{n} +new-{n}", ["downgrade-{n} !up-{n} -new-{n}"]),
    step("start-{n} +up-{n}", ["unstart-{n} !pool-{n} -up-{n}"]),
    step("rejoin-{n} ?up-{n} +pool-{n}", ["unjoin-{n} -pool-{n}"]),
  ]
}

// A rolling upgrade, whose all-clear comes after this many of the hosts' steps, or else last. The
// limit on steps allows 39 hosts.
pub fn rolling(
  hosts: Size,
  all_clear_after: Size? = none,
  take notify: Entry = step("notify +notice", ["retract -notice"]),
) -> Runbook {
  var normal = "-notice", steps = List<Entry>()
  for n in 1..=hosts {
    normal.add(" +pool-{n} +up-{n} -new-{n}")
    steps.append(host_upgrade(n))
  }

  steps.insert(all_clear_after else steps.size, step("all-clear -notice", ["renotify +notice"]))
  steps.insert(0, notify)
  runbook(normal, ["normal {normal}"], steps)
}
