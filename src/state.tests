// These tests break each rule in `State.rules` on purpose. The routes never do, so nothing else
// would notice if a rule were weakened or removed.
import ./cron { at, valid }
import ./job { Definition }
import ./retention { Policy }

fn hour(n: Int) -> Moment { at("2027-03-01T00:00:00Z") + 1h * n }

fn hourly_job() -> Job {
  keep = Policy { days: 1, weeks: 0, months: 0 }
  Job(
    Definition {
      machine: "db1",
      cron: valid("@hourly"),
      grace_seconds: 600,
      keep,
      is_paused: false,
    },
    hour(0),
  )
}

fn add_run(edit state: State, name: Str, started_at: Moment, slot: Moment?) {
  run = Run {
    machine: "db1",
    exit_code: 0,
    received_at: started_at,
    slot,
    log_bytes: 0,
    log_sha256: "",
  }

  state.runs.put((name, started_at), run)
  state.logs.put((name, started_at), log_filed_at(slot else started_at))
}

fn log_filed_at(filed_at: Moment) -> KeptLog { KeptLog { file: attachments.fake_file(), filed_at } }

// Returns the rule that this edit breaks at 04:10. Job "a" has filled 01:00 and 02:00 and missed
// 03:00, and job "b" has one log.
fn broken_rule(make_edit: fn(edit State)) -> Text {
  var before = State {}
  for name in ["a", "b"] { before.jobs.insert(name, hourly_job()) }
  for n in 1..=2 {
    add_run(edit before, "a", hour(n), hour(n))
    before.slots.insert(("a", hour(n)), :filled(hour(n)))
  }

  before.slots.insert(("a", hour(3)), :missing)
  add_run(edit before, "b", hour(0), none)

  var after = copy before, tx = saved_state.fake_tx("", hour(4) + 10m)
  make_edit(edit after)
  saved_state.run_rules(before, after, edit tx)
  broken = tx.broken_rule else return "none"
  "{broken}"
}

test "jobs and runs stay" {
  expect broken_rule(state => state.jobs.remove("a")).contains("job is never removed")
  expect broken_rule(state => state.runs.remove(("a", hour(1)))).contains("run is never changed")
  expect broken_rule(state => add_run(edit state, "a", hour(1), none))
    .contains("run is never changed")
}

test "a recorded slot can only go from missing to filled" {
  expect broken_rule(state => state.slots.put(("a", hour(1)), :missing)).contains("a recorded slot")
  expect broken_rule(state => state.slots.remove(("a", hour(each(1, 3)))))
    .contains("a recorded slot")
  expect broken_rule(state => {
    add_run(edit state, "a", hour(3), hour(3))
    state.slots.put(("a", hour(3)), :filled(hour(3)))
  }) == "none"
}

test "a run fills its own slot, and no other" {
  expect broken_rule(state => state.slots.put(("a", hour(3)), :filled(hour(2))))
    .contains("filled only by")
  expect broken_rule(state => add_run(edit state, "a", hour(3), hour(3)))
    .contains("run's slot is filled")
}

test "only a real slot is missing, and only after its grace period" {
  expect broken_rule(state => state.slots.put(("a", hour(4)), :missing)) == "none"
  time = each(hour(5), hour(3) + 1m)
  expect broken_rule(state => state.slots.put(("a", time), :missing)).contains("grace period")
}

test "a new run's log is kept, and is filed under its slot, or its start if it has none" {
  start = hour(2) + 5m
  expect broken_rule(state => add_run(edit state, "a", start, none)) == "none"
  expect broken_rule(state => add_run(edit state, "a", start, hour(2))) == "none"
  expect broken_rule(state => {
    add_run(edit state, "a", start, none)
    state.logs.remove(("a", start))
  }).contains("new run's log")

  (slot, filed_at) = each<(Moment?, Moment)>((hour(2), start), (none, hour(2)))
  expect broken_rule(state => {
    add_run(edit state, "a", start, slot)
    state.logs.put(("a", start), log_filed_at(filed_at))
  }).contains("filed under")
}

test "a log has a run, and is never changed" {
  expect broken_rule(state => state.logs.put(("a", hour(4)), log_filed_at(hour(4))))
    .contains("filed under")
  expect broken_rule(
    state => _ = state.logs.update(("a", hour(1)), log => log.file = attachments.fake_file("other"))
  ).contains("filed under")
}

test "a job's newest log is never deleted" {
  expect broken_rule(state => state.logs.remove(("a", hour(1)))) == "none"
  expect broken_rule(state => state.logs.remove(("a", hour(2)))).contains("newest log")
  expect broken_rule(state => state.logs.remove(("b", hour(0)))).contains("newest log")
}

test "there are at most 10,000 jobs" {
  job = hourly_job()
  expect broken_rule(state => for n in 2..10_000 { state.jobs.insert("{n}", job) }) == "none"
  expect broken_rule(state => for n in 2..10_001 { state.jobs.insert("{n}", job) })
    .contains("too many")
}
