// These tests break each rule in `State.rules` on purpose. The routes never do, so nothing else
// would notice if a rule were weakened or removed.
import ./outcomes { Failure }
import ./samples { definition_of, hour }

fn hourly_job() -> Job { Job(definition_of("@hourly"), hour(0)) }

fn add_run(edit state: State, name: Str, started_at: Moment, slot: Moment?) {
  run = Run {
    machine: "db1",
    exit_code: 0,
    received_at: started_at,
    slot,
    log_bytes: 0,
    log_sha256: "",
  }

  state.runs.put((name, started_at), run)
  state.logs.put((name, started_at), log_filed_at(slot else started_at))
}

fn log_filed_at(filed_at: Moment) -> KeptLog { KeptLog { file: attachments.fake_file(), filed_at } }

const incident_history: List<(Text, Closer?)> = [("1", none), ("1", :run), ("2", none)]

// Opens or closes an incident, as the server does.
fn put_incident(edit state: State, name: Str, id: Str, closer: Closer?) {
  incident = Incident {
    opened_at: hour(3),
    failure: Failure { since: hour(3), exit_code: none },
    closing: closer.map(it => Closing { at: hour(4), closer: it }),
  }

  state.incidents.put((name, id), incident)
  state.watches.put(name, Watch { incident: if closer is none { id } else { none } })
  state.alerts.put(alert_key((name, id), incident), "body")
}

fn delete_log(edit state: State, key: RunKey) {
  state.logs.remove(key)
  state.deleted_logs.put(key, hour(4))
}

// Returns the rule that this edit breaks at 04:10. Job "a" has filled 01:00 and 02:00 and missed
// 03:00. It has a closed incident "1" and an open one "2", and their three alerts are waiting. Job
// "b" has one log, and before that a deleted one and a pruned one.
fn broken_rule(make_edit: fn(edit State), role: Int = 0) -> Text {
  var before = State {}
  for name in ["a", "b"] { before.jobs.insert(name, hourly_job()) }
  for n in 1..=2 {
    add_run(edit before, "a", hour(n), hour(n))
    before.slots.insert(("a", hour(n)), :filled(hour(n)))
  }

  before.slots.insert(("a", hour(3)), :missing)
  for n in -2..=0 { add_run(edit before, "b", hour(n), none) }
  delete_log(edit before, ("b", hour(-1)))
  before.logs.remove(("b", hour(-2)))
  before.makes_alerts = true
  for (id, closer) in incident_history { put_incident(edit before, "a", id, closer) }

  var after = copy before, tx = saved_state.fake_tx("", hour(4) + 10m, role)
  make_edit(edit after)
  saved_state.run_rules(before, after, edit tx)
  broken = tx.broken_rule else return "none"
  "{broken}"
}

test "jobs and runs stay" {
  expect broken_rule(state => state.jobs.remove("a")).contains("job is never removed")
  expect broken_rule(state => state.runs.remove(("a", hour(1)))).contains("run is never changed")
  expect broken_rule(state => add_run(edit state, "a", hour(1), none))
    .contains("run is never changed")
}

test "a recorded slot can only go from missing to filled" {
  expect broken_rule(state => state.slots.put(("a", hour(1)), :missing)).contains("a recorded slot")
  expect broken_rule(state => state.slots.remove(("a", hour(each(1, 3)))))
    .contains("a recorded slot")
  expect broken_rule(state => {
    add_run(edit state, "a", hour(3), hour(3))
    state.slots.put(("a", hour(3)), :filled(hour(3)))
  }) == "none"
}

test "a run fills its own slot, and no other" {
  expect broken_rule(state => state.slots.put(("a", hour(3)), :filled(hour(2))))
    .contains("filled only by")
  expect broken_rule(state => add_run(edit state, "a", hour(3), hour(3)))
    .contains("run's slot is filled")
}

test "only a real slot is missing, and only after its grace period" {
  expect broken_rule(state => state.slots.put(("a", hour(4)), :missing)) == "none"
  time = each(hour(5), hour(3) + 1m)
  expect broken_rule(state => state.slots.put(("a", time), :missing)).contains("grace period")
}

test "a new run's log is kept, and is filed under its slot, or its start if it has none" {
  start = hour(2) + 5m
  expect broken_rule(state => add_run(edit state, "a", start, none)) == "none"
  expect broken_rule(state => add_run(edit state, "a", start, hour(2))) == "none"
  expect broken_rule(state => {
    add_run(edit state, "a", start, none)
    state.logs.remove(("a", start))
  }).contains("new run's log")

  (slot, filed_at) = each<(Moment?, Moment)>((hour(2), start), (none, hour(2)))
  expect broken_rule(state => {
    add_run(edit state, "a", start, slot)
    state.logs.put(("a", start), log_filed_at(filed_at))
  }).contains("filed under")
}

test "a log has a run, and is never changed" {
  expect broken_rule(state => state.logs.put(("a", hour(4)), log_filed_at(hour(4))))
    .contains("filed under")
  expect broken_rule(
    state => _ = state.logs.update(("a", hour(1)), log => log.file = attachments.fake_file("other"))
  ).contains("filed under")
}

test "a job's newest log is never deleted" {
  expect broken_rule(state => state.logs.remove(("a", hour(1)))) == "none"
  expect broken_rule(state => state.logs.remove(("a", hour(2)))).contains("newest log")
  expect broken_rule(state => state.logs.remove(("b", hour(0)))).contains("newest log")
}

test "a log that's deleted or pruned never comes back" {
  start = hour(each(-1, -2))
  expect broken_rule(state => state.logs.put(("b", start), log_filed_at(start)))
    .contains("never comes back")
}

test "a deletion is recorded as its log goes, and stays" {
  // These are a log that's still kept, one that was deleted already, and a pruned one.
  key = each<RunKey>(("a", hour(1)), ("b", hour(-1)), ("b", hour(-2)))
  expect broken_rule(state => state.deleted_logs.put(key, hour(3)), people.admin_role)
    .contains("a deletion is recorded")
  expect broken_rule(state => state.deleted_logs.remove(("b", hour(-1))), people.admin_role)
    .contains("a deletion is recorded")
}

test "only an admin deletes a log, and not a job's newest" {
  expect broken_rule(state => delete_log(edit state, ("a", hour(1)))).contains("only an admin")
  role = people.admin_role + each(0, 1)
  expect broken_rule(state => delete_log(edit state, ("a", hour(1))), role) == "none"
  expect broken_rule(state => delete_log(edit state, ("a", hour(2))), role).contains("newest log")
}

test "there are at most 10,000 jobs" {
  job = hourly_job()
  expect broken_rule(state => for n in 2..10_000 { state.jobs.insert("{n}", job) }) == "none"
  expect broken_rule(state => for n in 2..10_001 { state.jobs.insert("{n}", job) })
    .contains("too many")
}

test "an incident can only go from open to closed" {
  expect broken_rule(state => put_incident(edit state, "b", "3", none)) == "none"
  expect broken_rule(state => put_incident(edit state, "a", "2", each(Closer.all))) == "none"

  rule = "from open to closed"
  id = each("1", "2")
  expect broken_rule(state => state.incidents.remove(("a", id))).contains(rule)
  expect broken_rule(state => _ = state.incidents.update(("a", id), it => it.opened_at += 1s))
    .contains(rule)
  expect broken_rule(state => put_incident(edit state, "a", "1", each<Closer?>(none, :pause)))
    .contains(rule)
}

test "a job can't have a second open incident" {
  expect broken_rule(state => put_incident(edit state, "a", "3", none))
    .contains("until it's closed")
  expect broken_rule(state => state.watches.remove("a")).contains("until it's closed")
  expect broken_rule(state => {
    put_incident(edit state, "a", "3", none)
    state.watches.put("a", Watch { incident: "2" })
  }).contains("a watch names")
}

test "each opening and closing makes one alert, if alerts are on" {
  (name, id, closer) = each<(Str, Str, Closer?)>(("b", "3", none), ("a", "2", :run))
  (is_on, has_alert) = (each(true, false), each(true, false))
  broken = broken_rule(state => {
    state.makes_alerts = is_on
    put_incident(edit state, name, id, closer)
    if not has_alert {
      state.alerts.remove((name, id, if closer is none { 0 } else { 1 }))
    }
  })

  expect if is_on == has_alert { broken == "none" } else { broken.contains("an alert") }
  expect broken_rule(state => state.alerts.put(("a", "2", each(0, 1)), "other"))
    .contains("made once")
}

test "a job's oldest alert goes first" {
  expect broken_rule(state => state.alerts.remove(("a", "1", 0))) == "none"
  expect broken_rule(state => state.alerts.remove(each<AlertKey>(("a", "1", 1), ("a", "2", 0))))
    .contains("oldest alert")
}

test "an older watch's runs count from where its slots do, unless it had a time for them" {
  (saved, runs) = each<(Moment?, Moment)>((none, hour(2)), (hour(1), hour(1)))
  older = WatchV1 {
    incident: "1",
    counts_after: hour(2),
    runs_count_after: saved,
    reviewed_at: hour(3),
    next_review: hour(4),
  }

  cutoff = Cutoff { slots: hour(2), runs }
  expect Watch.upgrade(older)
    == Watch { incident: "1", cutoff, reviewed_at: hour(3), next_review: hour(4) }
  expect Watch.upgrade(WatchV1 {}) == Watch {}
}
