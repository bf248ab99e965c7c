// Prunes every job's logs at midnight UTC. Each job gets changes of its own, so that a large one
// doesn't hold up uploads, and a restart carries on where it stopped.
import server/http
import server/jobs
import server/saved_state { Tx }
import ./clock_lead { max_clock_lead, promised_lead }
import ./retention { FiledLog }
import ./state { database, RunKey, State }

// Freeing a file edits about five rows, and a change should edit fewer than 10,000.
const removals_per_change = 1000

pub fn add_nightly_work(edit router: http.Router<Text>) {
  router.background(() => jobs.every(database, "prune", 24h, begin_night))
  router.background(() => {
    jobs.when_due(
      database,
      s => s.to_prune.times(it => it.due),
      (state, tx, name) => { prune_some(edit state, edit tx, name, removals_per_change) },
    )
  })
}

fn begin_night(edit state: State, edit tx: Tx) {
  claim every name: Text {
    if state.jobs.row(name) is not none { state.to_prune.row(name) == tx.now }
  }

  tx.allow_when_full()  // Pruning is what makes room.
  for name in state.jobs.all().keys() { state.to_prune.put(name, tx.now) }
}

// Removes up to `limit` of the logs that the job doesn't keep. If more are left, it's due again.
fn prune_some(edit state: State, edit tx: Tx, name: Str, limit: Size) {
  claim fails == ((old state).jobs.row(name) is none)
  claim identical(state, State { ..old state, logs: state.logs, to_prune: state.to_prune })
  claim every other: Text {
    other == name or state.to_prune.row(other) == (old state).to_prune.row(other)
  }

  // It only removes logs of this job that retention doesn't keep.
  claim every key: RunKey {
    identical(state.logs.row(key), (old state).logs.row(key))
      or (key.0 == name
        and state.logs.row(key) is none
        and not (old state).should_keep(key, tx.now))
  }

  // Whatever the rule says, a log only goes if the job still has a newer one.
  claim every start: Moment {
    if (old state).logs.row((name, start)) is not none {
      any newer: Moment { newer >= start and state.logs.row((name, newer)) is not none }
    }
  }

  // The next batch will pick the same logs to keep.
  claim every start: Moment {
    state.should_keep((name, start), tx.now) == (old state).should_keep((name, start), tx.now)
  }

  // The job's night only ends when no other log is left, and until then each batch removes some.
  claim if succeeds and (old state).to_prune.row(name) is some(due) and limit > 0 {
    if state.to_prune.row(name) is some(next) {
      next == due + 1ms and any key: RunKey {
        (old state).logs.row(key) is not none and state.logs.row(key) is none
      }
    } else {
      every start: Moment {
        (state.logs.row((name, start)) is not none)
          == (old state).should_keep((name, start), tx.now)
      }
    }
  }

  tx.allow_when_full()
  unwanted = unwanted_logs(state, name, tx.now)
  for done, started_at in unwanted.first_items(limit) {
    invariant every key: RunKey {
      identical(
        state.logs.row(key),
        if key.0 == name and unwanted[..done].has(key.1) {
          none
        } else {
          (old state).logs.row(key)
        },
      )
    }

    state.logs.remove((name, started_at))
  }

  if unwanted.size <= limit {
    state.to_prune.remove(name)
  } else {
    // This is the log that shows that the batch removed some.
    prove limit == 0
      or ((old state).logs.row((name, unwanted[0])) is not none
        and state.logs.row((name, unwanted[0])) is none)
    _ = state.to_prune.update(name, due => { due += 1ms })
  }

  proof same_logs_are_kept(old state, state, name, tx.now)
  proof retention.has_newest((old state).logs_of(name, tx.now))
}

proof fn same_logs_are_kept(before: State, after: State, name: Str, now: Moment) {
  require identical(after.jobs, before.jobs)
  require every start: Moment {
    identical(after.logs.row((name, start)), before.logs.row((name, start)))
      or (after.logs.row((name, start)) is none and not before.should_keep((name, start), now))
  }

  claim every start: Moment {
    after.should_keep((name, start), now) == before.should_keep((name, start), now)
  }

  if before.jobs.row(name) is some(job) {
    retention.same_logs_are_kept(
      job.definition.keep,
      before.logs_of(name, now),
      after.logs_of(name, now),
    )
  }
}

// Returns the starts of the runs whose logs the job doesn't keep.
fn unwanted_logs(state: State, name: Str, now: Moment) -> List<Moment> {
  claim fails == (state.jobs.row(name) is none)
  claim if succeeds {
    every start: Moment {
      result.has(start)
        == (state.logs.row((name, start)) is not none and not state.should_keep((name, start), now))
    }
  }

  policy = state.job(name).definition.keep
  logs = newest_first(state, name, now)
  proof retention.same_logs_are_kept(policy, state.logs_of(name, now), logs)
  var unwanted = List<Moment>()
  for i, is_kept in policy.keeps(logs) {
    invariant every start: Moment {
      unwanted.has(start) == any j in 0..i {
        logs[j].started_at == start and not state.should_keep((name, start), now)
      }
    }

    if not is_kept { unwanted.push(logs[i].started_at) }
  }

  unwanted
}

// Leaves out a log that would be refused now as in the future. If it was accepted while the clock
// was ahead, it would otherwise be kept in place of the real ones.
fn newest_first(state: State, name: Str, now: Moment) -> List<FiledLog> {
  claim retention.is_newest_first(result)
  claim every log in result { state.has_log(name, log, now) }
  claim every log: FiledLog {
    if state.has_log(name, log, now) { result.has(log) }
  }

  var logs = List<FiledLog>()
  for row in state.logs.all().under(name).through((name, now + max_clock_lead)).reversed() {
    invariant every key: RunKey {
      if _rest.rows_left().get(key) is not none {
        key.0 == name
          and key.1 <= now + promised_lead()
          and every log in logs { key.1 < log.started_at }
      }
    }

    invariant every log: FiledLog {
      if state.has_log(name, log, now) {
        logs.has(log) or _rest.rows_left().get((name, log.started_at)) is not none
      }
    }

    logs.push(FiledLog { started_at: row.key().1, filed_at: row.value().filed_at })
  }

  logs
}
