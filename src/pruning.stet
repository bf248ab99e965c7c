// Prunes every job's logs at midnight UTC. Each job gets changes of its own, so that a large one
// doesn't hold up uploads, and a restart carries on where it stopped.
import server/http
import server/jobs
import server/saved_state { Tx }
import ./retention { FiledLog }
import ./state { database, RunKey, State }

// Freeing a file edits about five rows, and a change should edit fewer than 10,000.
const removals_per_change = 1000

pub fn add_nightly_work(edit router: http.Router<Text>) {
  router.background(() => jobs.every(database, "prune", 24h, begin_night))
  router.background(() => {
    jobs.when_due(
      database,
      s => s.to_prune.times(it => it.due),
      (state, tx, name) => { prune_some(edit state, edit tx, name, removals_per_change) },
    )
  })
}

fn begin_night(edit state: State, edit tx: Tx) {
  tx.allow_when_full()  // Pruning is what makes room.
  for name in state.jobs.all().keys() { state.to_prune.put(name, tx.now) }
}

// Removes up to `limit` of the logs that the job doesn't keep. If more are left, it's due again.
fn prune_some(edit state: State, edit tx: Tx, name: Str, limit: Size) {
  tx.allow_when_full()
  unwanted = unwanted_logs(state, name)
  for started_at in unwanted.first_items(limit) { state.logs.remove((name, started_at)) }

  if unwanted.size <= limit {
    state.to_prune.remove(name)
  } else {
    _ = state.to_prune.update(name, due => { due += 1ms })
  }
}

// Returns the starts of the runs whose logs the job doesn't keep.
fn unwanted_logs(state: State, name: Str) -> List<Moment> {
  logs = newest_first(state, name)
  var unwanted = List<Moment>()
  for i, is_kept in state.job(name).definition.keep.keeps(logs) {
    if not is_kept { unwanted.push(logs[i].started_at) }
  }

  unwanted
}

fn newest_first(state: State, name: Str) -> List<FiledLog> {
  claim retention.is_newest_first(result)

  var logs = List<FiledLog>()
  for row in state.logs.all().under(name).reversed() {
    invariant retention.is_newest_first(logs)
    invariant every key: RunKey {
      if _rest.rows_left().get(key) is not none {
        key.0 == name and every log in logs { key.1 < log.started_at }
      }
    }

    logs.push(FiledLog { started_at: row.key().1, filed_at: row.value().filed_at })
  }

  logs
}
