// Opens an incident when a job breaks, and closes it when the job recovers or is paused. That's
// done in the change that causes it, so no crash can come between the two.
import server/saved_state { Tx }
import ./outcomes { Failure }
import ./state { Closer, Closing, Incident, State, Watch }

// Call this in each change to a job, its runs or its slots.
pub fn review(edit state: State, edit tx: Tx, name: Str) {
  job = state.jobs.get(name) else panic("a job that's reviewed is there")
  watch = state.watch(name)
  if job.definition.is_paused {
    close(edit state, edit tx, name, :pause)
  } else if watch.incident is none {
    failure = outcomes.first_failure(state, name, job, watch.counts_after, tx.now) else return
    open(edit state, edit tx, name, failure)
  }
}

// Reviews a job that has a new run.
pub fn review_run(edit state: State, edit tx: Tx, name: Str, started_at: Moment) {
  job = state.jobs.get(name) else panic("a run has a job")
  if outcomes.latest(state, name, job, tx.now) == some(:success(started_at)) {
    close(edit state, edit tx, name, :run)
  }

  review(edit state, edit tx, name)
}

// Reviews a job that has just been saved.
pub fn review_definition(edit state: State, edit tx: Tx, name: Str, was_paused: Bool) {
  if was_paused {
    state.watches.put(name, Watch { ..state.watch(name), counts_after: tx.now })
  }

  review(edit state, edit tx, name)
}

fn open(edit state: State, edit tx: Tx, name: Str, failure: Failure) {
  id = tx.new_id()
  state.incidents.insert((name, id), Incident { opened_at: tx.now, failure, closing: none })
  state.watches.put(name, Watch { ..state.watch(name), incident: id })
}

// Does nothing if the job has no open incident.
fn close(edit state: State, edit tx: Tx, name: Str, closer: Closer) {
  (key, incident) = state.open_incident(name) else return
  state.incidents.put(key, Incident { ..incident, closing: Closing { at: tx.now, closer } })
  state.watches.put(name, Watch { ..state.watch(name), incident: none })
}
