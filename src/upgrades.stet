// Brings the data of older releases up to date, so that no other module has to know about it.
import server/rules
import server/saved_state { Tx }
import ./cutoff { Cutoff }
import ./incidents
import ./outcomes
import ./state { database, IncidentKey, State }

// A change should be small, so many jobs are handled in several.
const jobs_per_change = 200

// Call this at each start, before serving. It may open incidents.
pub fn run() {
  // The order matters, since an incident only opens for a slot that's listed as missing.
  infer_extensions()
  watch_older_jobs()
}

// Jobs didn't always remember when their grace periods were made longer. This runs once, so that
// the slots which a longer grace period had left listed still are.
fn infer_extensions() {
  if database.state().has_extensions { return }
  database.change(rules.no_caller(), (state, tx) => {
    tx.allow_when_full()
    for name in state.jobs.all().keys() {
      _ = state.jobs.update(name, job => job.infer_extension(tx.now))
    }

    state.has_extensions = true
  })
}

// A job in data from before incidents has no watch. It gets one in the same change as its incident,
// so a start that's cut short goes on where it stopped.
fn watch_older_jobs() {
  for names in unwatched_jobs(database.state()).chunks(jobs_per_change) {
    database.change(rules.no_caller(), (state, tx) => {
      tx.allow_when_full()
      spec before = state
      for name in names {
        invariant identical(state.jobs, before.jobs)
          and identical(state.runs, before.runs)
          and identical(state.slots, before.slots)
        invariant every other: Text {
          if before.watches.row(other) is not none {
            state.watches.row(other) == before.watches.row(other)
          } else {
            state.watch(other).cutoff == Cutoff {} or tx.now < Moment.epoch()
          }
        }

        invariant every key: IncidentKey {
          if before.incidents.row(key) is none and state.incidents.row(key) is some(incident) {
            before.watches.row(key.0) is none
              and outcomes.stands(before, key.0, incident.failure, tx.now)
          }
        }

        watch_older_job(edit state, edit tx, name)
      }
    })
  }
}

fn unwatched_jobs(state: State) -> List<Text> {
  state.jobs.all().keys().filter(name => not state.watches.has(name))
}

fn watch_older_job(edit state: State, edit tx: Tx, name: Str) {
  claim if (old state).watches.row(name) is not none {
    identical(state, old state)
  } else {
    state.watch(name).cutoff == Cutoff {} or tx.now < Moment.epoch()
  }

  claim every other: Text {
    other == name or state.watches.row(other) == (old state).watches.row(other)
  }

  claim every key: IncidentKey {
    state.incidents.row(key) == (old state).incidents.row(key)
      or (key.0 == name
        and state.incidents.row(key) is some(incident)
        and outcomes.stands(old state, name, incident.failure, tx.now))
  }

  job = state.jobs.get(name) else panic("a job is never removed")
  if state.watches.has(name) { return }
  latest = outcomes.latest(state, name, job, tx.now)
  if latest is some(:failure(failure)) and not job.definition.is_paused {
    incidents.open(edit state, edit tx, name, failure)
  }

  incidents.review(edit state, edit tx, name)
}
