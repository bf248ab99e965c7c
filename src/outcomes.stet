// A job's outcomes are its runs and the slots that are listed as missing. They go by the run's
// start or the slot's time, and a run wins a tie.
import ./clock_lead { max_clock_lead, promised_lead }
import ./cutoff { Cutoff }
import ./job { Job }
import ./state { State }

// `since` is a missed slot, which has no exit code, or the start of a run that failed.
pub data Failure { since: Moment, exit_code: Int? }

pub type Outcome = success(Moment) | failure(Failure)

pub fn Outcome.time(self) -> Moment {
  match self {
    :success(started_at) => started_at
    :failure(failure) => failure.since
  }
}

// Whether the job has a run from `time` on, other than one that's over five minutes ahead.
pub spec fn has_run_from(state: State, name: Str, time: Moment, now: Moment) -> Bool {
  any start: Moment {
    time <= start <= now + promised_lead() and state.runs.row((name, start)) is not none
  }
}

// The exit code of the job's last run, if it started at this time. A run with none counts as 0.
spec fn last_exit_code(state: State, name: Str, start: Moment, now: Moment) -> Int? {
  run = try state.runs.row((name, start))
  if start > now + promised_lead() { return none }
  if any later: Moment {
    start < later <= now + promised_lead() and state.runs.row((name, later)) is not none
  } {
    return none
  }

  run.exit_code else 0
}

spec fn is_listed(state: State, name: Str, slot: Moment, now: Moment) -> Bool {
  slot <= now
    and state.slots.row((name, slot)) is some(:missing)
    and state.is_owed((name, slot), now)
}

// Whether this failure really happened, and no run has come after it.
pub spec fn stands(state: State, name: Str, failure: Failure, now: Moment) -> Bool {
  if failure.exit_code is some(code) {
    code != 0 and last_exit_code(state, name, failure.since, now) == some(code)
  } else {
    is_listed(state, name, failure.since, now) and not has_run_from(state, name, failure.since, now)
  }
}

// Whether the run that started at this time succeeded, and is the job's latest outcome.
pub spec fn has_recovered(state: State, name: Str, start: Moment, now: Moment) -> Bool {
  last_exit_code(state, name, start, now) == some(0) and every slot: Moment {
    if slot > start { not is_listed(state, name, slot, now) }
  }
}

// Whether a failure that counts stands. A missed slot may wait for earlier ones to be checked.
pub spec fn is_broken(state: State, name: Str, cutoff: Cutoff, now: Moment) -> Bool {
  any failure: Failure {
    cutoff.counts(failure)
      and stands(state, name, failure, now)
      and (failure.exit_code is not none or every slot: Moment {
        if slot < failure.since and state.has_slot((name, slot)) {
          state.slots.row((name, slot)) is not none
        }
      })
  }
}

pub spec fn lacks_incident(state: State, name: Str, now: Moment) -> Bool {
  state.jobs.row(name) is some(job)
    and not job.definition.is_paused
    and state.watch(name).incident is none
    and is_broken(state, name, state.watch(name).cutoff, now)
}

// A run that would be refused now as in the future isn't an outcome yet. If it was accepted while
// the clock was ahead, it would otherwise hide every real outcome until its start really came.
pub fn last_run(state: State, name: Str, now: Moment) -> Outcome? {
  claim match result {
    none => every start: Moment {
      start > now + promised_lead() or state.runs.row((name, start)) is none
    }
    some(:success(start)) => last_exit_code(state, name, start, now) == some(0)
    some(:failure(failure)) => failure.exit_code is not none and stands(state, name, failure, now)
  }

  for row in state.runs.all().under(name).through((name, now + max_clock_lead)).reversed() {
    (started_at, exit_code) = (row.key().1, row.value().exit_code)
    if exit_code is none | some(0) { return :success(started_at) }
    return :failure(Failure { since: started_at, exit_code })
  }

  none
}

pub fn latest(state: State, name: Str, job: Job, now: Moment) -> Outcome? {
  claim if state.jobs.row(name) == some(job) {
    (if result is some(:failure(failure)) { stands(state, name, failure, now) })
      and every start: Moment {
        (result == some(:success(start))) == has_recovered(state, name, start, now)
      }
  }

  run = last_run(state, name, now)
  for row in state.slots.all().under(name).through((name, now)).reversed() {
    invariant every time: Moment {
      if time <= now
          and state.slots.row((name, time)) is some(:missing)
          and job.is_owed(time, now) {
        _rest.rows_left().get((name, time)) is not none
      }
    }

    slot = row.key().1
    if run is some(last) and slot <= last.time() { break }
    if row.value() is :missing and job.is_owed(slot, now) {
      return :failure(Failure { since: slot, exit_code: none })
    }
  }

  run
}

// A job that's fine stays so until the time given, unless a run or a slot is recorded. There's only
// such a time if the clock has been set back, so that what's recorded already lies ahead of it.
pub type Health = broken(Failure) | fine_until(Moment?)

// Looks for the failure that breaks the job, of those that count. That's its last run if that
// failed, or else the first slot that it has missed since.
pub fn health(state: State, name: Str, job: Job, cutoff: Cutoff, now: Moment) -> Health {
  claim if state.jobs.row(name) == some(job) {
    match result {
      :broken(failure) => cutoff.counts(failure) and stands(state, name, failure, now)
      :fine_until(until) => (until is none or until is some(end) and end > now)
        and every time: Moment {
          if time >= now and (until is none or until is some(end) and time < end) {
            not is_broken(state, name, cutoff, time)
          }
        }
    }
  }

  run = last_run(state, name, now)
  if run is some(:failure(failure)) and cutoff.counts(failure) { return :broken(failure) }

  next_run = next_run_counts_at(state, name, now)
  after = cutoff.slots
  var passed = max(after, run?.time() else after)
  while job.schedule.next(passed) is some(slot) {
    invariant passed >= after and passed >= (run?.time() else after)
    invariant every time: Moment {
      if after < time <= passed
          and time > (run?.time() else after)
          and job.schedule.has_slot(time) {
        state.slots.row((name, time)) is some(:filled(_))
      }
    }

    // If this one hasn't been checked, any later one has to wait, since the first is wanted.
    record = state.slots.get((name, slot)) else break
    listed_at = max(slot, job.grace_end(slot))
    if now < listed_at { return :fine_until(min(listed_at, next_run else listed_at)) }
    if record is :missing { return :broken(Failure { since: slot, exit_code: none }) }
    passed = slot
  }

  :fine_until(next_run)
}

// When the first run that isn't an outcome yet becomes one.
fn next_run_counts_at(state: State, name: Str, now: Moment) -> Moment? {
  claim if result is some(time) { time > now }
  claim every start: Moment {
    if start > now + promised_lead() and state.runs.row((name, start)) is not none {
      result is some(time) and time + promised_lead() <= start
    }
  }

  for row in state.runs.all().under(name).after((name, now + max_clock_lead)) {
    return row.key().1 - max_clock_lead
  }

  none
}
