// A job's outcomes are its runs and the slots that are listed as missing. They go by the run's
// start or the slot's time, and a run wins a tie.
import ./job { Job }
import ./state { State }
import ./uploads { max_clock_lead }

// `since` is a missed slot, which has no exit code, or the start of a run that failed.
pub data Failure { since: Moment, exit_code: Int? }

pub type Outcome = success(Moment) | failure(Failure)

pub fn Outcome.time(self) -> Moment {
  match self {
    :success(started_at) => started_at
    :failure(failure) => failure.since
  }
}

// A run that would be refused now as in the future isn't an outcome yet. If it was accepted while
// the clock was ahead, it would otherwise hide every real outcome until its start really came.
fn last_run(state: State, name: Str, now: Moment) -> Outcome? {
  for row in state.runs.all().under(name).through((name, now + max_clock_lead)).reversed() {
    (started_at, exit_code) = (row.key().1, row.value().exit_code)
    if exit_code is none | some(0) { return :success(started_at) }
    return :failure(Failure { since: started_at, exit_code })
  }

  none
}

pub fn latest(state: State, name: Str, job: Job, now: Moment) -> Outcome? {
  run = last_run(state, name, now)
  for row in state.slots.all().under(name).through((name, now)).reversed() {
    slot = row.key().1
    if run is some(last) and slot <= last.time() { break }
    if row.value() is :missing and job.is_owed(slot, now) {
      return :failure(Failure { since: slot, exit_code: none })
    }
  }

  run
}

// A job that's fine stays so until the time given, unless a run or a slot is recorded. There's only
// such a time if the clock has been set back, so that what's recorded already lies ahead of it.
pub type Health = broken(Failure) | fine_until(Moment?)

// Looks for the failure that breaks the job, of those after `after`. That's its last run if that
// failed, or else the first slot that it has missed since.
pub fn health(state: State, name: Str, job: Job, after: Moment, now: Moment) -> Health {
  run = last_run(state, name, now)
  if run is some(:failure(failure)) and failure.since > after { return :broken(failure) }

  next_run = next_run_counts_at(state, name, now)
  var passed = max(after, run?.time() else after)
  while job.schedule.next(passed) is some(slot) {
    // If this one hasn't been checked, any later one has to wait, since the first is wanted.
    record = state.slots.get((name, slot)) else break
    grace_end = job.grace_end(slot)
    if now < grace_end { return :fine_until(min(grace_end, next_run else grace_end)) }
    if record is :missing { return :broken(Failure { since: slot, exit_code: none }) }
    passed = slot
  }

  :fine_until(next_run)
}

// When the first run that isn't an outcome yet becomes one.
fn next_run_counts_at(state: State, name: Str, now: Moment) -> Moment? {
  for row in state.runs.all().under(name).after((name, now + max_clock_lead)) {
    return row.key().1 - max_clock_lead
  }

  none
}
