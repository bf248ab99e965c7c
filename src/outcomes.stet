// A job's outcomes are its runs and the slots that are listed as missing. They go by the run's
// start or the slot's time, and a run wins a tie.
import ./job { Job }
import ./state { State }

// `since` is a missed slot, which has no exit code, or the start of a run that failed.
pub data Failure { since: Moment, exit_code: Int? }

pub type Outcome = success(Moment) | failure(Failure)

pub fn Outcome.time(self) -> Moment {
  match self {
    :success(started_at) => started_at
    :failure(failure) => failure.since
  }
}

fn last_run(state: State, name: Str) -> Outcome? {
  for row in state.runs.all().under(name).reversed() {
    (started_at, exit_code) = (row.key().1, row.value().exit_code)
    if exit_code is none | some(0) { return :success(started_at) }
    return :failure(Failure { since: started_at, exit_code })
  }

  none
}

pub fn latest(state: State, name: Str, job: Job, now: Moment) -> Outcome? {
  run = last_run(state, name)
  for row in state.slots.all().under(name).through((name, now)).reversed() {
    slot = row.key().1
    if run is some(last) and slot <= last.time() { break }
    if row.value() is :missing and job.is_owed(slot, now) {
      return :failure(Failure { since: slot, exit_code: none })
    }
  }

  run
}

// The failure that breaks the job, of those after `after`. That's its last run if that failed, or
// else the first slot that it has missed since.
pub fn first_failure(state: State, name: Str, job: Job, after: Moment, now: Moment) -> Failure? {
  run = last_run(state, name)
  if run is some(:failure(failure)) and failure.since > after { return failure }

  var passed = max(after, run?.time() else after)
  loop {
    (time, is_missing) = try next_record(state, name, try job.schedule.next(passed))
    if not job.is_past_grace(time, now) { return none }
    if is_missing and job.schedule.has_slot(time) {
      return Failure { since: time, exit_code: none }
    }

    passed = time
  }
}

// The first recorded slot from this time on, and whether it's recorded as missing.
fn next_record(state: State, name: Str, time: Moment) -> (Moment, Bool)? {
  for row in state.slots.all().under(name).from((name, time)) {
    return (row.key().1, row.value() is :missing)
  }

  none
}
