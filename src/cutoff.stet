// Which of a job's failures count, and so can open an incident.
import ./outcomes { Failure, Outcome }

// Only a slot or a run that's later than these counts. At first, they're before any run can start.
pub data Cutoff { slots: Moment = Moment.epoch() - 1ms, runs: Moment = Moment.epoch() - 1ms }

pub fn Cutoff.counts(self, failure: Failure) -> Bool {
  failure.since > if failure.exit_code is none { @slots } else { @runs }
}

// The wrapper rounds a start down to the second, so a new run counts from the beginning of this
// one. A run that's already here doesn't count, even if its machine's clock is ahead.
pub fn Cutoff.at_resume(now: Moment, last_run: Outcome?) -> Cutoff {
  var runs = now.round_down(1s) - 1us
  if last_run is some(run) { runs = max(runs, run.time()) }
  Cutoff { slots: now, runs }
}

// Once the clock has been set back, the failures that count are the new ones from here on. So an
// old one doesn't count again because the success after it now lies ahead, and a job that was
// resumed at a time that now lies ahead doesn't wait for that.
pub fn Cutoff.after_set_back(self, now: Moment, latest: Outcome?) -> Cutoff {
  earlier = if @slots > now { Cutoff {} } else { self }
  time = latest?.time() else return earlier
  Cutoff { slots: max(earlier.slots, time), runs: max(earlier.runs, time) }
}
