// The history of runs.
part of state

// A job's name, and when the run started.
pub type RunKey = (Text, Moment)

// A run's place in the history, which outlasts its log.
pub data Run {
  machine: Text,
  exit_code: Int?,
  received_at: Moment,
  slot: Moment?,
  log_bytes: Int,
  log_sha256: Text,
}

fn run_rules(before: State, after: State, edit tx: Tx) {
  runs_stay = after.runs.all_old_rows(before.runs, _ => false)
  tx.guard_rule("a run is never changed or removed", runs_stay)

  if not tx.skips_proof {
    proved require runs_stay
  }
}
