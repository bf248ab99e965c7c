// The stored data, and the rules that every change to it follows. The history only grows, so it's
// kept on disk.
import error
import server/attachments
import server/saved_state { Tx }
import server/store
import ./job { Job }

// A job's name, and when the run started.
pub type RunKey = (Text, Moment)

// A run's place in the history, which outlasts its log.
pub data Run {
  machine: Text,
  exit_code: Int?,
  received_at: Moment,
  slot: Moment?,
  log_bytes: Int,
  log_sha256: Text,
}

// A log that's still kept. Removing this row frees the file.
pub data KeptLog { file: attachments.File }

pub type State {
  pub jobs: store.Table<Text, Job> = store.Table(),
  pub runs: store.Table<RunKey, Run, store.OnDisk> = store.Table(),
  pub logs: store.Table<RunKey, KeptLog> = store.Table(),
}

pub State is store.Tables

pub const database = saved_state.Database<State>.new()

// Fails with 404 if there's no such job.
pub fn State.job(self, name: Str) -> Job { error.found(@jobs.get(name)) }

pub State is saved_state.Stored {
  keeps_members = true
  keeps_files = true

  fn rules(before: State, after: State, edit tx: Tx) {
    // A new table won't compile until it's listed here.
    State { jobs, runs, logs: _ } = after

    jobs_stay = jobs.all_changes(before.jobs, (_, _, job) => job is not none)
    tx.guard_rule("a job is never removed", jobs_stay)

    runs_stay = runs.all_old_rows(before.runs, _ => false)
    tx.guard_rule("a run is never changed or removed", runs_stay)
  }
}
