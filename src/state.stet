// The stored data, and the rules that every change to it follows.
import error
import server/saved_state { Tx }
import server/store
import ./job { Job }

pub type State { pub jobs: store.Table<Text, Job> = store.Table() }
pub State is store.Tables

pub const database = saved_state.Database<State>.new()

// Fails with 404 if there's no such job.
pub fn State.job(self, name: Str) -> Job { error.found(@jobs.get(name)) }

pub State is saved_state.Stored {
  keeps_members = true

  fn rules(before: State, after: State, edit tx: Tx) {
    // A new table won't compile until it's listed here.
    State { jobs } = after

    tx.guard_rule(
      "a job is never removed",
      jobs.all_changes(before.jobs, (_, _, job) => job is not none),
    )
  }
}
