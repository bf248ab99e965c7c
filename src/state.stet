// The stored data, and the rules that every change to it follows.
import server/saved_state { Tx }
import server/store

const name_letters = ascii_set("abcdefghijklmnopqrstuvwxyz0123456789-_.")

// The name of a job or a machine. It's safe in a URL and in a file's name.
pub type Name = Text where is_name(it), "must be 1 to 253 of a-z, 0-9, '-', '_' and '.'"

fn is_name(text: Str) -> Bool {
  1 <= text.size <= 253 and not text.starts_with(".") and text.bytes.all(c => name_letters.has(c))
}

pub data Job { machine: Name }

pub type State { pub jobs: store.Table<Text, Job> = store.Table() }
pub State is store.Tables

pub const database = saved_state.Database<State>.new()

pub State is saved_state.Stored {
  keeps_members = true

  fn rules(before: State, after: State, edit tx: Tx) {
    // A new table won't compile until it's listed here.
    State { jobs } = after

    tx.guard_rule(
      "a job is never removed",
      jobs.all_changes(before.jobs, (_, _, job) => job is not none),
    )
  }
}
