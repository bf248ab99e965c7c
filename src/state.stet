// The stored data, and the rules that every change to it follows. The history only grows, so it's
// kept on disk.
//
// Each part has one subject's rows, indexes and rules. Its function of rules first gives
// `tx.guard_rule` those that are checked on every change. It then lists those that are proved of
// every change, including some that would read too many rows to check. `skips_proof` is only true
// in the tests that break a rule on purpose.
part state/jobs, state/runs, state/slots, state/logs, state/incidents, state/alerts
part upgrades/watch

import error
import server/attachments
import server/saved_state { Tx }
import server/store
import ./clock_lead { promised_lead }
import ./cutoff { Cutoff }
import ./job { Job }
import ./outcomes { Failure }
import ./people
import ./retention { FiledLog }

pub type State {
  pub jobs: store.Table<Text, Job, store.InMemory, JobIndexes> = store.Table(),
  pub slots: store.Table<SlotKey, Slot, store.OnDisk, SlotIndexes> = store.Table(),
  pub runs: store.Table<RunKey, Run, store.OnDisk> = store.Table(),
  pub logs: store.Table<RunKey, KeptLog> = store.Table(),
  // When an admin deleted each log. Any other run that has no log was pruned.
  pub deleted_logs: store.Table<RunKey, Moment, store.OnDisk> = store.Table(),
  // The jobs that tonight's pruning hasn't finished with.
  pub to_prune: store.Table<Text, Moment, store.InMemory, PruneIndexes> = store.Table(),
  pub incidents: store.Table<IncidentKey, Incident, store.OnDisk, IncidentIndexes> = store.Table(),
  pub watches: store.Table<Text, Watch, store.InMemory, WatchIndexes> = store.Table(),
  // The bodies of the alerts that haven't been delivered or given up.
  pub alerts: store.Table<AlertKey, Text, store.OnDisk> = store.Table(),
  // Whether the service was last started with ALERT_URL.
  pub makes_alerts: Bool = false,
  // Only upgrades.stet uses this, to remember that `infer_extensions` has run.
  pub has_extensions: Bool = false,
}

pub State is store.Tables

pub const database = saved_state.Database<State>.new()

pub State is saved_state.Stored {
  keeps_members = true
  keeps_files = true
  keeps_jobs = true

  fn rules(before: State, after: State, edit tx: Tx) {
    // A new table won't compile until it's listed here, so that it's given its rules.
    State {
      jobs: _,
      slots: _,
      runs: _,
      logs: _,
      deleted_logs: _,
      to_prune: _,
      incidents: _,
      watches: _,
      alerts: _,
      makes_alerts: _,
      has_extensions: _,
    } = after

    job_rules(before, after, edit tx)
    run_rules(before, after, edit tx)
    slot_rules(before, after, edit tx)
    log_rules(before, after, edit tx)
    incident_rules(before, after, edit tx)
    alert_rules(before, after, edit tx)

    // A function only passes its helpers' `proved require` lines on to its callers, which are the
    // changes, if it has such a line itself.
    proved require true
  }
}
