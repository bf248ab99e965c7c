// The logs that are kept, and their pruning and deletion.
part of state

// A log that's still kept. Removing this row frees the file. Retention files it under its run's
// slot, or under the run's start if that has no slot.
pub data KeptLog { file: attachments.File, filed_at: Moment }

pub data PruneIndexes { due: store.Due }

pub PruneIndexes is store.Indexes<Text, Moment> {
  fn add_keys(edit self, _name: Text, time: Moment) { @due.add(time) }
}

pub fn State.has_newer_log(self, key: RunKey) -> Bool {
  claim result == any newer: Moment { newer > key.1 and @logs.row((key.0, newer)) is not none }

  @logs.all().under(key.0).after(key).limit(1).keys().first() is not none
}

// ## Rules

fn log_rules(before: State, after: State, edit tx: Tx) {
  State { runs, logs, deleted_logs, .. } = after

  runs_have_logs =
    runs.all_changes(before.runs, (key, old_run, _) => old_run is not none or logs.has(key))
  tx.guard_rule("a new run's log is kept", runs_have_logs)

  logs_are_filed = logs.all_changes(before.logs, (key, old_log, log) => {
    filed_at = log?.filed_at else return true
    old_log is none and runs.get(key) is some(run) and filed_at == (run.slot else key.1)
  })

  tx.guard_rule("a log is filed under its run's slot, and never changed", logs_are_filed)

  newest_log_stays =
    logs.all_changes(before.logs, (key, _, log) => log is not none or after.has_newer_log(key))
  tx.guard_rule("a job's newest log is never deleted", newest_log_stays)

  logs_stay_gone =
    logs.all_changes(before.logs, (key, _, log) => log is none or not before.runs.has(key))
  tx.guard_rule("a log that's gone never comes back", logs_stay_gone)

  deletions_are_final = deleted_logs.all_changes(before.deleted_logs, (key, old_time, _) => {
    old_time is none and before.logs.has(key) and not logs.has(key)
  })

  tx.guard_rule("a deletion is recorded as its log goes, and stays", deletions_are_final)

  tx.guard_rule(
    "only an admin deletes a log",
    deleted_logs.all_changes(before.deleted_logs, (_, _, _) => tx.role >= people.admin_role),
  )

  if not tx.skips_proof {
    proved require runs_have_logs
    proved require logs_are_filed
    proved require newest_log_stays
    proved require logs_stay_gone
    proved require deletions_are_final

    // These are only proved.
    proved require retained_logs_only_go_by_deletion(before, after, tx.now)
    proved require pruning_leaves_a_newer_log(before, after, tx.now)
    proved require deletion_changes_nothing_else(before, after)
  }
}

spec fn retained_logs_only_go_by_deletion(before: State, after: State, now: Moment) -> Bool {
  every key: RunKey {
    if before.should_keep(key, now) and after.logs.row(key) is none {
      before.deleted_logs.row(key) is none and after.deleted_logs.row(key) is not none
    }
  }
}

// A log from the future doesn't count as the newer one.
spec fn pruning_leaves_a_newer_log(before: State, after: State, now: Moment) -> Bool {
  every key: RunKey {
    if before.logs.row(key) is not none
        and after.logs.row(key) is none
        and after.deleted_logs.row(key) is none {
      any newer: Moment {
        key.1 < newer <= now + promised_lead() and after.logs.row((key.0, newer)) is not none
      }
    }
  }
}

spec fn deletion_changes_nothing_else(before: State, after: State) -> Bool {
  every key: RunKey {
    if after.deleted_logs.row(key) != before.deleted_logs.row(key) {
      identical(after, State { ..before, logs: after.logs, deleted_logs: after.deleted_logs })
        and after.logs.differs_only_at(before.logs, key)
    }
  }
}

// ## Terms for claims

// Whether this log is stored, and is either over five minutes ahead of the clock, or kept by the
// retention rule under its job's counts.
pub spec fn State.should_keep(self, key: RunKey, now: Moment) -> Bool {
  @jobs.row(key.0) is some(job)
    and @logs.row(key) is some(log)
    and (key.1 > now + promised_lead()
      or job.definition.keep.should_keep(@logs_of(key.0, now), FiledLog {
        started_at: key.1,
        filed_at: log.filed_at,
      }))
}

// The logs that retention chooses among.
pub spec fn State.logs_of(self, name: Str, now: Moment) -> [FiledLog] {
  opaque

  claim every log in result { @has_log(name, log, now) }
  claim every log: FiledLog {
    if @has_log(name, log, now) { result.has(log) }
  }

  @logs.entries()
    .filter(((key, _)) => key.0 == name and key.1 <= now + promised_lead())
    .map(((key, log)) => FiledLog { started_at: key.1, filed_at: log.filed_at })
}

pub spec fn State.has_log(self, name: Str, log: FiledLog, now: Moment) -> Bool {
  log.started_at <= now + promised_lead()
    and @logs.row((name, log.started_at)) is some(row)
    and row.filed_at == log.filed_at
}
