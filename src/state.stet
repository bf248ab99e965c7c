// The stored data, and the rules that every change to it follows. The history only grows, so it's
// kept on disk.
import error
import server/attachments
import server/saved_state { Tx }
import server/store
import ./job { Job }
import ./outcomes { Cutoff, Failure }
import ./people
import ./retention { FiledLog }

// A job's name, and when the run started.
pub type RunKey = (Text, Moment)

// A run's place in the history, which outlasts its log.
pub data Run {
  machine: Text,
  exit_code: Int?,
  received_at: Moment,
  slot: Moment?,
  log_bytes: Int,
  log_sha256: Text,
}

// A log that's still kept. Removing this row frees the file. Retention files it under its run's
// slot, or under the run's start if that has no slot.
pub data KeptLog { file: attachments.File, filed_at: Moment }

// A job's name, and the time of the slot.
pub type SlotKey = (Text, Moment)

// `filled` has the start of the first run that arrived for it. A slot has no row until it's filled
// or its grace period is over.
pub type Slot = filled(Moment) | missing

// A job's name, and the incident's id. Ids are in the order that they were made.
pub type IncidentKey = (Text, Text)

pub type Closer = run | pause
pub data Closing { at: Moment, closer: Closer }
pub data Incident { opened_at: Moment, failure: Failure, closing: Closing? }

// An incident's key, and 0 for its opening or 1 for its closing. So a job's alerts are in order.
pub type AlertKey = (Text, Text, Int)

pub fn alert_key(key: IncidentKey, incident: Incident) -> AlertKey {
  (key.0, key.1, if incident.closing is none { 0 } else { 1 })
}

// What's remembered of a job in order to open and close its incidents.
pub data Watch {
  // The id of the one that's open.
  incident: Text? = none,
  // Only a later failure opens one. At first, this is before any run can start.
  counts_after: Moment = Moment.epoch() - 1ms,
  // Once the job has been resumed, a run goes by this instead.
  runs_count_after: Moment? = none,
  reviewed_at: Moment = Moment.epoch(),
  // When it has to be reviewed again, even if nothing has changed.
  next_review: Moment? = none,
}

pub fn Watch.cutoff(self) -> Cutoff {
  Cutoff { slots: @counts_after, runs: @runs_count_after else @counts_after }
}

pub data JobIndexes { checks: store.Due }

pub JobIndexes is store.Indexes<Text, Job> {
  fn add_keys(edit self, _name: Text, job: Job) { @checks.add(job.next_check()) }
}

pub data SlotIndexes { missing_by_time: store.Index<Moment>, missing_by_job: store.Index<SlotKey> }

pub SlotIndexes is store.Indexes<SlotKey, Slot> {
  fn add_keys(edit self, key: SlotKey, slot: Slot) {
    if slot is :missing {
      @missing_by_time.add(key.1)
      @missing_by_job.add(key)
    }
  }
}

pub data IncidentIndexes {
  by_id: store.Index<Text>,
  open_by_id: store.Index<Text>,
  open_by_job: store.Index<Text>,
}

pub IncidentIndexes is store.Indexes<IncidentKey, Incident> {
  fn add_keys(edit self, key: IncidentKey, incident: Incident) {
    @by_id.add(key.1)
    if incident.closing is none {
      @open_by_id.add(key.1)
      @open_by_job.add(key.0)
    }
  }
}

pub data WatchIndexes { reviewed_at: store.Index<Moment>, reviews: store.Due }

pub WatchIndexes is store.Indexes<Text, Watch> {
  fn add_keys(edit self, _name: Text, watch: Watch) {
    @reviewed_at.add(watch.reviewed_at)
    @reviews.add(watch.next_review)
  }
}

pub data PruneIndexes { due: store.Due }

pub PruneIndexes is store.Indexes<Text, Moment> {
  fn add_keys(edit self, _name: Text, time: Moment) { @due.add(time) }
}

pub type State {
  pub jobs: store.Table<Text, Job, store.InMemory, JobIndexes> = store.Table(),
  pub slots: store.Table<SlotKey, Slot, store.OnDisk, SlotIndexes> = store.Table(),
  pub runs: store.Table<RunKey, Run, store.OnDisk> = store.Table(),
  pub logs: store.Table<RunKey, KeptLog> = store.Table(),
  // When an admin deleted each log. Any other run that has no log was pruned.
  pub deleted_logs: store.Table<RunKey, Moment, store.OnDisk> = store.Table(),
  // The jobs that tonight's pruning hasn't finished with.
  pub to_prune: store.Table<Text, Moment, store.InMemory, PruneIndexes> = store.Table(),
  pub incidents: store.Table<IncidentKey, Incident, store.OnDisk, IncidentIndexes> = store.Table(),
  pub watches: store.Table<Text, Watch, store.InMemory, WatchIndexes> = store.Table(),
  // The bodies of the alerts that haven't been delivered or given up.
  pub alerts: store.Table<AlertKey, Text, store.OnDisk> = store.Table(),
  // Whether the service was last started with ALERT_URL.
  pub makes_alerts: Bool = false,
  // This is false in data from before jobs remembered when their grace periods were made longer.
  pub has_extensions: Bool = false,
}

pub State is store.Tables

pub const database = saved_state.Database<State>.new()

// Fails with 404 if there's no such job.
pub fn State.job(self, name: Str) -> Job { error.found(@jobs.get(name)) }

pub fn State.watch(self, name: Str) -> Watch { @watches.get(name) else Watch {} }

// Returns the job's open incident, with its key.
pub fn State.open_incident(self, name: Str) -> (IncidentKey, Incident)? {
  key: IncidentKey = (name, try @watch(name).incident)
  incident = @incidents.get(key) else panic("an incident is never removed")
  if incident.closing is not none { panic("a watch names an open incident") }
  (key, incident)
}

// Returns the job's oldest waiting alert, with its body.
pub fn State.first_alert(self, name: Str) -> (AlertKey, Text)? {
  for row in @alerts.all().under(name) { return (row.key(), row.value()) }
  none
}

pub fn State.has_newer_log(self, key: RunKey) -> Bool {
  claim result == any newer: Moment { newer > key.1 and @logs.row((key.0, newer)) is not none }

  @logs.all().under(key.0).after(key).limit(1).keys().first() is not none
}

// Whether this log is stored, and is either over five minutes ahead of the clock, or kept by the
// retention rule under its job's counts.
pub spec fn State.should_keep(self, key: RunKey, now: Moment) -> Bool {
  @jobs.row(key.0) is some(job)
    and @logs.row(key) is some(log)
    and (key.1 > now + 5m or job.definition.keep.should_keep(@logs_of(key.0, now), FiledLog {
      started_at: key.1,
      filed_at: log.filed_at,
    }))
}

// The logs that retention chooses among.
pub spec fn State.logs_of(self, name: Str, now: Moment) -> [FiledLog] {
  opaque

  claim every log in result { @has_log(name, log, now) }
  claim every log: FiledLog {
    if @has_log(name, log, now) { result.has(log) }
  }

  @logs.entries()
    .filter(((key, _)) => key.0 == name and key.1 <= now + 5m)
    .map(((key, log)) => FiledLog { started_at: key.1, filed_at: log.filed_at })
}

pub spec fn State.has_log(self, name: Str, log: FiledLog, now: Moment) -> Bool {
  log.started_at <= now + 5m
    and @logs.row((name, log.started_at)) is some(row)
    and row.filed_at == log.filed_at
}

pub spec fn State.has_slot(self, key: SlotKey) -> Bool {
  @jobs.row(key.0) is some(job) and job.schedule.has_slot(key.1)
}

// Whether this is one of its job's slots, and its grace period is over.
pub spec fn State.is_owed(self, key: SlotKey, now: Moment) -> Bool {
  @has_slot(key) and @jobs.row(key.0) is some(job) and job.is_past_grace(key.1, now)
}

// Each slot that's marked as checked is recorded as filled or missing.
pub spec fn State.records_checked_slots(self) -> Bool {
  every key: SlotKey {
    if @jobs.row(key.0) is some(job)
        and job.schedule.has_slot(key.1)
        and key.1 <= job.checked_through {
      @slots.row(key) is not none
    }
  }
}

pub proof fn new_state_records_checked_slots() { claim State {}.records_checked_slots() }

spec fn State.is_paused(self, name: Str) -> Bool { @jobs.row(name)?.definition.is_paused == true }

spec fn State.is_open(self, key: IncidentKey) -> Bool {
  @incidents.row(key) is some(incident) and incident.closing is none
}

// A job's watch names just its open incident, so there's at most one. A paused job has none.
spec fn State.watches_open_incidents(self) -> Bool {
  (every key: IncidentKey { @is_open(key) == (@watch(key.0).incident == some(key.1)) })
    and every name: Text {
      if @is_paused(name) { @watch(name).incident is none }
    }
}

pub proof fn new_state_watches_open_incidents() { claim State {}.watches_open_incidents() }

pub proof fn one_open_incident(state: State, name: Text, first: Text, second: Text) {
  require state.watches_open_incidents()
  claim if state.is_open((name, first)) and state.is_open((name, second)) { first == second }
}

pub State is saved_state.Stored {
  keeps_members = true
  keeps_files = true
  keeps_jobs = true

  fn rules(before: State, after: State, edit tx: Tx) {
    // A new table won't compile until it's listed here.
    State {
      jobs,
      slots,
      runs,
      logs,
      deleted_logs,
      to_prune: _,
      incidents,
      watches,
      alerts,
      makes_alerts,
      has_extensions: _,
    } = after

    jobs_stay = jobs.all_changes(before.jobs, (_, _, job) => job is not none)
    kept_jobs_stay = tx.keeps_rule("a job is never removed", jobs_stay)
    proved require kept_jobs_stay

    runs_stay = runs.all_old_rows(before.runs, _ => false)
    kept_runs_stay = tx.keeps_rule("a run is never changed or removed", runs_stay)
    proved require kept_runs_stay

    slots_only_fill = slots.all_changes(before.slots, (_, old_slot, slot) => {
      old_slot is none or (old_slot is some(:missing) and slot is some(:filled(_)))
    })

    kept_slots_only_fill =
      tx.keeps_rule("a recorded slot can only go from missing to filled", slots_only_fill)
    proved require kept_slots_only_fill

    // A run names one slot, so it can't fill a second.
    filled_by_own_run = slots.all_changes(before.slots, ((name, time), _, slot) => {
      some(:filled(started_at)) = slot else return true
      runs.get((name, started_at))?.slot == some(time)
    })

    kept_filled_by_own_run =
      tx.keeps_rule("a slot is filled only by a run that's matched to it", filled_by_own_run)
    proved require kept_filled_by_own_run

    matched_is_filled = runs.all_changes(before.runs, ((name, _), _, run) => {
      time = run?.slot else return true
      slots.get((name, time)) is some(:filled(_))
    })

    kept_matched_is_filled = tx.keeps_rule("a run's slot is filled", matched_is_filled)
    proved require kept_matched_is_filled

    missing_after_grace = slots.all_changes(before.slots, ((name, time), _, slot) => {
      if slot is not some(:missing) { return true }
      jobs.get(name) is some(job) and job.is_owed(time, tx.now)
    })

    kept_missing_after_grace =
      tx.keeps_rule("a slot is missing only after its grace period", missing_after_grace)
    proved require kept_missing_after_grace

    runs_have_logs =
      runs.all_changes(before.runs, (key, old_run, _) => old_run is not none or logs.has(key))
    kept_runs_have_logs = tx.keeps_rule("a new run's log is kept", runs_have_logs)
    proved require kept_runs_have_logs

    logs_are_filed = logs.all_changes(before.logs, (key, old_log, log) => {
      filed_at = log?.filed_at else return true
      old_log is none and runs.get(key) is some(run) and filed_at == (run.slot else key.1)
    })

    kept_logs_are_filed =
      tx.keeps_rule("a log is filed under its run's slot, and never changed", logs_are_filed)
    proved require kept_logs_are_filed

    newest_log_stays = logs.all_changes(before.logs, (key, _, log) => {
      log is not none or after.has_newer_log(key)
    })

    kept_newest_log_stays = tx.keeps_rule("a job's newest log is never deleted", newest_log_stays)
    proved require kept_newest_log_stays

    logs_stay_gone =
      logs.all_changes(before.logs, (key, _, log) => log is none or not before.runs.has(key))
    kept_logs_stay_gone = tx.keeps_rule("a log that's gone never comes back", logs_stay_gone)
    proved require kept_logs_stay_gone

    deletions_are_final = deleted_logs.all_changes(before.deleted_logs, (key, old_time, _) => {
      old_time is none and before.logs.has(key) and not logs.has(key)
    })

    kept_deletions_are_final =
      tx.keeps_rule("a deletion is recorded as its log goes, and stays", deletions_are_final)
    proved require kept_deletions_are_final

    tx.guard_rule(
      "only an admin deletes a log",
      deleted_logs.all_changes(before.deleted_logs, (_, _, _) => tx.role >= people.admin_role),
    )

    incidents_only_close = incidents.all_changes(before.incidents, (_, old_incident, incident) => {
      some(later) = incident else return false
      earlier = old_incident else return later.closing is none
      earlier == Incident { ..later, closing: none }
    })

    kept_incidents_only_close =
      tx.keeps_rule("an incident can only go from open to closed", incidents_only_close)
    proved require kept_incidents_only_close

    // A watch names one incident, so with these two a job can't have a second that's open.
    open_is_watched = incidents.all_changes(before.incidents, ((name, id), _, incident) => {
      (incident?.closing is none) == (after.watch(name).incident == some(id))
    })

    kept_open_is_watched = tx.keeps_rule("a watch names its job's open incident", open_is_watched)
    proved require kept_open_is_watched

    watched_until_closed = watches.all_changes(before.watches, (name, old_watch, watch) => {
      id = old_watch?.incident else return true
      watch?.incident == some(id) or incidents.get((name, id))?.closing is not none
    })

    kept_watched_until_closed =
      tx.keeps_rule("an incident is watched until it's closed", watched_until_closed)
    proved require kept_watched_until_closed

    events_have_alerts = incidents.all_changes(before.incidents, (key, _, incident) => {
      not makes_alerts or (incident is some(it) and alerts.has(alert_key(key, it)))
    })

    kept_events_have_alerts =
      tx.keeps_rule("each opening and closing makes an alert", events_have_alerts)
    proved require kept_events_have_alerts

    alerts_have_events = alerts.all_changes(before.alerts, (key, old_body, body) => {
      if body is none { return true }
      incident = incidents.get((key.0, key.1)) else return false
      makes_alerts
        and old_body is none
        and key == alert_key((key.0, key.1), incident)
        and before.incidents.get((key.0, key.1)) != some(incident)
    })

    kept_alerts_have_events =
      tx.keeps_rule("an alert is made once, with its opening or closing", alerts_have_events)
    proved require kept_alerts_have_events

    alerts_go_in_order = alerts.all_changes(before.alerts, (key, _, body) => {
      body is not none or (before.first_alert(key.0) is some((first, _)) and first == key)
    })

    kept_alerts_go_in_order = tx.keeps_rule("a job's oldest alert goes first", alerts_go_in_order)
    proved require kept_alerts_go_in_order

    // Each night's pruning begins with one change that has a row for every job.
    tx.guard_rule(
      "there are at most 10,000 jobs",
      jobs.size() <= 10_000,
      message: "There are too many jobs.",
    )

    // These would read too many rows to check as the server runs, so they're only proved.
    if not tx.skips_proof {
      // A log that retention keeps only goes if an admin deletes it.
      proved require every key: RunKey {
        if before.should_keep(key, tx.now) and logs.row(key) is none {
          before.deleted_logs.row(key) is none and deleted_logs.row(key) is not none
        }
      }

      // Pruning only removes a log if it leaves the job a newer one that isn't from the future.
      proved require every key: RunKey {
        if before.logs.row(key) is not none
            and logs.row(key) is none
            and deleted_logs.row(key) is none {
          any newer: Moment {
            key.1 < newer <= tx.now + 5m and logs.row((key.0, newer)) is not none
          }
        }
      }

      // A change that deletes a log does nothing else.
      proved require every key: RunKey {
        if deleted_logs.row(key) != before.deleted_logs.row(key) {
          identical(after, State { ..before, logs, deleted_logs })
            and logs.differs_only_at(before.logs, key)
        }
      }

      // Only a run takes a slot off the missing lists.
      proved require every key: SlotKey {
        if key.1 <= tx.now and before.is_owed(key, tx.now) { after.is_owed(key, tx.now) }
      }

      // With these two, a slot that has come is either recorded or still waiting to be checked.
      proved require every key: SlotKey {
        if key.1 <= tx.now { after.has_slot(key) == before.has_slot(key) }
      }

      proved require if before.records_checked_slots() { after.records_checked_slots() }

      proved require if before.watches_open_incidents() { after.watches_open_incidents() }

      // There are no false alarms: an incident only opens for a failure that no run has followed.
      proved require every key: IncidentKey {
        if before.incidents.row(key) is none and incidents.row(key) is some(incident) {
          outcomes.stands(after, key.0, incident.failure, tx.now)
            and (before.watches.row(key.0) is none
              or after.watch(key.0).cutoff().counts(incident.failure))
        }
      }

      // An incident closes for just two reasons, and a success that's the latest outcome closes it.
      proved require every key: IncidentKey {
        if before.is_open(key) and incidents.row(key)?.closing is some(closing) {
          match closing.closer {
            :pause => after.is_paused(key.0)
            :run => any start: Moment {
              before.runs.row((key.0, start)) is none
                and outcomes.has_recovered(after, key.0, start, tx.now)
            }
          }
        }
      }

      proved require every key: RunKey {
        if before.runs.row(key) is none and outcomes.has_recovered(after, key.0, key.1, tx.now) {
          after.watch(key.0).incident is none
        }
      }

      // Which failures count only changes when a job is resumed, or the clock has been set back.
      // After a resume, they're the later slots, and the runs that start in its second or later,
      // and after every run that the job already had.
      proved require every name: Text {
        (old_watch, cutoff) = (before.watch(name), after.watch(name).cutoff())
        if before.is_paused(name) and not after.is_paused(name) {
          cutoff.slots == tx.now and every start: Moment {
            (start > cutoff.runs)
              == (start >= tx.now.round_down(1s)
                and not outcomes.has_run_from(before, name, start, tx.now))
          }
        } else {
          cutoff == old_watch.cutoff() or old_watch.reviewed_at > tx.now
        }
      }

      // No change to a job's runs, slots or definition leaves a failure without its incident.
      proved require every key: RunKey {
        if runs.row(key) != before.runs.row(key)
            or slots.row(key) != before.slots.row(key)
            or jobs.row(key.0)?.definition != before.jobs.row(key.0)?.definition {
          not outcomes.lacks_incident(after, key.0, tx.now)
        }
      }
    }
  }
}
