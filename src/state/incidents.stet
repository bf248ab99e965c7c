// Incidents, and each job's watch for them.
part of state

// A job's name, and the incident's id. Ids are in the order that they were made.
pub type IncidentKey = (Text, Text)

pub type Closer = run | pause
pub data Closing { at: Moment, closer: Closer }
pub data Incident { opened_at: Moment, failure: Failure, closing: Closing? }

pub data IncidentIndexes {
  by_id: store.Index<Text>,
  open_by_id: store.Index<Text>,
  open_by_job: store.Index<Text>,
}

pub IncidentIndexes is store.Indexes<IncidentKey, Incident> {
  fn add_keys(edit self, key: IncidentKey, incident: Incident) {
    @by_id.add(key.1)
    if incident.closing is none {
      @open_by_id.add(key.1)
      @open_by_job.add(key.0)
    }
  }
}

// What's remembered of a job in order to open and close its incidents.
pub data Watch {
  // The id of the one that's open.
  incident: Text? = none,
  cutoff: Cutoff = Cutoff {},
  reviewed_at: Moment = Moment.epoch(),
  // When it has to be reviewed again, even if nothing has changed.
  next_review: Moment? = none,
}

pub data WatchIndexes { reviewed_at: store.Index<Moment>, reviews: store.Due }

pub WatchIndexes is store.Indexes<Text, Watch> {
  fn add_keys(edit self, _name: Text, watch: Watch) {
    @reviewed_at.add(watch.reviewed_at)
    @reviews.add(watch.next_review)
  }
}

pub fn State.watch(self, name: Str) -> Watch { @watches.get(name) else Watch {} }

// Returns the job's open incident, with its key.
pub fn State.open_incident(self, name: Str) -> (IncidentKey, Incident)? {
  key: IncidentKey = (name, try @watch(name).incident)
  incident = @incidents.get(key) else panic("an incident is never removed")
  if incident.closing is not none { panic("a watch names an open incident") }
  (key, incident)
}

// ## Rules

fn incident_rules(before: State, after: State, edit tx: Tx) {
  State { incidents, watches, .. } = after

  incidents_only_close = incidents.all_changes(before.incidents, (_, old_incident, incident) => {
    some(later) = incident else return false
    earlier = old_incident else return later.closing is none
    earlier == Incident { ..later, closing: none }
  })

  tx.guard_rule("an incident can only go from open to closed", incidents_only_close)

  // A watch names one incident, so with these two a job can't have a second that's open.
  open_is_watched = incidents.all_changes(before.incidents, ((name, id), _, incident) => {
    (incident?.closing is none) == (after.watch(name).incident == some(id))
  })

  tx.guard_rule("a watch names its job's open incident", open_is_watched)

  watched_until_closed = watches.all_changes(before.watches, (name, old_watch, watch) => {
    id = old_watch?.incident else return true
    watch?.incident == some(id) or incidents.get((name, id))?.closing is not none
  })

  tx.guard_rule("an incident is watched until it's closed", watched_until_closed)

  if not tx.skips_proof {
    proved require incidents_only_close
    proved require open_is_watched
    proved require watched_until_closed

    // These are only proved.
    proved require open_incidents_stay_watched(before, after)
    proved require only_standing_failures_open(before, after, tx.now)
    proved require failures_get_incidents(before, after, tx.now)
    proved require only_pause_or_recovery_closes(before, after, tx.now)
    proved require recovery_closes(before, after, tx.now)
    proved require only_resume_or_set_back_moves_cutoff(before, after, tx.now)
  }
}

spec fn open_incidents_stay_watched(before: State, after: State) -> Bool {
  if before.watches_open_incidents() { after.watches_open_incidents() }
}

// There are no false alarms: an incident only opens for a failure that no run has followed.
spec fn only_standing_failures_open(before: State, after: State, now: Moment) -> Bool {
  every key: IncidentKey {
    if before.incidents.row(key) is none and after.incidents.row(key) is some(incident) {
      outcomes.stands(after, key.0, incident.failure, now)
        and (before.watches.row(key.0) is none
          or after.watch(key.0).cutoff.counts(incident.failure))
    }
  }
}

// No change to a job's runs, slots or definition leaves a failure without its incident.
spec fn failures_get_incidents(before: State, after: State, now: Moment) -> Bool {
  every key: RunKey {
    if after.runs.row(key) != before.runs.row(key)
        or after.slots.row(key) != before.slots.row(key)
        or after.jobs.row(key.0)?.definition != before.jobs.row(key.0)?.definition {
      not outcomes.lacks_incident(after, key.0, now)
    }
  }
}

spec fn only_pause_or_recovery_closes(before: State, after: State, now: Moment) -> Bool {
  every key: IncidentKey {
    if before.is_open(key) and after.incidents.row(key)?.closing is some(closing) {
      match closing.closer {
        :pause => after.is_paused(key.0)
        :run => any start: Moment {
          before.runs.row((key.0, start)) is none
            and outcomes.has_recovered(after, key.0, start, now)
        }
      }
    }
  }
}

// A new success that's the latest outcome leaves its job with no open incident.
spec fn recovery_closes(before: State, after: State, now: Moment) -> Bool {
  every key: RunKey {
    if before.runs.row(key) is none and outcomes.has_recovered(after, key.0, key.1, now) {
      after.watch(key.0).incident is none
    }
  }
}

// After a resume, the failures that count are the later slots, and the runs that start in its
// second or later, and after every run that the job already had.
spec fn only_resume_or_set_back_moves_cutoff(before: State, after: State, now: Moment) -> Bool {
  every name: Text {
    (old_watch, cutoff) = (before.watch(name), after.watch(name).cutoff)
    if before.is_paused(name) and not after.is_paused(name) {
      cutoff.slots == now and every start: Moment {
        (start > cutoff.runs)
          == (start >= now.round_down(1s) and not outcomes.has_run_from(before, name, start, now))
      }
    } else {
      cutoff == old_watch.cutoff or old_watch.reviewed_at > now
    }
  }
}

// ## Terms for claims

spec fn State.is_paused(self, name: Str) -> Bool { @jobs.row(name)?.definition.is_paused == true }

spec fn State.is_open(self, key: IncidentKey) -> Bool {
  @incidents.row(key) is some(incident) and incident.closing is none
}

// A job's watch names just its open incident, so there's at most one. A paused job has none.
spec fn State.watches_open_incidents(self) -> Bool {
  (every key: IncidentKey { @is_open(key) == (@watch(key.0).incident == some(key.1)) })
    and every name: Text {
      if @is_paused(name) { @watch(name).incident is none }
    }
}

pub proof fn new_state_watches_open_incidents() { claim State {}.watches_open_incidents() }

pub proof fn one_open_incident(state: State, name: Text, first: Text, second: Text) {
  require state.watches_open_incidents()
  claim if state.is_open((name, first)) and state.is_open((name, second)) { first == second }
}
