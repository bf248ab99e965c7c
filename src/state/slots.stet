// The slots that are recorded as filled or missing.
part of state

// A job's name, and the time of the slot.
pub type SlotKey = (Text, Moment)

// `filled` has the start of the first run that arrived for it. A slot has no row until it's filled
// or its grace period is over.
pub type Slot = filled(Moment) | missing

pub data SlotIndexes { missing_by_time: store.Index<Moment>, missing_by_job: store.Index<SlotKey> }

pub SlotIndexes is store.Indexes<SlotKey, Slot> {
  fn add_keys(edit self, key: SlotKey, slot: Slot) {
    if slot is :missing {
      @missing_by_time.add(key.1)
      @missing_by_job.add(key)
    }
  }
}

// ## Rules

fn slot_rules(before: State, after: State, edit tx: Tx) {
  State { jobs, slots, runs, .. } = after

  slots_only_fill = slots.all_changes(before.slots, (_, old_slot, slot) => {
    old_slot is none or (old_slot is some(:missing) and slot is some(:filled(_)))
  })

  tx.guard_rule("a recorded slot can only go from missing to filled", slots_only_fill)

  // A run names one slot, so it can't fill a second.
  filled_by_own_run = slots.all_changes(before.slots, ((name, time), _, slot) => {
    some(:filled(started_at)) = slot else return true
    runs.get((name, started_at))?.slot == some(time)
  })

  tx.guard_rule("a slot is filled only by a run that's matched to it", filled_by_own_run)

  matched_is_filled = runs.all_changes(before.runs, ((name, _), _, run) => {
    time = run?.slot else return true
    slots.get((name, time)) is some(:filled(_))
  })

  tx.guard_rule("a run's slot is filled", matched_is_filled)

  missing_after_grace = slots.all_changes(before.slots, ((name, time), _, slot) => {
    if slot is not some(:missing) { return true }
    jobs.get(name) is some(job) and job.is_owed(time, tx.now)
  })

  tx.guard_rule("a slot is missing only after its grace period", missing_after_grace)

  if not tx.skips_proof {
    proved require slots_only_fill
    proved require filled_by_own_run
    proved require matched_is_filled
    proved require missing_after_grace

    // These are only proved.
    proved require owed_slots_stay_owed(before, after, tx.now)
    proved require past_slots_stay_the_same(before, after, tx.now)
    proved require checked_slots_stay_recorded(before, after)
  }
}

// So only a run takes a slot off the missing lists.
spec fn owed_slots_stay_owed(before: State, after: State, now: Moment) -> Bool {
  every key: SlotKey {
    if key.1 <= now and before.is_owed(key, now) { after.is_owed(key, now) }
  }
}

// With this and the next, a slot that has come is either recorded or still waiting to be checked.
spec fn past_slots_stay_the_same(before: State, after: State, now: Moment) -> Bool {
  every key: SlotKey {
    if key.1 <= now { after.has_slot(key) == before.has_slot(key) }
  }
}

spec fn checked_slots_stay_recorded(before: State, after: State) -> Bool {
  if before.records_checked_slots() { after.records_checked_slots() }
}

// ## Terms for claims

pub spec fn State.has_slot(self, key: SlotKey) -> Bool {
  @jobs.row(key.0) is some(job) and job.schedule.has_slot(key.1)
}

// Whether this is one of its job's slots, and its grace period is over.
pub spec fn State.is_owed(self, key: SlotKey, now: Moment) -> Bool {
  @has_slot(key) and @jobs.row(key.0) is some(job) and job.is_past_grace(key.1, now)
}

// Each slot that's marked as checked is recorded as filled or missing.
pub spec fn State.records_checked_slots(self) -> Bool {
  every key: SlotKey {
    if @jobs.row(key.0) is some(job)
        and job.schedule.has_slot(key.1)
        and key.1 <= job.checked_through {
      @slots.row(key) is not none
    }
  }
}

pub proof fn new_state_records_checked_slots() { claim State {}.records_checked_slots() }
