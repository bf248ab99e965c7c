// Finds the slots whose grace period passed with no run, and lists them.
import json { Json }
import server/http { Request, SignedIn }
import server/jobs
import server/saved_state { Tx }
import server/store
import server/verbs { Verbs }
import ./backlog
import ./incidents
import ./job { Job, Name }
import ./paging { Paging }
import ./state { database, Slot, SlotKey, State }

// Other writers wait for a change, so a backlog after an outage is checked in several.
const slots_per_change = 500

pub fn add_routes(edit router: http.Router<Text>) {
  router.read("GET /missing", list_all)
  router.read("GET /jobs/:name/missing", list_for_job)
}

pub fn add_checks(edit router: http.Router<Text>) {
  router.background(() => jobs.when_due(database, s => s.jobs.times(it => it.checks), check_job))
}

fn check_job(edit state: State, edit tx: Tx, name: Str) {
  check_slots(edit state, edit tx, name)
  incidents.review(edit state, edit tx, name)
}

pub fn check_slots(edit state: State, edit tx: Tx, name: Str) {
  // Each slot that's marked as checked is recorded as filled or missing.
  claim every moment: Moment {
    if (old state).jobs.row(name) is some(before)
        and state.jobs.row(name) is some(after)
        and before.schedule.has_slot(moment)
        and before.checked_through < moment <= after.checked_through {
      state.slots.row((name, moment)) is not none
    }
  }

  // If any unchecked slot's grace period is over, the check moves on, so a backlog always shrinks.
  claim every moment: Moment {
    if (old state).jobs.row(name) is some(before)
        and before.is_owed(moment, tx.now)
        and moment > before.checked_through {
      state.jobs.row(name) is some(after) and after.checked_through > before.checked_through
    }
  }

  var job = state.jobs.get(name) else panic("a job that's due is there")
  spec first = job
  for checked in 0..slots_per_change {
    invariant if checked == 0 {
      job.checked_through == first.checked_through
    } else {
      job.checked_through > first.checked_through
    }

    invariant every key: SlotKey {
      state.slots.row(key) == (old state).slots.row(key)
        or ((old state).slots.row(key) is none
          and state.slots.row(key) is some(:missing)
          and key.0 == name
          and first.is_owed(key.1, tx.now))
    }

    slot = job.take_slot_to_check(tx.now) else break
    if not state.slots.has((name, slot)) { state.slots.insert((name, slot), :missing) }
  }

  state.jobs.put(name, job)
}

// Whether the job has missed a slot, and filled none since.
pub fn is_overdue(state: State, name: Str, job: Job, now: Moment) -> Bool {
  claim if result {
    any slot: Moment {
      state.slots.row((name, slot)) is some(:missing)
        and job.schedule.has_slot(slot)
        and job.is_past_grace(slot, now)
    }
  }

  for row in state.slots.all().under(name).through((name, now)).reversed() {
    if row.value() is :filled(_) { return false }
    if job.is_owed(row.key().1, now) { return true }
  }

  false
}

data MissingSlot is Json { job: Text, slot: Moment }

// A slot's row stays `:missing` if the clock is set back, since the service can't tell which time
// was right. So each is judged again, by the job and the clock as they are now.
fn report(state: State, key: SlotKey, now: Moment) -> MissingSlot? {
  claim (result is not none) == state.is_owed(key, now)
  claim if result is some(listed) { (listed.job, listed.slot) == key }

  (name, slot) = key
  is_owed = state.jobs.read(name, job => job.is_owed(slot, now)) else panic("a slot has a job")
  if is_owed { MissingSlot { job: name, slot } } else { none }
}

data MissingPage { missing: List<MissingSlot>, next: Text? }
MissingPage is Json { writes_null = true }

data Window is http.Query { since: Moment = Moment.epoch() }

fn list_all(_: SignedIn<Text>, request: Request, window: Window, paging: Paging) -> MissingPage {
  list(request, none, window.since, paging)
}

fn list_for_job(
  _: SignedIn<Text>,
  request: Request,
  name: Name,
  window: Window,
  paging: Paging,
) -> MissingPage {
  list(request, name, window.since, paging)
}

// Lists this job's missing slots, or given none, every job's.
fn list(request: Request, only: Str?, since: Moment, paging: Paging) -> MissingPage {
  backlog.expect_caught_up(only)
  now = Clock.now()
  database.read(request, state => {
    if only is some(name) {
      _ = state.job(name)
      rows = state.slots.all_by(it => it.missing_by_job).under(name)
      latest_first(state, rows.from((name, since)).through((name, now)), paging, now)
    } else {
      rows = state.slots.all_by(it => it.missing_by_time)
      latest_first(state, rows.from(since).through(now), paging, now)
    }
  })
}

fn latest_first<O: store.Order<SlotKey, Slot, store.OnDisk>>(
  state: State,
  take rows: store.Iter<SlotKey, Slot, store.OnDisk, O>,
  paging: Paging,
  now: Moment,
) -> MissingPage {
  page = rows.reversed().page(paging.cursor, paging.limit, (key, _) => report(state, key, now))
  MissingPage { missing: page.items, next: page.next }
}
