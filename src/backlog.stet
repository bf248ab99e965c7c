// Missing slots and incidents are only shown once they're recorded. If they can't be, as on a full
// disk, the service has to say so, or every job would look healthy.
import error
import tasks
import server/store
import ./state { database, State }

// A miss is usually recorded within a few seconds.
const max_lag = 1m

const explanation =
  "the service is behind in recording missed slots and incidents, and its disk may be full"

pub fn is_healthy() -> Bool {
  is_caught_up(none) catch _ { false }
}

// Fails with 503 if the service is behind with this job, or given none, with any. Call it before
// showing jobs, missing slots or incidents. It allows three seconds for catching up, which is
// usually enough after a restart or a jump of the clock.
pub fn expect_caught_up(name: Str?) {
  for _ in 0..30 {
    if is_caught_up(name) { return }
    if tasks.sleep(100ms) is not :woke { break }
  }

  fail error.with_client_message(error.unavailable(code: "behind"), explanation)
}

fn is_caught_up(name: Str?) -> Bool {
  now = Clock.now()
  store.read_state(database.state(), state => {
    if name is some(one) { return not is_behind(state, one, now) }
    not may_be_behind(state, now).any(suspect => is_behind(state, suspect, now))
  })
}

fn may_be_behind(state: State, now: Moment) -> List<Text> {
  state.jobs.all_by(it => it.checks.index).through(now - max_lag).keys()
    + state.watches.all_by(it => it.reviews.index).through(now - max_lag).keys()
    + state.watches.all_by(it => it.reviewed_at).after(now + max_lag).keys()
}

fn is_behind(state: State, name: Str, now: Moment) -> Bool {
  // Otherwise, each slot whose grace period ended two minutes ago is recorded as filled or missing.
  claim if not result and state.records_checked_slots() {
    every slot: Moment {
      if state.is_owed((name, slot), now - 2m) { state.slots.row((name, slot)) is not none }
    }
  }

  // After the clock is set back, an incident may wait for a review though its slot is recorded.
  watch = state.watch(name)
  has_unrecorded_miss(state, name, now - max_lag)
    or (watch.next_review is some(review) and review <= now - max_lag)
    or watch.reviewed_at > now + max_lag
}

// A check that's late hides nothing while it only has filled slots to pass.
fn has_unrecorded_miss(state: State, name: Str, time: Moment) -> Bool {
  claim result
    == (state.jobs.row(name) is some(job) and any slot: Moment {
      slot > job.checked_through
        and job.is_owed(slot, time)
        and state.slots.row((name, slot)) is none
    })

  job = state.jobs.get(name) else return false
  var passed = job.checked_through
  while job.schedule.next(passed) is some(slot) and job.is_past_grace(slot, time) {
    invariant passed >= job.checked_through
    invariant every earlier: Moment {
      if job.checked_through < earlier <= passed and job.schedule.has_slot(earlier) {
        state.slots.row((name, earlier)) is not none
      }
    }

    if not state.slots.has((name, slot)) { return true }
    passed = slot
  }

  false
}
