// Opens an incident when a job breaks, and closes it when the job recovers or is paused. That's
// done in the change that causes it, so no crash can come between the two.
import tasks
import server/http
import server/jobs
import server/rules
import server/saved_state { Tx }
import ./alerts
import ./cutoff { Cutoff }
import ./outcomes { Failure }
import ./state { Closer, Closing, database, Incident, IncidentKey, State, Watch }

// Other writers wait for a change, so many jobs are handled in several.
const jobs_per_change = 200

pub fn add_reviews(edit router: http.Router<Text>) {
  router.background(() => jobs.when_due(database, s => s.watches.times(it => it.reviews), review))
  router.background(() => while tasks.sleep(2s) is :woke { notice_set_back() })
}

// Nothing falls due when the clock is set back, so this has to look for that.
fn notice_set_back() {
  if reviewed_after(database.state(), Clock.now()).is_empty() { return }
  while database.change(rules.no_caller(), (state, tx) => {
    tx.allow_when_full()
    names = reviewed_after(state, tx.now)
    for name in names { follow_clock(edit state, name, tx.now) }
    not names.is_empty()
  }) {}
}

fn reviewed_after(state: State, now: Moment) -> List<Text> {
  state.watches.all_by(it => it.reviewed_at).after(now).limit(jobs_per_change).keys()
}

// Call this in each change to a job, its runs or its slots.
pub fn review(edit state: State, edit tx: Tx, name: Str) {
  // No failure is without an incident, now or at any time before the next review.
  claim every time: Moment {
    if time >= tx.now
        and (state.watch(name).next_review is none
          or state.watch(name).next_review is some(next) and time < next) {
      not outcomes.lacks_incident(state, name, time)
    }
  }

  follow_clock(edit state, name, tx.now)
  job = state.jobs.get(name) else panic("a job that's reviewed is there")
  watch = state.watch(name)
  var next_review: Moment? = none
  if job.definition.is_paused {
    close(edit state, edit tx, name, :pause)
  } else if watch.incident is none {
    match outcomes.health(state, name, job, watch.cutoff, tx.now) {
      :broken(failure) => open(edit state, edit tx, name, failure)
      :fine_until(time) => next_review = time
    }
  }

  state.watches.put(name, Watch { ..state.watch(name), reviewed_at: tx.now, next_review })
}

// Does nothing unless the clock has been set back since the job's last review.
fn follow_clock(edit state: State, name: Str, now: Moment) {
  watch = state.watch(name)
  if watch.reviewed_at <= now { return }
  job = state.jobs.get(name) else panic("a job that's watched is there")
  cutoff = watch.cutoff.after_set_back(now, outcomes.latest(state, name, job, now))
  state.watches.put(name, Watch { ..watch, cutoff, reviewed_at: now, next_review: now })
}

// Has `record` add a run, and reviews the job if it returns that the run is new.
pub inline fn review_upload<E>(
  edit state: State,
  edit tx: Tx,
  name: Str,
  started_at: Moment,
  record: fn(edit State) -> Bool fails E,
) -> Bool {
  // This comes first, or the run would pass for one from before the clock was set back.
  follow_clock(edit state, name, tx.now)
  is_new = record(edit state)
  if is_new { review_run(edit state, edit tx, name, started_at) }
  is_new
}

fn review_run(edit state: State, edit tx: Tx, name: Str, started_at: Moment) {
  job = state.jobs.get(name) else panic("a run has a job")
  if outcomes.latest(state, name, job, tx.now) == some(:success(started_at)) {
    close(edit state, edit tx, name, :run)
  }

  review(edit state, edit tx, name)
}

// Reviews a job that has just been saved.
pub fn review_definition(edit state: State, edit tx: Tx, name: Str, was_paused: Bool) {
  follow_clock(edit state, name, tx.now)
  if was_paused and not state.job(name).definition.is_paused { resume(edit state, name, tx.now) }
  review(edit state, edit tx, name)
}

fn resume(edit state: State, name: Str, now: Moment) {
  cutoff = Cutoff.at_resume(now, outcomes.last_run(state, name, now))
  state.watches.put(name, Watch { ..state.watch(name), cutoff })
}

// The job mustn't have an open incident.
pub fn open(edit state: State, edit tx: Tx, name: Str, failure: Failure) {
  id = tx.new_id()
  incident = Incident { opened_at: tx.now, failure, closing: none }
  state.incidents.insert((name, id), incident)
  state.watches.put(name, Watch { ..state.watch(name), incident: id })
  alerts.add(edit state, edit tx, (name, id), incident)
}

// Does nothing if the job has no open incident.
fn close(edit state: State, edit tx: Tx, name: Str, closer: Closer) {
  (key, incident) = state.open_incident(name) else return
  closed = Incident { ..incident, closing: Closing { at: tx.now, closer } }
  state.incidents.put(key, closed)
  state.watches.put(name, Watch { ..state.watch(name), incident: none })
  alerts.add(edit state, edit tx, key, closed)
}
