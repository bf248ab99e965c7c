// Compares the server's incidents with a plain model, which counts minutes from midnight. It takes
// the missing slots from the server's list, which missing_models.tests checks.
import server/scenarios { TestClient, wait }
import ./scenes { incidents_at, job_json, minute_text, missing_at, send_exit, skip_to, with_job }

table Span | minutes: Int {
  zero     | 0
  short    | 5
  medium   | 20
  long     | 70
}

type Step =
  | pass(Span)
  | set_back(Span)
  | succeed(ago: Span)
  | exit_with_1(ago: Span)
  | save(grace: Span)
  | pause

type Kind = missed | failed | success
data Event { minute: Int, kind: Kind }

data Model {
  now: Int = 9 * 60,
  runs: List<Event> = [],
  is_paused: Bool = false,
  counts_after: Int = 0,
  // The runs that it had when it was resumed.
  old_runs: List<Event> = [],
  open: Text? = none,
  closed: List<Text> = [],
}

// The seconds grow with each step, so that a later visit to the same minute is at a later time.
fn Model.move_clock(edit self, minutes: Int, step: Int) {
  if minutes == 0 { return }
  @now += minutes
  skip_to("{minute_text(@now)}:{(5 * step).zero_pad(2)}")
}

// In order. The sort is stable, so a run wins a tie.
fn Model.outcomes(self, person: TestClient) -> List<Event> {
  slots = missing_at(person, "/missing?limit=1000").map(text => {
    (hour, minute) = (text[6..8].to_int(), text[9..].to_int())
    Event { minute: 60 * (hour else panic("hour")) + (minute else panic("minute")), kind: :missed }
  })

  (slots + @runs.filter(run => run.minute <= @now + 5)).sorted_by(event => event.minute)
}

fn Model.close(edit self, closer: Str) {
  if @open.take() is some(incident) { @closed.push("{incident} {closer}") }
}

fn Model.open_if_broken(edit self, outcomes: [Event]) {
  if @is_paused or @open is not none { return }
  last_run = outcomes.find_last_where(event => event.kind is not :missed) else 0
  first = outcomes[last_run..].first_where(event => {
    event.kind is not :success and event.minute > @counts_after and not @old_runs.has(event)
  }) else return

  exit_code = if first.kind is :failed { "1" } else { "null" }
  @open = "{first.kind.name} {minute_text(first.minute)[6..]}:00 {exit_code}"
}

test "the incidents are those of a plain model" (steps: [Step; 11]) with scenarios {
  set_time_limit(120s)
  with_job("*/10 * * * *", (admin, db1) => {
    var model = Model {}, grace = 10m
    for i, step in steps {
      match step {
        :pass(span) => model.move_clock(span.minutes, i)
        :set_back(span) => if 0 < span.minutes < model.now {
          model.move_clock(-span.minutes, i)
          if model.counts_after > model.now { (model.counts_after, model.old_runs) = (0, []) }
          model.counts_after = max(model.counts_after, model.outcomes(admin).last()?.minute else 0)
        }
        :succeed(ago) | :exit_with_1(ago) => {
          kind: Kind = if step is :succeed(_) { :success } else { :failed }
          run = Event { minute: model.now - ago.minutes, kind }
          if model.runs.any(other => other.minute == run.minute) { continue }
          code = if kind is :success { 0 } else { 1 }
          expect send_exit(db1, "{minute_text(run.minute)}:00", code).status() == 201
          model.runs.push(run)
          if kind is :success and model.outcomes(admin).last() == run { model.close("run") }
        }
        :save(span) => {
          grace = 1m * (1 + span.minutes)
          if model.is_paused {
            (model.is_paused, model.counts_after) = (false, model.now)
            model.old_runs = model.runs.filter(run => run.minute <= model.now + 5)
          }
        }
        :pause => {
          model.is_paused = true
          model.close("pause")
        }
      }

      if step is :save(_) | :pause {
        job = job_json("*/10 * * * *", paused: model.is_paused, grace: grace)
        expect admin.put("/jobs/backup", job).status() == 200
        wait(2s)
      }

      model.open_if_broken(model.outcomes(admin))
      var expected = model.closed.reversed()
      if model.open is some(incident) { expected.insert(0, "{incident} open") }
      expect incidents_at(admin) == expected
    }
  })
}
