// Compares the missing slots with two plain models. The first goes with a clock that's right, and
// the second with one that jumps.
import server/attachments
import server/saved_state
import server/scenarios { wait }
import ./job { Job }
import ./missing { check_slots }
import ./samples { definition_of, hour }
import ./scenes { job_json, minute_text, missing_at, send_log, skip_to, with_job }
import ./state { State }
import ./uploads

table Plan | cron: Str      | every_minutes: Int {
  often    | "*/5 * * * *"  | 5
  seldom   | "*/20 * * * *" | 20
  hourly   | "@hourly"      | 60
}

type Minutes = Int where 0 <= it <= 45
type GraceMinutes = Int where 1 <= it <= 45
type Step = pass(Minutes) | upload(Minutes) | follow(Plan) | pause | allow(GraceMinutes) | check

// The model counts minutes from midnight, and lists every slot as its minute comes.
test "the missing slots are those of a plain model" (steps: List<Step>) {
  midnight = hour(0)
  var plan = Plan.often, is_paused = false, grace: GraceMinutes = 10, now = 0
  var slots = List<Int>(), starts = Set<Int>(), filled = Set<Int>(), past_grace = Set<Int>()
  var state = State {}
  state.jobs.insert("a", Job(definition_of(plan.cron, 1m * grace, is_paused: is_paused), midnight))

  for step in steps + [:check] {
    var tx = saved_state.fake_tx("", midnight + 1m * now)
    match step {
      :pass(minutes) => for _ in 0..minutes {
        now += 1
        if not is_paused and now % plan.every_minutes == 0 { slots.push(now) }
      }
      :upload(ago) => {
        file = attachments.fake_file()
        _ = uploads.record_run(edit state, "a", tx.now - 1m * ago, 0, file, tx.now)
        if starts.has(now - ago) { continue }
        starts.add(now - ago)
        if slots.last_where(slot => 0 <= now - ago - slot < grace) is some(slot) {
          filled.add(slot)
        }
      }
      :follow(next) => (plan, is_paused) = (next, false)
      :pause => is_paused = true
      :allow(minutes) => {
        past_grace.extend(slots.filter(slot => slot + grace <= now))  // checked or not
        grace = minutes
      }
      :check => {
        while state.job("a").next_check() is some(due) and due <= tx.now {
          check_slots(edit state, edit tx, "a")
        }

        past_grace.extend(slots.filter(slot => slot + grace <= now))
        expected = slots.filter(slot => past_grace.has(slot) and not filled.has(slot))
        found = state.slots.all_by(it => it.missing_by_time).keys()
        expect found.map(key => key.1) == expected.map(slot => midnight + 1m * slot)
      }
    }

    if step is :follow(_) | :pause | :allow(_) {
      _ = state.jobs.update(
        "a",
        job => job.redefine(definition_of(plan.cron, 1m * grace, is_paused: is_paused), tx.now),
      )
    }
  }
}

type Hour = Int where 9 <= it <= 16

table Past | minutes: Int {
  just     | 1
  a_little | 5
  well     | 30
}

table Grace | minutes: Int {
  usual     | 10
  short     | 2
  long      | 180
}

type Action = look | upload | follow(Plan) | pause | allow(Grace)
data Visit { hour: Hour, past: Past, action: Action }

// The model counts minutes from midnight, and never records a slot as missing. All that it
// remembers is which slots were listed when a grace period was made longer, and when that was.
test "wherever the clock goes, just the slots that are past their grace with no run are reported" (
  visits: [Visit; 7],
) with scenarios {
  set_time_limit(120s)
  with_job("@hourly", (admin, db1) => {
    var plan = Plan.hourly, is_paused = false, grace = Grace.usual.minutes
    var slots = slots_after(9 * 60, plan), hours_run = Set<Int>(), filled = Set<Int>()
    var held = List<(Int, Int)>()
    for i, visit in visits {
      // The seconds grow, so that a later visit to the same minute is at a later time.
      now = visit.hour * 60 + visit.past.minutes
      skip_to("{minute_text(now)}:{(8 * i).zero_pad(2)}")
      match visit.action {
        :look => {}
        :upload => if not hours_run.has(visit.hour) {
          start = visit.hour * 60
          expect send_log(db1, "{minute_text(start)}:01").status() == 201
          hours_run.add(visit.hour)
          if slots.last_where(slot => 0 <= start - slot < grace) is some(slot) { filled.add(slot) }
        }
        :follow(next) => (plan, is_paused) = (next, false)
        :pause => is_paused = true
        :allow(next) => {
          if next.minutes > grace {
            held.extend(slots.filter(slot => slot + grace <= now).map(slot => (slot, now)))
          }

          grace = next.minutes
        }
      }

      if visit.action is not :look | :upload {
        _ = admin.put("/jobs/backup", job_json(plan.cron, paused: is_paused, grace: 1m * grace))
        held.retain(((_, since)) => since <= now)
        slots.retain(slot => slot <= now)
        if not is_paused { slots.extend(slots_after(now, plan)) }
        wait(2s)
      }

      missed = slots.filter(slot => {
        not filled.has(slot)
          and (slot + grace <= now or held.any(((it, since)) => it == slot and since <= now))
      })

      expected = missed.reversed().map(minute_text)
      expect missing_at(admin) == expected and missing_at(admin, "/missing") == expected
      is_overdue = missed.last() is some(last) and not filled.any(slot => last < slot <= now)
      expect admin.get("/jobs/backup").json_at("overdue") == "{is_overdue}"
      expect admin.get("/jobs").json_at("jobs.0.overdue") == "{is_overdue}"
    }
  })
}

fn slots_after(now: Int, plan: Plan) -> List<Int> {
  List
    .filled_by(17 * 60, minute => minute)
    .filter(minute => minute > now and minute % plan.every_minutes == 0)
}
