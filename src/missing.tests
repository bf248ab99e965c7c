import sim
import tasks
import server/attachments
import server/saved_state
import server/scenarios { TestClient, becomes_true, kill, move_clock, start, wait }
import ./job { Definition }
import ./samples { definition_of, hour }
import ./scenes { job_json, minute_text, missing_at, send_log, skip_to, times_in, with_job }
import ./uploads

test "a slot is missing once its grace period is over, and not before" with scenarios {
  with_job("@hourly", (admin, _) => {
    skip_to("03-01T10:09:54")
    expect missing_at(admin).is_empty() and admin.get("/jobs/backup").json_at("overdue") == "false"
    wait(4s)
    expect missing_at(admin) == ["03-01T10:00"]
    expect admin.get("/jobs").json_at("jobs.0.overdue") == "true"
  })
}

test "a run fills only its own slot" with scenarios {
  with_job("@hourly", (admin, db1) => {
    skip_to("03-01T11:01:00")
    for start in ["03-01T11:00:01", "03-01T11:00:30"] {
      expect send_log(db1, start).status() == 201
    }

    expect admin.get("/jobs/backup").json_at("overdue") == "false"
    skip_to("03-01T12:30:00")
    expect missing_at(admin) == ["03-01T12:00", "03-01T10:00"]
  })
}

test "a late log clears its slot, but a late start doesn't" with scenarios {
  with_job("@hourly", (admin, db1) => {
    skip_to("03-01T11:30:00")
    _ = send_log(db1, "03-01T10:00:01")
    _ = send_log(db1, "03-01T11:20:00")
    expect missing_at(admin) == ["03-01T11:00"] and missing_at(admin, "/missing") == ["03-01T11:00"]
  })
}

test "a slot that's waiting is still owed after the job is changed or paused" with scenarios {
  with_job("@hourly", (admin, _) => {
    skip_to("03-01T10:05:00")
    _ = admin.put("/jobs/backup", job_json("30 * * * *"))
    skip_to("03-01T11:35:00")
    _ = admin.put("/jobs/backup", job_json("30 * * * *", paused: true))
    skip_to("03-01T20:00:00")
    _ = admin.put("/jobs/backup", job_json("30 * * * *"))
    skip_to("03-01T21:00:00")
    expect missing_at(admin) == ["03-01T20:30", "03-01T11:30", "03-01T10:30", "03-01T10:00"]
  })
}

test "a longer grace period holds a waiting slot, and doesn't take back a missing one"
    with scenarios {
  with_job("@hourly", (admin, _) => {
    skip_to("03-01T11:05:00")
    _ = admin.put("/jobs/backup", job_json("@hourly", grace: 2h))
    skip_to("03-01T12:59:54")
    expect missing_at(admin) == ["03-01T10:00"]
    wait(4s)
    expect missing_at(admin) == ["03-01T11:00", "03-01T10:00"]
  })
}

test "a shorter grace period makes a waiting slot missing at once" with scenarios {
  with_job("@hourly", (admin, _) => {
    skip_to("03-01T10:05:00")
    expect missing_at(admin).is_empty()
    _ = admin.put("/jobs/backup", job_json("@hourly", grace: 2m))
    expect becomes_true(3s, () => missing_at(admin) == ["03-01T10:00"])
  })
}

test "a new grace period applies to later uploads, and not to earlier ones" with scenarios {
  with_job("@hourly", (admin, db1) => {
    skip_to("03-01T11:30:00")
    expect send_log(db1, "03-01T10:20:00").json_at("slot") == "null"

    _ = admin.put("/jobs/backup", job_json("@hourly", grace: 25m))
    expect send_log(db1, "03-01T10:20:00").json_at("slot") == "null"  // a retry
    expect send_log(db1, "03-01T11:20:00").text_at("slot") == "2027-03-01T11:00:00.000Z"

    _ = admin.put("/jobs/backup", job_json("@hourly", grace: 1m))
    expect send_log(db1, "03-01T10:01:00").json_at("slot") == "null"
    expect missing_at(admin) == ["03-01T10:00"]
  })
}

test "every job's missing slots are listed together, by time" with scenarios {
  with_job("@hourly", (admin, _) => {
    _ = admin.put("/jobs/audit", job_json("30 * * * *"))
    skip_to("03-01T11:15:00")
    first = admin.get("/missing?limit=2")
    expect times_in(first, "missing", "slot") == ["03-01T11:00", "03-01T10:30"]
    expect first.text_at("missing.1.job") == "audit"
    expect missing_at(admin, "/missing?cursor={first.text_at("next")}")
      == ["03-01T10:00", "03-01T09:30"]

    since = "since=2027-03-01T10:30:00Z"
    expect missing_at(admin, "/missing?{since}") == ["03-01T11:00", "03-01T10:30"]
    expect missing_at(admin, "/jobs/audit/missing?{since}") == ["03-01T10:30"]
    expect admin.get("/jobs/other/missing").status() == 404
  })
}

test "the slots that passed during an outage are all found" with scenarios {
  with_job("* * * * *", (admin, _) => {
    kill()
    move_clock(12h)
    start([])
    expect becomes_true(20s, () => admin.get("/missing?limit=1000").int_at("missing.size") == 710)
  })
}

test "a job that's defined again after the clock was set back has its slots checked"
    with scenarios {
  with_job("@daily", (admin, _) => {
    skip_to("03-02T09:00:00")
    skip_to("03-01T09:30:00")
    _ = admin.put("/jobs/backup", job_json("@hourly"))
    skip_to("03-01T10:30:00")
    expect missing_at(admin, "/missing").has("03-01T10:00")
  })
}

test "a log that arrives just as its grace period ends leaves nothing missing" with scenarios {
  with_job("@hourly", (admin, db1) => {
    skip_to("03-01T10:09:54")

    // The period ends in a second, and an upload takes about 25 ms.
    wait(1ms * each(900, 965, 975, 985, 1000, 1100))
    _ = simulate(only: [], () => tasks.map_index(2, i => send_log(db1, "03-01T10:00:0{i}")))

    wait(3s)
    expect missing_at(admin).is_empty()
  })
}

table Plan | cron: Str      | every_minutes: Int {
  often    | "*/5 * * * *"  | 5
  seldom   | "*/20 * * * *" | 20
  hourly   | "@hourly"      | 60
}

type Minutes = Int where 0 <= it <= 45
type GraceMinutes = Int where 1 <= it <= 45
type Step = pass(Minutes) | upload(Minutes) | follow(Plan) | pause | allow(GraceMinutes) | check

// The model counts minutes from midnight, and lists every slot as its minute comes.
test "the missing slots are those of a plain model" (steps: List<Step>) {
  midnight = hour(0)
  var plan = Plan.often, is_paused = false, grace: GraceMinutes = 10, now = 0
  var slots = List<Int>(), starts = Set<Int>(), filled = Set<Int>(), overdue = Set<Int>()
  var state = State {}
  state.jobs.insert("a", Job(definition_of(plan.cron, 1m * grace, is_paused: is_paused), midnight))

  for step in steps + [:check] {
    var tx = saved_state.fake_tx("", midnight + 1m * now)
    match step {
      :pass(minutes) => for _ in 0..minutes {
        now += 1
        if not is_paused and now % plan.every_minutes == 0 { slots.push(now) }
      }
      :upload(ago) => {
        file = attachments.fake_file()
        _ = uploads.record_run(edit state, "a", tx.now - 1m * ago, 0, file, tx.now)
        if starts.has(now - ago) { continue }
        starts.add(now - ago)
        if slots.last_where(slot => 0 <= now - ago - slot < grace) is some(slot) {
          filled.add(slot)
        }
      }
      :follow(next) => (plan, is_paused) = (next, false)
      :pause => is_paused = true
      :allow(minutes) => {
        overdue.extend(slots.filter(slot => slot + grace <= now))  // checked or not
        grace = minutes
      }
      :check => {
        while state.job("a").next_check() is some(due) and due <= tx.now {
          check_slots(edit state, edit tx, "a")
        }

        overdue.extend(slots.filter(slot => slot + grace <= now))
        expected = slots.filter(slot => overdue.has(slot) and not filled.has(slot))
        found = state.slots.all_by(it => it.missing_by_time).keys()
        expect found.map(key => key.1) == expected.map(slot => midnight + 1m * slot)
      }
    }

    if step is :follow(_) | :pause | :allow(_) {
      _ = state.jobs.update(
        "a",
        job => job.redefine(definition_of(plan.cron, 1m * grace, is_paused: is_paused), tx.now),
      )
    }
  }
}

test "a slot that hasn't come isn't missing, though the clock was once past it" with scenarios {
  with_job("@daily", (admin, db1) => {
    skip_to("03-20T09:00:00")
    skip_to("03-02T00:00:00")
    _ = send_log(db1, "03-02T00:00:01")
    expect missing_at(admin, "/missing").is_empty()
    expect admin.get("/jobs/backup").json_at("overdue") == "false"
  })
}

type Hour = Int where 9 <= it <= 16

table Past | minutes: Int {
  just     | 1
  a_little | 5
  well     | 30
}

table Grace | minutes: Int {
  usual     | 10
  short     | 2
  long      | 180
}

type Action = look | upload | follow(Plan) | pause | allow(Grace)
data Visit { hour: Hour, past: Past, action: Action }

// The model counts minutes from midnight, and never records a slot as missing. All that it
// remembers is which slots were listed when a grace period was made longer, and when that was.
test "wherever the clock goes, just the slots that are past their grace with no run are reported" (
  visits: [Visit; 7],
) with scenarios {
  set_time_limit(120s)
  with_job("@hourly", (admin, db1) => {
    var plan = Plan.hourly, is_paused = false, grace = Grace.usual.minutes
    var slots = slots_after(9 * 60, plan), hours_run = Set<Int>(), filled = Set<Int>()
    var held = List<(Int, Int)>()
    for i, visit in visits {
      // The seconds grow, so that a later visit to the same minute is at a later time.
      now = visit.hour * 60 + visit.past.minutes
      skip_to("{minute_text(now)}:{(8 * i).zero_pad(2)}")
      match visit.action {
        :look => {}
        :upload => if not hours_run.has(visit.hour) {
          start = visit.hour * 60
          expect send_log(db1, "{minute_text(start)}:01").status() == 201
          hours_run.add(visit.hour)
          if slots.last_where(slot => 0 <= start - slot < grace) is some(slot) { filled.add(slot) }
        }
        :follow(next) => (plan, is_paused) = (next, false)
        :pause => is_paused = true
        :allow(next) => {
          if next.minutes > grace {
            held.extend(slots.filter(slot => slot + grace <= now).map(slot => (slot, now)))
          }

          grace = next.minutes
        }
      }

      if visit.action is not :look | :upload {
        _ = admin.put("/jobs/backup", job_json(plan.cron, paused: is_paused, grace: 1m * grace))
        held.retain(((_, since)) => since <= now)
        slots.retain(slot => slot <= now)
        if not is_paused { slots.extend(slots_after(now, plan)) }
        wait(2s)
      }

      missed = slots.filter(slot => {
        not filled.has(slot)
          and (slot + grace <= now or held.any(((it, since)) => it == slot and since <= now))
      })

      expected = missed.reversed().map(minute_text)
      expect missing_at(admin) == expected and missing_at(admin, "/missing") == expected
      is_behind = missed.last() is some(last) and not filled.any(slot => last < slot <= now)
      expect admin.get("/jobs/backup").json_at("overdue") == "{is_behind}"
      expect admin.get("/jobs").json_at("jobs.0.overdue") == "{is_behind}"
    }
  })
}

fn slots_after(now: Int, plan: Plan) -> List<Int> {
  List
    .filled_by(17 * 60, minute => minute)
    .filter(minute => minute > now and minute % plan.every_minutes == 0)
}

test "a window that begins in the future has no missing slots" with scenarios {
  with_job("@hourly", (admin, _) => {
    skip_to("03-01T12:30:00")
    expect missing_at(admin, "{each("", "/jobs/backup")}/missing?since=2028-01-01T00:00:00Z")
      .is_empty()
  })
}

// Both lists have just these slots, and the job is overdue if there are any.
fn expect_missed(person: TestClient, slots: [Text]) {
  expect missing_at(person) == slots and missing_at(person, "/missing") == slots
  expect person.get("/jobs/backup").json_at("overdue") == "{not slots.is_empty()}"
}

fn jump_ahead_and_back() {
  skip_to("03-01T15:30:00")
  skip_to("03-01T09:30:00")
}

test "a slot waits for its grace period, though the clock was once past that" with scenarios {
  with_job("@hourly", (admin, db1) => {
    jump_ahead_and_back()
    skip_to("03-01T10:01:00")
    expect_missed(admin, [])
    skip_to("03-01T10:11:00")
    expect_missed(admin, ["03-01T10:00"])
    _ = send_log(db1, "03-01T10:00:02")
    expect_missed(admin, [])
  })
}

test "a paused job misses nothing, though the clock was once ahead" with scenarios {
  with_job("@hourly", (admin, _) => {
    jump_ahead_and_back()
    _ = admin.put("/jobs/backup", job_json("@hourly", paused: true))
    for time in ["03-01T12:30:00", "03-01T16:30:00"] {
      skip_to(time)
      expect_missed(admin, [])
    }
  })
}

test "a changed job misses only its new slots, though the clock was once ahead" with scenarios {
  with_job("@hourly", (admin, _) => {
    jump_ahead_and_back()
    _ = admin.put("/jobs/backup", job_json("15 11 * * *"))
    skip_to("03-01T12:30:00")
    expect_missed(admin, ["03-01T11:15"])
  })
}

test "missed slots are listed again once a clock that was set back is corrected" with scenarios {
  with_job("@hourly", (admin, _) => {
    skip_to("03-01T11:30:00")
    skip_to("03-01T09:30:00")
    expect_missed(admin, [])
    skip_to("03-01T11:35:00")
    expect_missed(admin, ["03-01T11:00", "03-01T10:00"])
    _ = admin.put("/jobs/backup", job_json("@hourly", grace: 3h))
    expect_missed(admin, ["03-01T11:00", "03-01T10:00"])
  })
}

test "a grace period that's changed after the clock was ahead applies to the slots it passed"
    with scenarios {
  with_job("@hourly", (admin, _) => {
    jump_ahead_and_back()
    _ = admin.put("/jobs/backup", job_json("@hourly", grace: 2m))
    skip_to("03-01T10:03:00")
    expect_missed(admin, ["03-01T10:00"])
    _ = admin.put("/jobs/backup", job_json("@hourly", grace: 3h))
    skip_to("03-01T13:59:00")
    expect_missed(admin, ["03-01T10:00"])
    skip_to("03-01T14:00:00")
    expect_missed(admin, ["03-01T11:00", "03-01T10:00"])
  })
}

test "what a longer grace period left listed comes back after the clock is set back and corrected"
    with scenarios {
  with_job("@hourly", (admin, _) => {
    skip_to("03-01T11:30:00")
    _ = admin.put("/jobs/backup", job_json("@hourly", grace: 3h))
    skip_to("03-01T10:30:00")
    expect_missed(admin, [])
    skip_to("03-01T11:35:00")
    expect_missed(admin, ["03-01T11:00", "03-01T10:00"])
  })
}

test "a page is filled from past the slots that aren't owed" with scenarios {
  with_job("@hourly", (admin, _) => {
    jump_ahead_and_back()
    skip_to("03-01T11:30:00")
    _ = admin.put("/jobs/backup", job_json("@hourly", paused: true))
    skip_to("03-01T16:30:00")
    path = "{each("", "/jobs/backup")}/missing?limit=1"
    first = admin.get(path)
    expect times_in(first, "missing", "slot") == ["03-01T11:00"]
    second = admin.get("{path}&cursor={first.text_at("next")}")
    expect times_in(second, "missing", "slot") == ["03-01T10:00"]
    expect second.json_at("next") == "null"
  })
}
