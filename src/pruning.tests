import error
import server/attachments
import server/saved_state
import server/scenarios {
  TestClient, becomes_true, count_files_containing, day, kill, move_clock, set_disk_fault, start,
}
import ./job { Definition, Job }
import ./logs as log_routes
import ./retention { Few, FiledLog, Policy, kept_by_model }
import ./samples { definition_of, hour, only_days }
import ./scenes {
  downloaded, incidents_at, job_json, kept_logs, log_path, missing_at, run_path, send_exit,
  send_log, set_clock, skip_to, with_job,
}
import ./uploads

test "at midnight, logs are pruned and their files freed, but their runs stay" with scenarios {
  with_job("@hourly", (admin, db1) => {
    skip_to("03-01T23:59:00")
    starts = [
      "03-01T11:00", "03-01T10:00", "02-28T12:00", "02-27T12:00", "02-20T12:00", "01-31T12:00",
    ]
    for start in starts { _ = send_log(db1, "{start}:00", "log of {start}") }
    expect kept_logs(admin).size == 6 and count_files_containing("log of") == 6

    skip_to("03-02T00:00:00")
    expect kept_logs(admin) == ["03-01T11:00", "02-28T12:00"]
    expect becomes_true(2m, () => count_files_containing("log of") == 2)
    expect admin.get("{run_path("03-01T11:00:00")}/log").body == "log of 03-01T11:00"

    expect admin.get("/jobs/backup/runs").int_at("runs.size") == 6
    expect admin.get(run_path("03-01T10:00:00")).json_at("log_kept") == "false"
    expect admin.get("{run_path("03-01T10:00:00")}/log").status() == 410
    expect missing_at(admin, "/missing").last() == "03-01T12:00"

    // A retry doesn't bring a pruned log back.
    expect send_log(db1, "03-01T10:00:00", "log of 03-01T10:00").json_at("log_kept") == "false"
  })
}

test "a run that starts after midnight is filed under its slot's day" with scenarios {
  with_job("59 23 * * *", (admin, db1) => {
    skip_to("03-03T23:59:30")
    for start in ["03-03T00:01:00", "03-03T23:59:01"] { _ = send_log(db1, start) }
    skip_to("03-04T00:00:00")
    expect kept_logs(admin) == ["03-03T23:59", "03-03T00:01"]
  })
}

test "the latest day keeps its log when a longer grace period files a newer one earlier"
    with scenarios {
  with_job("59 23 * * *", (admin, db1) => {
    skip_to("03-02T23:00:00")
    expect send_log(db1, "03-02T06:00:00").json_at("slot") == "null"
    one_day = job_json("59 23 * * *", grace: 12h, keep: Policy { days: 1, weeks: 2, months: 2 })
    expect admin.put("/jobs/backup", one_day).int_at("keep.days") == 1
    expect send_log(db1, "03-02T07:00:00").text_at("slot") == "2027-03-01T23:59:00.000Z"
    _ = send_log(db1, "03-02T05:00:00")
    skip_to("03-03T00:00:00")
    expect kept_logs(admin) == ["03-02T07:00", "03-02T06:00"]
  })
}

test "a job that stops keeps its logs, and a night that's missed is made up" with scenarios {
  with_job("@yearly", (admin, db1) => {
    for start in ["02-28T08:00:00", "03-01T07:00:00", "03-01T08:00:00"] { _ = send_log(db1, start) }
    kill()
    move_clock(day * 20)
    start([])
    expect becomes_true(20s, () => kept_logs(admin) == ["03-01T08:00", "02-28T08:00"])
  })
}

test "a paused job takes uploads and is pruned, but has no slots or incidents" with scenarios {
  with_job("@hourly", (admin, db1) => {
    expect admin.put("/jobs/backup", job_json("@hourly", paused: true)).status() == 200
    skip_to("03-01T12:00:00")
    expect send_exit(db1, "03-01T10:00:02", 1).json_at("slot") == "null"
    expect send_exit(db1, "03-01T11:00:02", 1).status() == 201

    skip_to("03-02T00:00:00")
    expect kept_logs(admin) == ["03-01T11:00"]
    expect downloaded(admin, "03-01T10:00:02") == "410 pruned"
    expect missing_at(admin, "/missing").is_empty() and incidents_at(admin).is_empty()
  })
}

test "a log that's under five minutes ahead at midnight is the newest" with scenarios {
  with_job("@yearly", (admin, db1) => {
    expect admin.put("/jobs/backup", job_json("@yearly", keep: only_days(1))).status() == 200
    skip_to("03-01T23:59:00")
    for start in ["03-01T23:00:00", "03-02T00:03:00"] {
      expect send_log(db1, start).status() == 201
    }

    skip_to("03-02T00:00:00")
    expect kept_logs(admin) == ["03-02T00:03"]
    expect downloaded(admin, "03-01T23:00:00") == "410 pruned"
  })
}

// The job has a slot each Monday at midnight.
fn weekly(keep: Policy, grace: Duration = 1m) -> Definition {
  definition_of("0 0 * * mon", grace, keep)
}

fn State.define(edit self, name: Str, definition: Definition) {
  if not @jobs.update(name, job => job.redefine(definition, hour(-1))) {
    @jobs.insert(name, Job(definition, hour(-1)))
  }
}

fn State.upload(edit self, name: Str, hours: [Int]) {
  for n in hours {
    _ = uploads.record_run(edit self, name, hour(n), 0, attachments.fake_file(), hour(n))
  }
}

fn State.kept(self, name: Str) -> List<Moment> { @logs.all().under(name).keys().map(key => key.1) }

// Jobs "a" and "ab" keep two days and one, and each has two logs on each of three days.
fn at_nightfall(edit tx: Tx) -> State {
  var state = State {}
  for (name, keep) in [("a", only_days(2)), ("ab", only_days(1))] {
    state.define(name, weekly(keep))
    state.upload(name, [0, 12, 24, 36, 48, 60])
  }

  begin_night(edit state, edit tx)
  state
}

test "a job is pruned in batches, by its own counts, and others are left alone" {
  var tx = saved_state.fake_tx("", hour(240)), state = at_nightfall(edit tx)
  prune_some(edit state, edit tx, "a", 3)
  expect state.logs.count_under("a") == 3 and state.to_prune.get("a") == tx.now + 1ms
  prune_some(edit state, edit tx, "a", 3)
  expect state.kept("a") == [hour(36), hour(60)]
  expect state.logs.count_under("ab") == 6 and state.to_prune.all().keys() == ["ab"]
}

test "a log that arrives between two batches is judged with the rest" {
  var tx = saved_state.fake_tx("", hour(240)), state = at_nightfall(edit tx)
  prune_some(edit state, edit tx, "a", 2)
  state.upload("a", [40, 50])  // The first is now its day's newest, and the second isn't.
  prune_some(edit state, edit tx, "a", 4)
  expect state.kept("a") == [hour(40), hour(60)] and not state.to_prune.has("a")
}

test "counts that are changed between two batches apply to the logs that are left" {
  var tx = saved_state.fake_tx("", hour(240)), state = at_nightfall(edit tx)
  prune_some(edit state, edit tx, "a", 2)
  count = each(1, 3)
  state.define("a", weekly(only_days(count)))
  prune_some(edit state, edit tx, "a", 4)
  expect state.kept("a") == [hour(12), hour(36), hour(60)].last_items(count)
  expect not state.to_prune.has("a")
}

// Ten weeks, in steps of six hours.
type Start = Int where 0 <= it <= 280
type GraceDays = Int where 0 <= it <= 6
type BatchSize = Int where 1 <= it <= 3

// How far the clock is behind a log's start.
table Lead  | time: Duration {
  zero      | 0s
  allowed   | 5m
  just_over | 5m + 1ms
  days      | 100h
}

// `delete` and `set_clock` have a place among the logs that are left.
type Step =
  | upload(Start, GraceDays)
  | keep(Few, Few, Few)
  | delete(u8)
  | set_clock(u8, Lead)
  | night
  | batch(BatchSize)

// Logs arrive in any order. Each comes under a grace period of its own, which decides whether it's
// filed under the Monday before it.
test "each batch removes only what a plain model would, whatever happens between them" (
  steps: List<Step>,
) {
  var state = State {}, tx = saved_state.fake_tx("", hour(2000))
  var keep = only_days(1), logs = List<FiledLog>(), uploaded = Set<Int>(), is_due = false
  state.define("a", weekly(keep))

  for step in steps + [:night] + List.filled(steps.size + 1, Step.batch(1)) {
    match step {
      :upload(start, grace_days) => {
        (n, grace) = (start * 6, 24h * grace_days + 1m)
        state.define("a", weekly(keep, grace))
        state.upload("a", [n])
        filed_at = hour(if 1h * (n % 168) < grace { n - n % 168 } else { n })
        if not uploaded.has(n) { logs.push(FiledLog { started_at: hour(n), filed_at }) }
        uploaded.add(n)
      }
      :keep(day_count, weeks, months) => {
        keep = Policy { days: day_count, weeks, months }
        state.define("a", weekly(keep))
      }
      :delete(place) => if not logs.is_empty() {
        start = logs[Int(place) % logs.size].started_at
        if logs.any(log => log.started_at > start) {
          log_routes.delete_log(edit state, ("a", start), tx.now)
          logs.retain(log => log.started_at != start)
        } else {
          expect log_routes.delete_log(edit state, ("a", start), tx.now) fails error.Error {
            status: 409,
            ..,
          }
        }
      }
      :set_clock(place, lead) => if not logs.is_empty() {
        tx = saved_state.fake_tx("", logs[Int(place) % logs.size].started_at - lead.time)
      }
      :night => {
        begin_night(edit state, edit tx)
        is_due = true
      }
      :batch(limit) => if is_due {
        ahead = logs.map(log => log.started_at).filter(start => start - tx.now > 5m)
        others = logs.filter(log => not ahead.has(log.started_at))
        wanted = kept_by_model(keep, others) + ahead.sorted()
        prune_some(edit state, edit tx, "a", limit)
        left = state.kept("a")
        expect wanted.all(start => left.has(start))
        expect left.size == max(logs.size - limit, wanted.size)
        logs.retain(log => left.has(log.started_at))
        is_due = left != wanted
      }
    }

    expect state.kept("a") == logs.map(log => log.started_at).sorted()
    expect state.to_prune.has("a") == is_due
  }

  expect not is_due
}

test "a full disk at midnight only delays pruning" with scenarios {
  with_job("@yearly", (admin, db1) => {
    for start in ["03-01T07:00:00", "03-01T08:00:00"] { _ = send_log(db1, start) }
    set_disk_fault(:full)
    expect send_log(db1, "03-01T09:00:00").status() == 507
    skip_to("03-02T00:00:00")
    set_disk_fault(:ok)
    expect becomes_true(5m, () => kept_logs(admin) == ["03-01T08:00"])
  })
}

// Runs a scene with a nightly job that has logs of these days from a clock that was ahead. That has
// been set back to 1 March.
fn after_clock_was_ahead(days_kept: Int, dates: [Str], scene: fn(TestClient, TestClient)) {
  with_job("0 2 * * *", (admin, db1) => {
    job = job_json("0 2 * * *", keep: only_days(days_kept))
    expect admin.put("/jobs/backup", job).int_at("keep.months") == 0
    for date in dates { run_on(db1, date) }
    skip_to("03-01T12:00:00")
    scene(admin, db1)
  })
}

fn run_on(machine: TestClient, date: Str) {
  skip_to("{date}T02:00:01")
  expect send_log(machine, "{date}T02:00:01", date).status() == 201
}

test "a log from a clock that was ahead doesn't take the place of the real newest" with scenarios {
  after_clock_was_ahead(1, ["03-09"], (admin, db1) => {
    run_on(db1, "03-02")
    skip_to("03-03T00:00:00")
    for date in ["03-02", "03-09"] { expect downloaded(admin, "{date}T02:00:01") == date }

    run_on(db1, "03-03")
    skip_to("03-04T00:00:00")
    for date in ["03-03", "03-09"] { expect downloaded(admin, "{date}T02:00:01") == date }
    expect downloaded(admin, "03-02T02:00:01") == "410 pruned"

    skip_to("03-09T00:00:00")
    expect kept_logs(admin) == ["03-09T02:00", "03-03T02:00"]
    skip_to("03-10T00:00:00")
    expect kept_logs(admin) == ["03-09T02:00"]
  })
}

test "logs from a clock that was ahead use up none of the days, and the last can't be deleted"
    with scenarios {
  after_clock_was_ahead(2, ["03-09", "03-10"], (admin, db1) => {
    for date in ["03-02", "03-03", "03-04"] { run_on(db1, date) }
    skip_to("03-05T00:00:00")
    expect kept_logs(admin) == ["03-10T02:00", "03-09T02:00", "03-04T02:00", "03-03T02:00"]
    expect downloaded(admin, "03-02T02:00:01") == "410 pruned"
    refusal = admin.delete(log_path("03-10T02:00:01"))
    expect refusal.status() == 409 and refusal.text_at("error") == "newest_log"
  })
}
