import server/attachments
import server/saved_state
import server/scenarios {
  TestClient, becomes_true, count_files_containing, day, kill, move_clock, set_disk_fault, start,
}
import ./cron { at, valid }
import ./job { Definition, Job }
import ./retention { Policy }
import ./scenes { job_json, run_path, send_log, skip_to, times_in, with_job }
import ./uploads

fn kept_logs(person: TestClient) -> List<Text> {
  times_in(person.get("/jobs/backup/logs"), "runs", "started_at")
}

test "at midnight, logs are pruned and their files freed, but their runs stay" with scenarios {
  with_job("@hourly", (admin, db1) => {
    skip_to("03-01T23:59:00")
    starts = [
      "03-01T11:00", "03-01T10:00", "02-28T12:00", "02-27T12:00", "02-20T12:00", "01-31T12:00",
    ]
    for start in starts { _ = send_log(db1, "{start}:00", "log of {start}") }
    expect kept_logs(admin).size == 6 and count_files_containing("log of") == 6

    skip_to("03-02T00:00:00")
    expect kept_logs(admin) == ["03-01T11:00", "02-28T12:00"]
    expect becomes_true(2m, () => count_files_containing("log of") == 2)
    expect admin.get("{run_path("03-01T11:00:00")}/log").body == "log of 03-01T11:00"

    expect admin.get("/jobs/backup/runs").int_at("runs.size") == 6
    expect admin.get(run_path("03-01T10:00:00")).json_at("log_kept") == "false"
    expect admin.get("{run_path("03-01T10:00:00")}/log").status() == 410
    expect times_in(admin.get("/missing"), "missing", "slot").last() == "03-01T12:00"

    // A retry doesn't bring a pruned log back.
    expect send_log(db1, "03-01T10:00:00", "log of 03-01T10:00").json_at("log_kept") == "false"
  })
}

test "a run that starts after midnight is filed under its slot's day" with scenarios {
  with_job("59 23 * * *", (admin, db1) => {
    skip_to("03-03T23:59:30")
    for start in ["03-03T00:01:00", "03-03T23:59:01"] { _ = send_log(db1, start) }
    skip_to("03-04T00:00:00")
    expect kept_logs(admin) == ["03-03T23:59", "03-03T00:01"]
  })
}

test "a job that stops keeps its logs, and a night that's missed is made up" with scenarios {
  with_job("@yearly", (admin, db1) => {
    for start in ["02-28T08:00:00", "03-01T07:00:00", "03-01T08:00:00"] { _ = send_log(db1, start) }
    kill()
    move_clock(day * 20)
    start([])
    expect becomes_true(20s, () => kept_logs(admin) == ["03-01T08:00", "02-28T08:00"])
  })
}

test "a job is pruned in batches, by its own counts, and others are left alone" {
  start = at("2027-03-01T00:00:00Z")
  var state = State {}, tx = saved_state.fake_tx("", start + 240h)
  for name in ["a", "ab"] {
    keep = Policy { days: if name == "a" { 2 } else { 1 }, weeks: 0, months: 0 }
    definition = Definition {
      machine: "db1",
      cron: valid("@daily"),
      grace_seconds: 60,
      keep,
      is_paused: false,
    }

    state.jobs.insert(name, Job(definition, start))
    for hour in 0..72 by 12 {
      _ = uploads.record_run(
        edit state,
        name,
        start + 1h * hour,
        0,
        attachments.fake_file(),
        tx.now,
      )
    }
  }

  begin_night(edit state, edit tx)
  prune_some(edit state, edit tx, "a", 3)
  expect state.logs.count_under("a") == 3 and state.to_prune.get("a") == tx.now + 1ms
  prune_some(edit state, edit tx, "a", 3)
  expect state.logs.all().under("a").keys() == [("a", start + 36h), ("a", start + 60h)]
  expect state.logs.count_under("ab") == 6 and state.to_prune.all().keys() == ["ab"]
}

test "a full disk at midnight only delays pruning" with scenarios {
  with_job("@yearly", (admin, db1) => {
    for start in ["03-01T07:00:00", "03-01T08:00:00"] { _ = send_log(db1, start) }
    set_disk_fault(:full)
    expect send_log(db1, "03-01T09:00:00").status() == 507
    skip_to("03-02T00:00:00")
    set_disk_fault(:ok)
    expect becomes_true(5m, () => kept_logs(admin) == ["03-01T08:00"])
  })
}
