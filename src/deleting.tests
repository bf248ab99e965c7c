// An admin deletes a log.
import tasks
import server/rules
import server/saved_state
import server/saved_state_disk
import server/scenarios {
  TestClient, anonymous, becomes_true, checkpoint, count_files_containing, kill, main_host, start,
  wait,
}
import ./main
import ./scenes {
  add_key, add_person, admin_settings, alert_setting, alerts_since, downloaded, fill_disk, job_json,
  kept_logs, log_in, log_path, open_incident, run_path, send_exit, skip_to, with_job, with_key,
}
import ./state { database }

const ten = "03-01T10:00:02"
const eleven = "03-01T11:00:02"
const twelve = "03-01T12:00:02"
const secret = "password=hunter2"

// It's 12:05, and the hourly job has run three times. The second run printed a secret.
fn with_three_runs(scene: fn(TestClient, TestClient)) {
  with_job("@hourly", (admin, db1) => {
    for (start, log) in [(ten, "ten"), (eleven, secret), (twelve, "twelve")] {
      skip_to(start)
      expect send_exit(db1, start, 0, log).status() == 201
    }

    skip_to("03-01T12:05:00")
    scene(admin, db1)
  })
}

fn delete(person: TestClient, start: Str) -> Int { person.delete(log_path(start)).status() }

test "a deleted log and its file are gone, but its run and the other logs stay" with scenarios {
  with_three_runs((admin, _) => {
    run = admin.get(run_path(eleven)).body
    expect count_files_containing("hunter2") == 1
    expect delete(admin, eleven) == 204

    expect downloaded(admin, eleven) == "410 deleted"
    expect kept_logs(admin) == ["03-01T12:00", "03-01T10:00"]
    expect downloaded(admin, ten) == "ten" and downloaded(admin, twelve) == "twelve"

    history = admin.get("/jobs/backup/runs")
    expect history.int_at("runs.size") == 3 and history.json_at("runs.1.log_kept") == "false"
    expect history.json_at("runs.1") == run.replace(`"log_kept":true`, `"log_kept":false`)
    expect becomes_true(2m, () => count_files_containing("hunter2") == 0)
    expect admin.get("/missing").int_at("missing.size") == 0
  })
}

test "only an admin can delete a log, and only of a run that exists" with scenarios {
  with_three_runs((admin, db1) => {
    _ = add_person(admin, "ann")
    ann = log_in("ann")
    for start in [eleven, twelve, "03-01T11:00:03"] {
      expect delete(ann, start) == 403
      expect delete(db1, start) == 401 and delete(anonymous(), start) == 401
    }

    expect delete(admin, "03-01T11:00:03") == 404
    expect admin.delete(log_path(eleven).replace("backup", "other")).status() == 404
    expect downloaded(ann, eleven) == secret
  })
}

test "neither a kill nor an upload brings a deleted log back" with scenarios {
  with_three_runs((admin, db1) => {
    expect delete(admin, eleven) == 204
    kill()
    start([])
    expect downloaded(admin, eleven) == "410 deleted"
    expect delete(admin, eleven) == 204

    repeat = send_exit(db1, eleven, 0, secret)
    expect repeat.status() == 200 and repeat.json_at("log_kept") == "false"
    expect send_exit(db1, eleven, 0, "another hunter2").status() == 409
    expect downloaded(admin, eleven) == "410 deleted"
    expect becomes_true(2m, () => count_files_containing("hunter2") == 0)
  })
}

test "another run's log with the very same bytes stays" with scenarios {
  with_three_runs((admin, db1) => {
    expect send_exit(db1, "03-01T11:30:00", 0, secret).status() == 201
    expect delete(admin, eleven) == 204
    wait(5m)
    expect downloaded(admin, "03-01T11:30:00") == secret
  })
}

test "deleting the log that opened an incident changes nothing else, and makes no alert"
    with scenarios {
  with_three_runs((admin, db1) => {
    start([alert_setting()])
    since = checkpoint()
    for start in ["03-01T12:01:00", "03-01T12:03:00"] { _ = send_exit(db1, start, 2) }
    wait(5s)
    expect open_incident(admin) == "failed 12:01:00 2" and alerts_since(since) == ["backup opened"]
    (job, incidents) = (admin.get("/jobs/backup").body, admin.get("/incidents").body)

    expect delete(admin, "03-01T12:01:00") == 204
    wait(1m)
    expect admin.get("/jobs/backup").body == job and admin.get("/incidents").body == incidents
    expect since.outgoing_calls("POST").size == 1
  })
}

test "a pruned log and a deleted one each keep their own error" with scenarios {
  with_three_runs((admin, _) => {
    expect delete(admin, eleven) == 204
    skip_to("03-02T00:00:00")
    expect kept_logs(admin) == ["03-01T12:00"]
    expect downloaded(admin, ten) == "410 pruned" and downloaded(admin, eleven) == "410 deleted"
    expect delete(admin, ten) == 204
    expect downloaded(admin, ten) == "410 pruned"
  })
}

test "once a day's last log is deleted, pruning keeps the one before it" with scenarios {
  with_three_runs((admin, db1) => {
    for start in ["02-28T07:00:00", "02-28T08:00:00"] { _ = send_exit(db1, start, 0) }
    expect delete(admin, "02-28T08:00:00") == 204
    skip_to("03-02T00:00:00")
    expect kept_logs(admin) == ["03-01T12:00", "02-28T07:00"]
  })
}

test "a job's newest log can't be deleted until a later run is uploaded" with scenarios {
  with_three_runs((admin, db1) => {
    _ = send_exit(db1, "03-01T11:30:00", 0)  // This arrives later, but isn't newer.
    refusal = admin.delete(log_path(twelve))
    expect refusal.status() == 409 and refusal.text_at("error") == "newest_log"
    expect downloaded(admin, twelve) == "twelve"

    _ = send_exit(db1, "03-01T12:05:00", 0)
    expect delete(admin, twelve) == 204 and downloaded(admin, twelve) == "410 deleted"
  })
}

test "two deletions, a download and a repeated upload can all come at once" with scenarios {
  with_three_runs((admin, db1) => {
    (first, second, download, upload) = simulate(
      only: [],
      () => tasks.all(
        () => delete(admin, eleven),
        () => delete(admin, eleven),
        () => downloaded(admin, eleven),
        () => send_exit(db1, eleven, 0, secret).status(),
      ),
    )

    expect first == 204 and second == 204 and upload == 200
    expect download == secret or download == "410 deleted"
    expect downloaded(admin, eleven) == "410 deleted"
    expect becomes_true(2m, () => count_files_containing("hunter2") == 0)
  })
}

test "a log can be deleted while the disk is too full for an upload" with scenarios {
  with_three_runs((admin, db1) => {
    fill_disk()
    expect send_exit(db1, "03-01T12:05:00", 0).status() == 507
    expect delete(admin, eleven) == 204 and downloaded(admin, eleven) == "410 deleted"
  })
}

// No route shows how much of its room a job has used, so this logs that at each start.
fn main_that_logs_room() -> u8 {
  log_room() catch e { panic("{e}") }
  main.main()
}

fn log_room() {
  with saved_state.Store = saved_state_disk.open(database) {
    used = database.change(rules.no_caller(), (_, tx) => tx.files.bytes_used_by("backup"))
    Log.line("backup uses {used} bytes")
  }
}

test "a deleted log no longer counts against its job's room" with scenarios {
  scenarios.run(main_that_logs_room, settings: admin_settings(), () => {
    admin = log_in("admin")
    _ = admin.put("/jobs/backup", job_json("@yearly"))
    db1 = with_key("db1", add_key(admin, "db1"))
    _ = send_exit(db1, "03-01T07:00:00", 0, secret)
    _ = send_exit(db1, "03-01T08:00:00", 0, "newer")
    expect delete(admin, "03-01T07:00:00") == 204
    wait(2m)

    since = checkpoint()
    start([])
    expect since.was_logged("backup uses 5 bytes")
  })
}
