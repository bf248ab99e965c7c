import tasks
import server/scenarios { anonymous, move_clock, power_loss, start, wait }
import ./scenes { add_key, job_json, run_path, send_log, with_job, with_key }

test "a run is matched to its slot, and outlasts a power loss" with scenarios {
  with_job("@hourly", (admin, db1) => {
    move_clock(65m)
    expect db1.call_with_bytes("PUT", "{run_path("03-01T10:00:02")}?exit_code=3", "oops").status()
      == 201
    power_loss()
    start([])

    run = admin.get(run_path("03-01T10:00:02"))
    expect run.text_at("slot") == "2027-03-01T10:00:00.000Z"
    expect run.int_at("exit_code") == 3 and run.int_at("log_bytes") == 4
    expect run.text_at("machine") == "db1" and run.json_at("log_kept") == "true"
  })
}

test "a run outside every slot is kept too, and runs are listed newest first" with scenarios {
  with_job("@hourly", (admin, db1) => {
    move_clock(2h)
    expect send_log(db1, "03-01T10:10:00").json_at("slot") == "null"
    expect send_log(db1, "03-01T08:00:00", "").json_at("slot") == "null"  // before the job was made
    expect send_log(db1, "03-01T10:09:59").text_at("slot") == "2027-03-01T10:00:00.000Z"

    first = admin.get("/jobs/backup/runs?limit=2")
    expect first.text_at("runs.0.started_at") == "2027-03-01T10:10:00.000Z"
    rest = admin.get("/jobs/backup/runs?cursor={first.text_at("next")}")
    expect rest.int_at("runs.size") == 1 and rest.int_at("runs.0.log_bytes") == 0
    expect admin.get("/jobs/other/runs").status() == 404
  })
}

test "a retry is harmless, and another log can't replace a run's" with scenarios {
  with_job("@hourly", (admin, db1) => {
    expect send_log(db1, "03-01T09:00:00").status() == 201
    expect send_log(db1, "03-01T09:00:00").status() == 200
    expect send_log(db1, "03-01T09:00:00", "other").status() == 409
    expect db1.call_with_bytes("PUT", "{run_path("03-01T09:00:00")}?exit_code=1", "done").status()
      == 409
    expect admin.get("/jobs/backup/runs").int_at("runs.size") == 1
  })
}

test "a start is the same run in any time zone" with scenarios {
  with_job("@hourly", (admin, db1) => {
    runs_path = "/jobs/backup/runs"
    first = db1.call_with_bytes("PUT", "{runs_path}/2026-03-01T11:00:02+01:00", "one")
    expect first.status() == 201 and first.text_at("started_at") == "2026-03-01T10:00:02.000Z"
    expect db1.call_with_bytes("PUT", "{runs_path}/2026-03-01T10:00:02Z", "one").status() == 200
    other = db1.call_with_bytes("PUT", "{runs_path}/2026-03-01T05:00:02-05:00", "two")
    expect other.status() == 409 and other.text_at("error") == "run_exists"

    expect admin.get(runs_path).int_at("runs.size") == 1
    expect admin.get("{runs_path}/2026-03-01T10:00:02Z/log").body == "one"
  })
}

test "of two different logs that are sent at once for one start, one is saved" with scenarios {
  with_job("@hourly", (admin, db1) => {
    replies =
      simulate(only: [], () => tasks.map_index(2, i => send_log(db1, "03-01T09:00:00", "{i}")))
    expect replies.map(reply => Int(reply.status())).sorted() == [201, 409]
    winner = replies.first_where(reply => reply.status() == 201) else panic("one was saved")
    expect admin.get(run_path("03-01T09:00:00")).body == winner.body
  })
}

test "a run may start five minutes ahead of the server's clock, and no more" with scenarios {
  with_job("@hourly", (_, db1) => {
    expect send_log(db1, "03-01T09:05:00").status() == 201
    expect send_log(db1, "03-01T09:05:30").text_at("error") == "future_run"
    expect send_log(db1, "yesterday").status() == 404
  })
}

test "a start before 1970 is refused" with scenarios {
  with_job("@hourly", (_, db1) => {
    expect db1.call_with_bytes("PUT", "/jobs/backup/runs/0000-01-01T00:00:00+23:00", "").status()
      == 400
    expect db1.call_with_bytes("PUT", "/jobs/backup/runs/1970-01-01T00:00:00Z", "").status() == 201
  })
}

test "only a working key of the job's own machine can upload" with scenarios {
  with_job("@hourly", (admin, db1) => {
    key = add_key(admin, "db2")
    db2 = with_key("db2", key)
    expect send_log(anonymous(), "03-01T09:00:00").status() == 401
    expect send_log(admin, "03-01T09:00:00").status() == 401
    expect send_log(db2, "03-01T09:00:00").status() == 404

    _ = admin.put("/jobs/backup", job_json("@hourly", "db2"))
    expect send_log(db1, "03-01T09:00:00").status() == 404
    expect send_log(db2, "03-01T09:00:00").status() == 201
    expect db2.get(run_path("03-01T09:00:00")).status() == 401

    _ = admin.delete("/machines/db2/keys/{key.text_at("id")}")
    expect send_log(db2, "03-01T09:00:01").status() == 401
  })
}

test "a log is refused if its job moves or its key is revoked while it's being sent"
    with scenarios {
  with_job("@hourly", (admin, _) => {
    key = add_key(admin, "db1")
    is_revoked = each(false, true)
    (upload, _) = tasks.all(
      () => send_log(with_key("slow", key).with_slow_body(4s), "03-01T09:00:00", "a slow log"),
      () => {
        wait(2s)
        if is_revoked {
          admin.delete("/machines/db1/keys/{key.text_at("id")}")
        } else {
          admin.put("/jobs/backup", job_json("@hourly", "db2"))
        }
      },
    )

    expect upload.status() == if is_revoked { 401 } else { 404 }
    expect admin.get("/jobs/backup/runs").int_at("runs.size") == 0
  })
}
