// Plain cases. missing_models.tests has generated ones, and missing_clocks.tests has wrong clocks.
import tasks
import server/scenarios { becomes_true, kill, move_clock, start, wait }
import ./scenes { job_json, missing_at, send_log, skip_to, times_in, with_job }

test "a slot is missing once its grace period is over, and not before" with scenarios {
  with_job("@hourly", (admin, _) => {
    skip_to("03-01T10:09:54")
    expect missing_at(admin).is_empty() and admin.get("/jobs/backup").json_at("overdue") == "false"
    wait(4s)
    expect missing_at(admin) == ["03-01T10:00"]
    expect admin.get("/jobs").json_at("jobs.0.overdue") == "true"
  })
}

test "a run fills only its own slot" with scenarios {
  with_job("@hourly", (admin, db1) => {
    skip_to("03-01T11:01:00")
    for start in ["03-01T11:00:01", "03-01T11:00:30"] {
      expect send_log(db1, start).status() == 201
    }

    expect admin.get("/jobs/backup").json_at("overdue") == "false"
    skip_to("03-01T12:30:00")
    expect missing_at(admin) == ["03-01T12:00", "03-01T10:00"]
  })
}

test "a late log clears its slot, but a late start doesn't" with scenarios {
  with_job("@hourly", (admin, db1) => {
    skip_to("03-01T11:30:00")
    _ = send_log(db1, "03-01T10:00:01")
    _ = send_log(db1, "03-01T11:20:00")
    expect missing_at(admin) == ["03-01T11:00"] and missing_at(admin, "/missing") == ["03-01T11:00"]
  })
}

test "a slot that's waiting is still owed after the job is changed or paused" with scenarios {
  with_job("@hourly", (admin, _) => {
    skip_to("03-01T10:05:00")
    _ = admin.put("/jobs/backup", job_json("30 * * * *"))
    skip_to("03-01T11:35:00")
    _ = admin.put("/jobs/backup", job_json("30 * * * *", paused: true))
    skip_to("03-01T20:00:00")
    _ = admin.put("/jobs/backup", job_json("30 * * * *"))
    skip_to("03-01T21:00:00")
    expect missing_at(admin) == ["03-01T20:30", "03-01T11:30", "03-01T10:30", "03-01T10:00"]
  })
}

test "a longer grace period holds a waiting slot, and doesn't take back a missing one"
    with scenarios {
  with_job("@hourly", (admin, _) => {
    skip_to("03-01T11:05:00")
    _ = admin.put("/jobs/backup", job_json("@hourly", grace: 2h))
    skip_to("03-01T12:59:54")
    expect missing_at(admin) == ["03-01T10:00"]
    wait(4s)
    expect missing_at(admin) == ["03-01T11:00", "03-01T10:00"]
  })
}

test "a shorter grace period makes a waiting slot missing at once" with scenarios {
  with_job("@hourly", (admin, _) => {
    skip_to("03-01T10:05:00")
    expect missing_at(admin).is_empty()
    _ = admin.put("/jobs/backup", job_json("@hourly", grace: 2m))
    expect becomes_true(3s, () => missing_at(admin) == ["03-01T10:00"])
  })
}

test "a new grace period applies to later uploads, and not to earlier ones" with scenarios {
  with_job("@hourly", (admin, db1) => {
    skip_to("03-01T11:30:00")
    expect send_log(db1, "03-01T10:20:00").json_at("slot") == "null"

    _ = admin.put("/jobs/backup", job_json("@hourly", grace: 25m))
    expect send_log(db1, "03-01T10:20:00").json_at("slot") == "null"  // a retry
    expect send_log(db1, "03-01T11:20:00").text_at("slot") == "2027-03-01T11:00:00.000Z"

    _ = admin.put("/jobs/backup", job_json("@hourly", grace: 1m))
    expect send_log(db1, "03-01T10:01:00").json_at("slot") == "null"
    expect missing_at(admin) == ["03-01T10:00"]
  })
}

test "every job's missing slots are listed together, by time" with scenarios {
  with_job("@hourly", (admin, _) => {
    _ = admin.put("/jobs/audit", job_json("30 * * * *"))
    skip_to("03-01T11:15:00")
    first = admin.get("/missing?limit=2")
    expect times_in(first, "missing", "slot") == ["03-01T11:00", "03-01T10:30"]
    expect first.text_at("missing.1.job") == "audit"
    expect missing_at(admin, "/missing?cursor={first.text_at("next")}")
      == ["03-01T10:00", "03-01T09:30"]

    since = "since=2027-03-01T10:30:00Z"
    expect missing_at(admin, "/missing?{since}") == ["03-01T11:00", "03-01T10:30"]
    expect missing_at(admin, "/jobs/audit/missing?{since}") == ["03-01T10:30"]
    expect admin.get("/jobs/other/missing").status() == 404
  })
}

test "the slots that passed during an outage are all found" with scenarios {
  with_job("* * * * *", (admin, _) => {
    kill()
    move_clock(12h)
    start([])
    expect becomes_true(20s, () => admin.get("/missing?limit=1000").int_at("missing.size") == 710)
  })
}

test "a log that arrives just as its grace period ends leaves nothing missing" with scenarios {
  with_job("@hourly", (admin, db1) => {
    skip_to("03-01T10:09:54")

    // The period ends in a second, and an upload takes about 25 ms.
    wait(1ms * each(900, 965, 975, 985, 1000, 1100))
    _ = simulate(only: [], () => tasks.map_index(2, i => send_log(db1, "03-01T10:00:0{i}")))

    wait(3s)
    expect missing_at(admin).is_empty()
  })
}

test "a window that begins in the future has no missing slots" with scenarios {
  with_job("@hourly", (admin, _) => {
    skip_to("03-01T12:30:00")
    expect missing_at(admin, "{each("", "/jobs/backup")}/missing?since=2028-01-01T00:00:00Z")
      .is_empty()
  })
}
