import tasks
import server/scenarios { TestClient, becomes_true, checkpoint, kill, move_clock, start, wait }
import ./scenes {
  alerts_since, incidents_at, job_json, missing_at, open_incident, send_exit, send_log, set_clock,
  skip_to, with_alerts, with_job,
}

fn save(person: TestClient, paused: Bool = false, grace: Duration = 10m) -> Text {
  person.put("/jobs/backup", job_json("@hourly", paused: paused, grace: grace)).json_at("incident")
}

test "missed slots open one incident, which a run by hand closes" with scenarios {
  with_job("@hourly", (admin, db1) => {
    skip_to("03-01T10:09:00")
    expect open_incident(admin) == "none"
    skip_to("03-01T10:11:00")
    expect open_incident(admin) == "missed 10:00:00 null"

    job = admin.get("/jobs/backup")
    expect job.text_at("incident.job") == "backup"
    expect job.text_at("incident.opened_at").starts_with("2027-03-01T10:11:0")
    expect job.json_at("incident.closed_at") == "null"
    expect job.json_at("incident.closed_by") == "null"
    skip_to("03-01T12:11:00")
    expect admin.get("/jobs").json_at("jobs.0.incident") == job.json_at("incident")

    skip_to("03-01T12:30:00")
    _ = send_exit(db1, "03-01T12:30:00", 0)
    expect open_incident(admin) == "none"
    expect missing_at(admin, "/missing").size == 3
    expect admin.get("/jobs/backup").json_at("overdue") == "true"
  })
}

test "a run that fails opens an incident, which one with no exit code closes" with scenarios {
  with_job("@hourly", (admin, db1) => {
    skip_to("03-01T10:00:02")
    expect send_exit(db1, "03-01T10:00:02", 3).text_at("slot") == "2027-03-01T10:00:00.000Z"
    expect send_exit(db1, "03-01T10:00:02", 3).status() == 200
    expect open_incident(admin) == "failed 10:00:02 3"
    skip_to("03-01T12:00:02")
    expect open_incident(admin) == "failed 10:00:02 3"
    _ = send_log(db1, "03-01T12:00:02")
    expect open_incident(admin) == "none"
    skip_to("03-01T13:00:02")
    _ = send_exit(db1, "03-01T13:00:02", -1)
    expect open_incident(admin) == "failed 13:00:02 -1"
  })
}

test "outcomes go by their times, and not by when their logs arrive" with scenarios {
  with_job("@hourly", (admin, db1) => {
    skip_to("03-01T11:20:00")
    for (start, code) in [("03-01T10:00:02", 0), ("03-01T11:00:02", 2)] {
      _ = send_exit(db1, start, code)
      expect open_incident(admin) == "missed 10:00:00 null"
    }

    for (start, code) in [("03-01T11:15:00", 0), ("03-01T11:12:00", 1)] {
      _ = send_exit(db1, start, code)
      expect open_incident(admin) == "none"
    }

    expect admin.get("/jobs/backup").text_at("last_run.started_at") == "2027-03-01T11:15:00.000Z"
  })
}

test "only pausing closes an incident, and a resumed job starts afresh" with scenarios {
  with_job("@hourly", (admin, db1) => {
    skip_to("03-01T10:15:00")
    incident = admin.get("/jobs/backup").json_at("incident")
    expect incident != "null" and save(admin, grace: 5m) == incident
    expect admin.put("/jobs/backup", job_json("@daily", "db2", grace: 3h)).json_at("incident")
      == incident

    skip_to("03-01T10:20:00")
    expect save(admin, paused: true, grace: 5m) == "null"
    skip_to("03-01T10:30:00")
    expect send_exit(db1, "03-01T10:30:00", 1).status() == 201 and open_incident(admin) == "none"
    skip_to("03-01T10:40:00")
    expect save(admin, grace: 5m) == "null"
    expect send_exit(db1, "03-01T10:35:00", 1).status() == 201 and open_incident(admin) == "none"
    skip_to("03-01T11:06:00")
    expect open_incident(admin) == "missed 11:00:00 null"
  })
}

test "a slot that's waiting counts after a change, but not after a pause" with scenarios {
  with_job("@hourly", (admin, _) => {
    paused = each(false, true)
    skip_to("03-01T10:05:00")
    _ = save(admin, paused)
    _ = save(admin)
    skip_to("03-01T10:11:00")
    expect missing_at(admin, "/missing") == ["03-01T10:00"]
    expect open_incident(admin) == if paused { "none" } else { "missed 10:00:00 null" }
  })
}

test "a slot that goes missing behind a later success opens nothing" with scenarios {
  with_job("@hourly", (admin, db1) => {
    _ = save(admin, grace: 90m)
    skip_to("03-01T11:00:02")
    _ = send_log(db1, "03-01T11:00:02")
    skip_to("03-01T13:29:00")
    expect missing_at(admin, "/missing") == ["03-01T10:00"]
    expect open_incident(admin) == "none"
    skip_to("03-01T13:31:00")
    expect open_incident(admin) == "missed 12:00:00 null"
  })
}

test "after an outage, the incident is for the first slot that broke the job" with scenarios {
  with_job("* * * * *", (admin, db1) => {
    _ = send_log(db1, "03-01T09:03:00")
    kill()
    move_clock(12h)  // That's more slots than one change checks.
    start([])
    expect becomes_true(20s, () => admin.get("/missing?limit=1000").int_at("missing.size") == 709)
    expect open_incident(admin) == "missed 09:04:00 null"
  })
}

test "of runs that are sent at once, the one that started last decides" with scenarios {
  with_job("@hourly", (admin, db1) => {
    code = each(0, 1)
    _ = simulate(only: [], () => {
      tasks.map_index(3, i => send_exit(db1, "03-01T09:00:0{i}", (code + i) % 2))
    })

    expect (open_incident(admin) == "none") == (code == 0)
  })
}

type Ending = real_run | wrong_run | pause

test "once a clock that was ahead is corrected, a real miss opens an incident" with scenarios {
  with_job("@hourly", (admin, db1) => {
    skip_to("03-01T15:30:00")
    expect open_incident(admin) == "missed 10:00:00 null"
    match each(Ending.all) {
      :real_run => {}
      :wrong_run => _ = send_exit(db1, "03-01T15:30:00", 0)
      :pause => for paused in [true, false] { _ = save(admin, paused) }
    }

    if each(false, true) { kill() }
    skip_to("03-01T09:30:00")
    start([])
    skip_to("03-01T10:00:02")
    _ = send_exit(db1, "03-01T10:00:02", 0)
    expect open_incident(admin) == "none"
    skip_to("03-01T11:09:00")
    expect open_incident(admin) == "none"
    skip_to("03-01T11:10:00")
    expect incidents_at(admin).size == 2 and open_incident(admin) == "missed 11:00:00 null"
  })
}

test "a miss opens an incident even if nothing is sent after the clock is corrected"
    with scenarios {
  with_job("@hourly", (admin, db1) => {
    skip_to("03-01T15:30:00")
    if each(false, true) {
      _ = send_exit(db1, "03-01T15:30:00", 0)
    } else {
      for paused in [true, false] { _ = save(admin, paused) }
    }

    skip_to("03-01T{each("09:30", "10:05")}:00")
    expect open_incident(admin) == "none"
    skip_to("03-01T10:10:00")
    expect open_incident(admin) == "missed 10:00:00 null"
  })
}

test "a run that fails just as the clock is corrected opens an incident" with scenarios {
  with_job("@daily", (admin, db1) => {
    skip_to("03-01T15:30:00")
    _ = send_exit(db1, "03-01T15:30:00", 0)
    move_clock(-6h)
    _ = send_exit(db1, "03-01T09:20:00", 4)
    expect open_incident(admin) == "failed 09:20:00 4"
  })
}

test "setting the clock back neither closes an incident nor opens one for an old failure"
    with scenarios {
  with_job("@hourly", (admin, db1) => {
    _ = send_exit(db1, "03-01T09:00:00", 0)
    skip_to("03-01T10:40:00")
    if each(false, true) { _ = send_exit(db1, "03-01T10:40:00", 0) }
    incidents = admin.get("/incidents").body
    skip_to("03-01T{each("09:30", "10:20")}:00")
    expect send_exit(db1, "03-01T09:00:00", 0).status() == 200
    expect admin.get("/incidents").body == incidents
    skip_to("03-01T10:45:00")
    expect admin.get("/incidents").body == incidents
  })
}

test "a failure that a clock which was behind had hidden has an incident once it's corrected"
    with scenarios {
  with_job("@daily", (admin, db1) => {
    skip_to("03-01T11:00:00")
    _ = send_exit(db1, "03-01T11:00:00", 2)
    skip_to("03-01T09:30:00")
    _ = send_exit(db1, "03-01T09:30:00", 0)
    skip_to("03-01T11:05:00")
    expect incidents_at(admin) == ["failed 11:00:00 2 open", "failed 11:00:00 2 run"]
  })
}

test "the first miss is named, though a clock that was ahead had recorded a later one"
    with scenarios {
  with_job("@hourly", (admin, _) => {
    skip_to("03-01T15:30:00")
    _ = save(admin, paused: true)
    skip_to("03-01T08:30:00")
    _ = save(admin)
    skip_to("03-01T10:30:00")
    expect open_incident(admin) == "missed 09:00:00 null"
  })
}

test "a run that's uploaded after a resume counts if it starts in the resume's own second"
    with scenarios {
  with_alerts((admin, db1) => {
    _ = save(admin, paused: true)
    since = checkpoint()
    (start, is_before) = each(("14:16:25", false), ("14:16:24", false), ("14:16:25", true))
    set_clock("03-01T14:16:25.400")
    if is_before { expect send_exit(db1, "03-01T{start}", 1).status() == 201 }
    expect save(admin) == "null"
    if not is_before { expect send_exit(db1, "03-01T{start}", 1).status() == 201 }

    wait(5s)
    if start == "14:16:25" and not is_before {
      expect incidents_at(admin) == ["failed 14:16:25 1 open"]
      expect alerts_since(since) == ["backup opened"]
    } else {
      expect incidents_at(admin).is_empty() and alerts_since(since).is_empty()
    }
  })
}
