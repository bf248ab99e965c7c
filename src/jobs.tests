import server/scenarios { anonymous, kill, move_clock, start }
import ./scenes { job_json, log_in, run_path, send_log, with_job, with_server }

test "a job is created once, and outlasts a crash" with scenarios {
  with_server(() => {
    admin = log_in("admin")
    expect admin.put("/jobs/backup", job_json("0 2 * * *")).status() == 201
    kill()
    start([])
    expect admin.get("/jobs/backup").text_at("next_slot") == "2027-03-02T02:00:00.000Z"

    replaced = admin.put("/jobs/backup", job_json("@hourly", "db2"))
    expect replaced.status() == 200 and replaced.text_at("machine") == "db2"
    expect replaced.text_at("next_slot") == "2027-03-01T10:00:00.000Z"
  })
}

test "a paused job has no next slot until it's resumed" with scenarios {
  with_server(() => {
    admin = log_in("admin")
    for paused in [true, false, true, true, false] {
      reply = admin.put("/jobs/backup", job_json("@hourly", paused: paused))
      expect reply.json_at("next_slot")
        == if paused { "null" } else { `"2027-03-01T10:00:00.000Z"` }
    }
  })
}

test "a job that was made while the clock was ahead is mended by defining it again" with scenarios {
  with_server(() => {
    admin = log_in("admin")
    move_clock(24h)
    _ = admin.put("/jobs/backup", job_json("@hourly"))
    move_clock(-24h)
    expect admin.put("/jobs/backup", job_json("@hourly")).text_at("next_slot")
      == "2027-03-01T10:00:00.000Z"
  })
}

test "a stranger or a bad definition is refused" with scenarios {
  with_server(() => {
    admin = log_in("admin")
    expect anonymous().put("/jobs/backup", job_json("@daily")).status() == 401
    expect admin.put("/jobs/Back%20up", job_json("@daily")).status() == 404
    expect admin.put("/jobs/backup", job_json("@daily", "")).status() == 400
    expect admin.put("/jobs/backup", job_json("@daily").replace("600", "59")).status() == 400
    expect admin.put("/jobs/backup", `{"machine":"db1","cron":"@daily"}`).text_at("field") == "keep"
    expect admin.put("/jobs/backup", job_json("0 0 30 2 *")).status() == 400

    refused = admin.put("/jobs/backup", job_json("0 24 * * *"))
    expect refused.status() == 400 and refused.text_at("field") == "cron"
    expect refused.contains("invalid hour field")
    expect admin.get("/jobs/backup").status() == 404
  })
}

test "a job that sets both day fields gets a warning" with scenarios {
  with_server(() => {
    admin = log_in("admin")
    expect admin.put("/jobs/a", job_json("0 0 13 * fri")).text_at("warning").contains("both")
    expect admin.put("/jobs/a", job_json("0 0 13 * *")).json_at("warning") == "null"
  })
}

test "jobs are listed by name, a page at a time" with scenarios {
  with_server(() => {
    admin = log_in("admin")
    for name in ["c", "a", "b"] { _ = admin.put("/jobs/{name}", job_json("@daily")) }
    first = admin.get("/jobs?limit=2")
    expect first.int_at("jobs.size") == 2 and first.text_at("jobs.0.name") == "a"
    second = admin.get("/jobs?limit=2&cursor={first.text_at("next")}")
    expect second.text_at("jobs.0.name") == "c" and second.json_at("next") == "null"
  })
}

test "a job shows the run that started last, as the history does" with scenarios {
  with_job("@hourly", (admin, db1) => {
    _ = admin.put("/jobs/backup2", job_json("@hourly"))
    expect admin.get("/jobs/backup").json_at("last_run") == "null"
    for start in ["03-01T08:00:00", "03-01T09:00:00", "03-01T08:30:00"] { _ = send_log(db1, start) }

    last = admin.get(run_path("03-01T09:00:00")).body
    expect admin.get("/jobs/backup").json_at("last_run") == last
    expect admin.put("/jobs/backup", job_json("@daily")).json_at("last_run") == last
    all = admin.get("/jobs")
    expect all.json_at("jobs.0.last_run") == last and all.json_at("jobs.1.last_run") == "null"
  })
}

test "a job has an hour's grace and isn't paused, unless it says otherwise" with scenarios {
  with_server(() => {
    form = `{"machine":"db1","cron":"@hourly","keep":{"days":2,"weeks":2,"months":2}}`
    job = log_in("admin").put("/jobs/backup", form)
    expect job.int_at("grace_seconds") == 3600 and job.json_at("paused") == "false"
  })
}

test "a grace period, a count and a name are accepted up to their limits" with scenarios {
  with_server(() => {
    admin = log_in("admin")
    for (seconds, status) in [(60, 201), (2_678_400, 200), (2_678_401, 400)] {
      expect admin.put("/jobs/backup", job_json("@hourly", grace: 1s * seconds)).status() == status
    }

    // A Policy can't hold a count that's over the limit, so this form is written out.
    for (days, status) in [(10_000, 200), (10_001, 400)] {
      keep = json.object().put("days", days).put("weeks", 2).put("months", 2)
      form = json.object().put("machine", "db1").put("cron", "@hourly").object("keep", keep)
      expect admin.put("/jobs/backup", form.finish()).status() == status
    }

    for (name, status) in [("a".repeat(253), 201), ("a".repeat(254), 404), (".a", 404)] {
      expect admin.put("/jobs/{name}", job_json("@hourly")).status() == status
    }
  })
}
