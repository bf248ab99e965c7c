import server/scenarios
import ./scenes { incidents_at, job_json, send_exit, send_log, skip_to, with_job }

test "both lists have the latest incident first, or just the open ones" with scenarios {
  with_job("@hourly", (admin, db1) => {
    path = "{each("", "/jobs/backup")}/incidents"
    expect admin.get(path).body == `{"incidents":[],"next":null}`
    skip_to("03-01T10:00:02")
    _ = send_exit(db1, "03-01T10:00:02", 3)
    skip_to("03-01T12:00:02")
    _ = send_log(db1, "03-01T12:00:02")
    expect incidents_at(admin, "{path}?open=true").is_empty()
    skip_to("03-01T13:00:02")
    _ = send_exit(db1, "03-01T13:00:02", 1)

    both: List<Text> = ["failed 13:00:02 1 open", "failed 10:00:02 3 run"]
    expect incidents_at(admin, path) == both and incidents_at(admin, "{path}?open=false") == both
    expect incidents_at(admin, "{path}?open=true") == both[..1]
    listed = admin.get(path)
    expect listed.json_at("incidents.0") == admin.get("/jobs/backup").json_at("incident")
    expect listed.text_at("incidents.1.closed_at").starts_with("2027-03-01T12:00:0")

    next = admin.get("{path}?limit=1").text_at("next")
    expect incidents_at(admin, "{path}?cursor={next}") == both[1..]
    expect admin.get("{path}?open=maybe").status() == 400
  })
}

test "every job's incidents are listed together, in the order that they opened" with scenarios {
  with_job("@hourly", (admin, db1) => {
    for (name, cron) in [("a", "30 9 * * *"), ("backup2", "45 9 * * *")] {
      _ = admin.put("/jobs/{name}", job_json(cron))
    }

    for time in ["03-01T09:41:00", "03-01T09:56:00"] { skip_to(time) }
    _ = admin.put("/jobs/backup2", job_json("@daily", paused: true))
    _ = send_exit(db1, "03-01T08:00:00", 2)
    expect incidents_at(admin)
      == ["failed 08:00:00 2 open", "missed 09:45:00 null pause", "missed 09:30:00 null open"]

    next = admin.get("/incidents?open=true&limit=1").text_at("next")
    expect incidents_at(admin, "/incidents?open=true&cursor={next}")
      == ["missed 09:30:00 null open"]
    query = each("", "?open=true")
    expect incidents_at(admin, "/jobs/backup/incidents{query}") == ["failed 08:00:00 2 open"]
    expect admin.get("/jobs/other/incidents{query}").status() == 404
  })
}
