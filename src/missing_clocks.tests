// Which slots are missing after the server's clock has been wrong.
import server/scenarios { TestClient }
import ./scenes { job_json, missing_at, send_log, skip_to, times_in, with_job }

// Both lists have just these slots, and the job is overdue if there are any.
fn expect_missed(person: TestClient, slots: [Text]) {
  expect missing_at(person) == slots and missing_at(person, "/missing") == slots
  expect person.get("/jobs/backup").json_at("overdue") == "{not slots.is_empty()}"
}

fn jump_ahead_and_back() {
  skip_to("03-01T15:30:00")
  skip_to("03-01T09:30:00")
}

test "a job that's defined again after the clock was set back has its slots checked"
    with scenarios {
  with_job("@daily", (admin, _) => {
    skip_to("03-02T09:00:00")
    skip_to("03-01T09:30:00")
    _ = admin.put("/jobs/backup", job_json("@hourly"))
    skip_to("03-01T10:30:00")
    expect missing_at(admin, "/missing").has("03-01T10:00")
  })
}

test "a slot that hasn't come isn't missing, though the clock was once past it" with scenarios {
  with_job("@daily", (admin, db1) => {
    skip_to("03-20T09:00:00")
    skip_to("03-02T00:00:00")
    _ = send_log(db1, "03-02T00:00:01")
    expect missing_at(admin, "/missing").is_empty()
    expect admin.get("/jobs/backup").json_at("overdue") == "false"
  })
}

test "a slot waits for its grace period, though the clock was once past that" with scenarios {
  with_job("@hourly", (admin, db1) => {
    jump_ahead_and_back()
    skip_to("03-01T10:01:00")
    expect_missed(admin, [])
    skip_to("03-01T10:11:00")
    expect_missed(admin, ["03-01T10:00"])
    _ = send_log(db1, "03-01T10:00:02")
    expect_missed(admin, [])
  })
}

test "a paused job misses nothing, though the clock was once ahead" with scenarios {
  with_job("@hourly", (admin, _) => {
    jump_ahead_and_back()
    _ = admin.put("/jobs/backup", job_json("@hourly", paused: true))
    for time in ["03-01T12:30:00", "03-01T16:30:00"] {
      skip_to(time)
      expect_missed(admin, [])
    }
  })
}

test "a changed job misses only its new slots, though the clock was once ahead" with scenarios {
  with_job("@hourly", (admin, _) => {
    jump_ahead_and_back()
    _ = admin.put("/jobs/backup", job_json("15 11 * * *"))
    skip_to("03-01T12:30:00")
    expect_missed(admin, ["03-01T11:15"])
  })
}

test "missed slots are listed again once a clock that was set back is corrected" with scenarios {
  with_job("@hourly", (admin, _) => {
    skip_to("03-01T11:30:00")
    skip_to("03-01T09:30:00")
    expect_missed(admin, [])
    skip_to("03-01T11:35:00")
    expect_missed(admin, ["03-01T11:00", "03-01T10:00"])
    _ = admin.put("/jobs/backup", job_json("@hourly", grace: 3h))
    expect_missed(admin, ["03-01T11:00", "03-01T10:00"])
  })
}

test "a grace period that's changed after the clock was ahead applies to the slots it passed"
    with scenarios {
  with_job("@hourly", (admin, _) => {
    jump_ahead_and_back()
    _ = admin.put("/jobs/backup", job_json("@hourly", grace: 2m))
    skip_to("03-01T10:03:00")
    expect_missed(admin, ["03-01T10:00"])
    _ = admin.put("/jobs/backup", job_json("@hourly", grace: 3h))
    skip_to("03-01T13:59:00")
    expect_missed(admin, ["03-01T10:00"])
    skip_to("03-01T14:00:00")
    expect_missed(admin, ["03-01T11:00", "03-01T10:00"])
  })
}

test "what a longer grace period left listed comes back after the clock is set back and corrected"
    with scenarios {
  with_job("@hourly", (admin, _) => {
    skip_to("03-01T11:30:00")
    _ = admin.put("/jobs/backup", job_json("@hourly", grace: 3h))
    skip_to("03-01T10:30:00")
    expect_missed(admin, [])
    skip_to("03-01T11:35:00")
    expect_missed(admin, ["03-01T11:00", "03-01T10:00"])
  })
}

test "a page is filled from past the slots that aren't owed" with scenarios {
  with_job("@hourly", (admin, _) => {
    jump_ahead_and_back()
    skip_to("03-01T11:30:00")
    _ = admin.put("/jobs/backup", job_json("@hourly", paused: true))
    skip_to("03-01T16:30:00")
    path = "{each("", "/jobs/backup")}/missing?limit=1"
    first = admin.get(path)
    expect times_in(first, "missing", "slot") == ["03-01T11:00"]
    second = admin.get("{path}&cursor={first.text_at("next")}")
    expect times_in(second, "missing", "slot") == ["03-01T10:00"]
    expect second.json_at("next") == "null"
  })
}
