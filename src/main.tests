// Tests of the whole server: who may call each route, and what generated requests can break.
import server/access_test { Customer }
import server/request_search
import server/scenarios { anonymous }
import server/two_worlds
import ./scenes {
  add_key, add_person, job_json, log_in, log_path, run_path, send_log, with_job, with_key,
  with_server,
}

// The team shares everything, so a "customer" here is one person with a job and its machine.
fn set_up(name: Str, lists_machine: Bool) -> Customer {
  admin = log_in("admin")
  _ = add_person(admin, name)
  spare_id = add_person(admin, "spare-{name}").text_at("id")
  former_id = add_person(admin, "former-{name}").text_at("id")
  former = log_in("former-{name}")
  _ = admin.delete("/people/{former_id}")
  person = log_in(name)
  _ = person.put("/jobs/{name}", job_json("* * * * *", name))

  key = add_key(admin, name)
  machine = with_key("{name}'s machine", key)
  run = "/jobs/{name}/runs/2027-03-01T09:00:00Z"
  _ = machine.call_with_bytes("PUT", "{run}?exit_code=1", "{name}'s log")

  // An admin can delete this one, since it isn't the newest.
  _ = machine.call_with_bytes("PUT", "/jobs/{name}/runs/2027-03-01T08:00:00Z", "{name}'s old log")
  for path in [
    run,
    "{run}/log",
    "/jobs/{name}/logs",
    "/jobs/{name}/missing",
    "/jobs/{name}/incidents",
  ] {
    _ = person.get(path)
  }

  Customer {
    people: if lists_machine { [person, machine] } else { [person] },
    staff: [admin],
    staff_only: ["/people/*", "/machines/*", "DELETE /jobs/:name/runs/:started_at/log"],
    refused: [(former, "/* except /login /healthz")],
    leavers: [(log_in("spare-{name}"), admin.new_request("DELETE", "/people/{spare_id}", ""))],
  }
}

// access_test takes a caller who can read nothing for a guest, so the next test has the machine.
test "each route is only for those who may use it" with scenarios {
  set_time_limit(5m)
  access_test.run(with_server, name => set_up(name, lists_machine: false), [
    :shared("/jobs/*"),
    :shared("/missing"),
    :shared("/incidents"),
  ])
}

test "a machine or a stranger can read nothing" with scenarios {
  with_job("@hourly", (admin, db1) => {
    _ = send_log(db1, "03-01T09:00:00")
    run = run_path("03-01T09:00:00")
    for path in [
      "/jobs",
      "/jobs/backup",
      "/jobs/backup/runs",
      "/jobs/backup/logs",
      "/jobs/backup/missing",
      "/missing",
      "/jobs/backup/incidents",
      "/incidents",
      "/people",
      "/machines/db1/keys",
      run,
      "{run}/log",
    ] {
      expect admin.get(path).status() == 200
      expect db1.get(path).status() == 401 and anonymous().get(path).status() == 401
    }
  })
}

test "another machine or a stranger can't tell that a job or its run exists" with scenarios {
  two_worlds.run(with_server, worlds => {
    admin = log_in("admin")
    (db1, db2) = (with_key("db1", add_key(admin, "db1")), with_key("db2", add_key(admin, "db2")))
    _ = worlds.secretly(owner: admin, outsiders: [db2, anonymous()], () => {
      _ = admin.put("/jobs/backup", job_json("@hourly"))
      send_log(db1, "03-01T09:00:00")
    })

    // For the job's own machine, these would be a repeat, a conflict, a new run and a bad start.
    _ = send_log(db2, "03-01T09:00:00")
    for start in ["03-01T09:00:00", "03-01T08:00:00", "03-02T09:00:00"] {
      _ = send_log(db2, start, "other")
    }

    for outsider in [db2, anonymous()] { _ = outsider.delete(log_path("03-01T09:00:00")) }
  })
}

// This fails if a request breaks a rule in state.stet, causes a panic or gets a 500.
test "no sequence of requests breaks a rule" (seed: request_search.Seed) with scenarios {
  set_time_limit(5m)
  request_search.run(with_server, seed, name => set_up(name, lists_machine: true))
}
