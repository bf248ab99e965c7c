// Data from before incidents.
import server/rules
import server/saved_state
import server/saved_state_disk
import server/scenarios { TestClient, checkpoint, kill, start, wait }
import ./job { Definition, Job }
import ./main
import ./missing
import ./samples { at }
import ./scenes {
  add_key, admin_settings, alert_setting, incidents_at, job_json, log_in, open_incident, skip_to,
  with_key,
}
import ./state { database }

// With OLDER set, this first leaves the data as an older release would have.
fn main_on_older_data() -> u8 {
  if Env.get("OLDER") == "yes" {
    make_older() catch e { panic("{e}") }
  }

  main.main()
}

// The jobs were paused, so that they have no incidents. This has them run hourly since 09:00, and
// only leaves "paused" paused, from now on.
fn make_older() {
  with saved_state.Store = saved_state_disk.open(database) {
    if not database.state().job("failed").definition.is_paused { return }  // It's been done.
    database.change(rules.no_caller(), (state, tx) => {
      for name in state.jobs.all().keys() {
        definition = Definition { ..state.job(name).definition, is_paused: false }
        var job = Job(definition, at("2027-03-01T09:00:01Z"))
        if name == "paused" {
          job.redefine(Definition { ..definition, is_paused: true }, tx.now)
        }

        state.jobs.put(name, job)
        missing.check_slots(edit state, edit tx, name)
        state.watches.remove(name)
      }
    })
  }
}

// It's 11:30, and every job has missed 10:00 and 11:00. The server isn't running.
fn with_older_data(scene: fn(TestClient)) {
  scenarios.run(main_on_older_data, settings: admin_settings(), () => {
    admin = log_in("admin")
    db1 = with_key("db1", add_key(admin, "db1"))
    for name in ["failed", "missed", "paused", "recovered"] {
      _ = admin.put("/jobs/{name}", job_json("@hourly", paused: true))
    }

    skip_to("03-01T11:30:00")
    for (name, code) in [("failed", 2), ("recovered", 0)] {
      path = "/jobs/{name}/runs/2027-03-01T11:20:00Z?exit_code={code}"
      expect db1.call_with_bytes("PUT", path, "log").status() == 201
    }

    kill()
    scene(admin)
  })
}

test "the first start opens an incident for each unpaused job's latest outcome, if it's a failure"
    with scenarios {
  with_older_data(admin => {
    start(["OLDER=yes"])
    expect admin.get("/missing").int_at("missing.size") == 8
    expect open_incident(admin, "failed") == "failed 11:20:00 2"
    expect open_incident(admin, "missed") == "missed 11:00:00 null"
    expect incidents_at(admin).size == 2

    incidents = admin.get("/incidents").body
    start(["OLDER=no"])
    wait(5s)
    expect admin.get("/incidents").body == incidents
    skip_to("03-01T12:10:00")
    expect open_incident(admin, "recovered") == "missed 12:00:00 null"
  })
}

test "each of those incidents makes one alert, even if the first start crashes" with scenarios {
  set_time_limit(120s)
  with_older_data(admin => {
    since = checkpoint()
    simulate(only: [:crash, :power_loss, :torn_power_loss], () => {
      start(["OLDER=yes", alert_setting()])
    })

    wait(5s)
    start([])
    wait(5s)
    expect incidents_at(admin) == ["missed 11:00:00 null open", "failed 11:20:00 2 open"]
    bodies = Set.of(since.outgoing_calls("POST").map(call => copy call.body))
    expect bodies.size == 2 and bodies.all(body => body.contains(`"event":"opened"`))
  })
}
