// The first start on data that an older release left.
import server/rules
import server/saved_state
import server/saved_state_disk
import server/scenarios { TestClient, checkpoint, kill, start, wait }
import ./job { Definition, Job }
import ./main
import ./missing
import ./samples { at, definition_of }
import ./scenes {
  add_key, admin_settings, alert_setting, alerts_since, incidents_at, job_json, log_in, missing_at,
  open_incident, skip_to, with_key,
}
import ./state { database }

// Extensions are a job's memory of when its grace period was made longer.
type Data = current | without_extensions | without_incidents | without_either

fn Data.setting(self) -> Text { "TEST_DATA={@name}" }

// This first leaves the data as the release that TEST_DATA names would have.
fn main_on_older_data() -> u8 {
  if Data.from_name(Env.get("TEST_DATA") else "") is some(wanted) {
    make_older(wanted) catch e { panic("{e}") }
  }

  main.main()
}

fn make_older(wanted: Data) {
  with saved_state.Store = saved_state_disk.open(database) {
    match wanted {
      :current => {}
      :without_extensions => forget_extensions()
      :without_incidents => forget_incidents()
      :without_either => {
        forget_incidents()
        allow_three_hours()
        forget_extensions()
      }
    }
  }
}

fn defined_at_nine(definition: Definition) -> Job { Job(definition, at("2027-03-01T09:00:01Z")) }

fn forget_extensions() {
  database.change(rules.no_caller(), (state, _) => {
    job = state.job("backup")
    var older = defined_at_nine(job.definition)
    while older.checked_through < job.checked_through {
      _ = older.take_slot_to_check(job.checked_through + job.grace())
    }

    state.jobs.put("backup", older)
    state.has_extensions = false
  })
}

// The jobs were paused, so that they have no incidents. This has them run hourly since 09:00, and
// only leaves "paused" paused, from now on.
fn forget_incidents() {
  // A start that crashed may have done this already.
  if database.state().jobs.all().values().any(job => not job.definition.is_paused) { return }
  database.change(rules.no_caller(), (state, tx) => {
    for name in state.jobs.all().keys() {
      definition = Definition { ..state.job(name).definition, is_paused: false }
      var job = defined_at_nine(definition)
      if name == "paused" {
        job.redefine(Definition { ..definition, is_paused: true }, tx.now)
      }

      state.jobs.put(name, job)
      missing.check_slots(edit state, edit tx, name)
      state.watches.remove(name)
    }
  })
}

// A route would open an incident as it saved this.
fn allow_three_hours() {
  database.change(rules.no_caller(), (state, tx) => {
    _ = state.jobs.update("backup", job => job.redefine(definition_of("@hourly", 3h), tx.now))
  })
}

fn with_admin(scene: fn(TestClient)) {
  scenarios.run(main_on_older_data, settings: admin_settings(), () => scene(log_in("admin")))
}

fn restart_on(wanted: Data) {
  kill()
  start([wanted.setting()])
}

test "an upgrade keeps the slots that a longer grace period had left listed" with scenarios {
  with_admin(admin => {
    _ = admin.put("/jobs/backup", job_json("@hourly"))
    skip_to("03-01T11:30:00")
    _ = admin.put("/jobs/backup", job_json("@hourly", grace: 3h))
    restart_on(:without_extensions)
    skip_to("03-01T12:30:00")
    expect missing_at(admin, "/missing") == ["03-01T11:00", "03-01T10:00"]
  })
}

test "neither an upgrade nor a later restart keeps the false alarms of a clock that was ahead"
    with scenarios {
  with_admin(admin => {
    _ = admin.put("/jobs/backup", job_json("@hourly"))
    skip_to("03-01T11:30:00")
    skip_to("03-01T10:01:00")
    restart_on(:without_extensions)
    expect missing_at(admin, "/missing").is_empty()
    skip_to("03-01T11:01:00")
    restart_on(:current)
    expect missing_at(admin, "/missing") == ["03-01T10:00"]
  })
}

// It's 11:30, and every job has missed 10:00 and 11:00. The server isn't running.
fn with_four_jobs(scene: fn(TestClient)) {
  with_admin(admin => {
    db1 = with_key("db1", add_key(admin, "db1"))
    for name in ["failed", "missed", "paused", "recovered"] {
      _ = admin.put("/jobs/{name}", job_json("@hourly", paused: true))
    }

    skip_to("03-01T11:30:00")
    for (name, code) in [("failed", 2), ("recovered", 0)] {
      path = "/jobs/{name}/runs/2027-03-01T11:20:00Z?exit_code={code}"
      expect db1.call_with_bytes("PUT", path, "log").status() == 201
    }

    kill()
    scene(admin)
  })
}

test "the first start opens an incident for each unpaused job's latest outcome, if it's a failure"
    with scenarios {
  with_four_jobs(admin => {
    start([Data.without_incidents.setting()])
    expect admin.get("/missing").int_at("missing.size") == 8
    expect open_incident(admin, "failed") == "failed 11:20:00 2"
    expect open_incident(admin, "missed") == "missed 11:00:00 null"
    expect incidents_at(admin).size == 2

    incidents = admin.get("/incidents").body
    start([Data.current.setting()])
    wait(5s)
    expect admin.get("/incidents").body == incidents
    skip_to("03-01T12:10:00")
    expect open_incident(admin, "recovered") == "missed 12:00:00 null"
  })
}

test "each of those incidents makes one alert, even if the first start crashes" with scenarios {
  set_time_limit(120s)
  with_four_jobs(admin => {
    since = checkpoint()
    simulate(only: [:crash, :power_loss, :torn_power_loss], () => {
      start([Data.without_incidents.setting(), alert_setting()])
    })

    wait(5s)
    start([])
    wait(5s)
    expect incidents_at(admin) == ["missed 11:00:00 null open", "failed 11:20:00 2 open"]
    bodies = Set.of(since.outgoing_calls("POST").map(call => copy call.body))
    expect bodies.size == 2 and bodies.all(body => body.contains(`"event":"opened"`))
  })
}

// This fails if the upgrades are made in another order.
test "a slot that a longer grace period had left listed gets its incident and alert"
    with scenarios {
  with_admin(admin => {
    _ = admin.put("/jobs/backup", job_json("@hourly", paused: true))
    skip_to("03-01T11:30:00")
    kill()
    since = checkpoint()
    for found in [Data.without_either, Data.current] {
      start([found.setting(), alert_setting()])
      wait(5s)
      expect admin.get("/jobs/backup").int_at("grace_seconds") == 3 * 3600
      expect missing_at(admin) == ["03-01T11:00", "03-01T10:00"]
      expect incidents_at(admin) == ["missed 11:00:00 null open"]
      expect alerts_since(since) == ["backup opened"] and since.outgoing_calls("POST").size == 1
    }
  })
}
