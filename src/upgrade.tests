// Data from before jobs remembered when their grace periods were made longer.
import server/rules
import server/saved_state
import server/saved_state_disk
import server/scenarios { TestClient, kill, start }
import ./job { Job }
import ./main
import ./samples { at }
import ./scenes { admin_settings, job_json, log_in, missing_at, skip_to }
import ./state { database }

// With OLDER set, this first leaves the data as an older release would have.
fn main_on_older_data() -> u8 {
  if Env.get("OLDER") == "yes" {
    forget_extensions() catch e { panic("{e}") }
  }

  main.main()
}

fn forget_extensions() {
  with saved_state.Store = saved_state_disk.open(database) {
    database.change(rules.no_caller(), (state, _) => {
      job = state.job("backup")
      var older = Job(job.definition, at("2027-03-01T09:00:01Z"))
      while older.checked_through < job.checked_through {
        _ = older.take_slot_to_check(job.checked_through + job.grace())
      }

      state.jobs.put("backup", older)
      state.has_extensions = false
    })
  }
}

fn with_hourly_job(scene: fn(TestClient)) {
  scenarios.run(main_on_older_data, settings: admin_settings(), () => {
    admin = log_in("admin")
    _ = admin.put("/jobs/backup", job_json("@hourly"))
    scene(admin)
  })
}

fn restart(is_older: Bool) {
  kill()
  start([if is_older { "OLDER=yes" } else { "OLDER=no" }])
}

test "an upgrade keeps the slots that a longer grace period had left listed" with scenarios {
  with_hourly_job(admin => {
    skip_to("03-01T11:30:00")
    _ = admin.put("/jobs/backup", job_json("@hourly", grace: 3h))
    restart(is_older: true)
    skip_to("03-01T12:30:00")
    expect missing_at(admin, "/missing") == ["03-01T11:00", "03-01T10:00"]
  })
}

test "neither an upgrade nor a later restart keeps the false alarms of a clock that was ahead"
    with scenarios {
  with_hourly_job(admin => {
    skip_to("03-01T11:30:00")
    skip_to("03-01T10:01:00")
    restart(is_older: true)
    expect missing_at(admin, "/missing").is_empty()
    skip_to("03-01T11:01:00")
    restart(is_older: false)
    expect missing_at(admin, "/missing") == ["03-01T10:00"]
  })
}
