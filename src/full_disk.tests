// What the service says while it can't record what has happened.
import server/scenarios {
  Reply, TestClient, anonymous, becomes_true, checkpoint, kill, main_host, move_clock,
  program_is_running, set_disk_fault, wait,
}
import ./scenes {
  alerts_since, downloaded, fill_disk, incidents_at, job_json, log_in, log_path, make_room,
  missing_at, send_log, skip_to, times_in, with_alerts, with_job,
}

fn health() -> Int { anonymous().get("/healthz").status() }

fn says_behind(reply: Reply) -> Bool {
  reply.status() == 503 and reply.text_at("error") == "behind" and reply.contains("disk")
}

test "on a full disk, missed slots make the service unhealthy until it has caught up"
    with scenarios {
  with_alerts((admin, db1) => {
    (older, newer) = ("03-01T07:00:00", "03-01T08:00:00")
    for start in [older, newer] { expect send_log(db1, start, start).status() == 201 }
    since = checkpoint()
    fill_disk()
    skip_to("03-01T10:00:00")
    expect send_log(db1, "03-01T10:00:00").status() == 507

    skip_to("03-01T14:35:00")
    expect health() == 503
    expect says_behind(admin.get("/missing")) and says_behind(admin.get("/jobs/backup"))
    expect admin.get("/jobs/backup/logs").int_at("runs.size") == 2
    expect downloaded(admin, older) == older and downloaded(admin, newer) == newer
    expect admin.delete(log_path(older)).status() == 204

    wait(each(0m, 20m))  // By then, its tries are as far apart as they get.
    make_room()
    expect becomes_true(2m, () => health() == 200 and not alerts_since(since).is_empty())
    expect missing_at(admin, "/missing")
      == ["03-01T14:00", "03-01T13:00", "03-01T12:00", "03-01T11:00", "03-01T10:00"]
    expect incidents_at(admin) == ["missed 10:00:00 null open"]
    expect alerts_since(since) == ["backup opened"]
  })
}

test "on a full disk, a job that's behind can't be saved, but pruning and logging in still work"
    with scenarios {
  with_job("@hourly", (admin, db1) => {
    for start in ["03-01T07:00:00", "03-01T08:00:00"] {
      expect send_log(db1, start).status() == 201
    }

    fill_disk()
    skip_to("03-01T14:35:00")
    expect says_behind(admin.put("/jobs/backup", job_json("@hourly")))

    skip_to("03-02T00:01:00")
    expect health() == 503
    expect downloaded(log_in("admin"), "03-01T07:00:00") == "410 pruned"

    make_room()
    wait(2m)
    expect health() == 200 and missing_at(admin).size == 14
    expect incidents_at(admin) == ["missed 10:00:00 null open"]
  })
}

test "a longer grace period doesn't hide a miss that couldn't be recorded" with scenarios {
  with_job("@hourly", (admin, _) => {
    fill_disk()
    skip_to("03-01T10:10:00")
    expect admin.put("/jobs/backup", job_json("@hourly", grace: 3h)).status() == 200
    make_room()
    wait(2m)
    expect missing_at(admin, "/missing") == ["03-01T10:00"]
    expect incidents_at(admin) == ["missed 10:00:00 null open"]
  })
}

test "a full disk refuses nothing until there's a miss, and then not another job's own routes"
    with scenarios {
  with_job("@hourly", (admin, db1) => {
    _ = admin.put("/jobs/audit", job_json("@daily"))
    skip_to("03-01T10:00:00")
    expect send_log(db1, "03-01T10:00:00").status() == 201
    fill_disk()
    skip_to("03-01T11:09:00")
    expect health() == 200 and reports.all(path => admin.get(path).status() == 200)

    skip_to("03-01T11:11:55")
    expect health() == 503 and reports.all(path => says_behind(admin.get(path)))
    expect says_behind(admin.put("/jobs/backup", job_json("@hourly")))
    expect admin.get("/jobs/audit{each("", "/missing", "/incidents")}").status() == 200
    expect admin.get("/jobs/other").status() == 404
  })
}

test "the service is behind while it can't record that the clock was set back" with scenarios {
  with_job("@hourly", (admin, db1) => {
    skip_to("03-01T15:30:00")
    expect send_log(db1, "03-01T15:30:00").status() == 201
    set_disk_fault(:full)
    skip_to("03-01T09:30:00")
    skip_to("03-01T10:12:00")
    expect health() == 503 and reports.all(path => says_behind(admin.get(path)))
    set_disk_fault(:ok)
    expect becomes_true(2m, () => health() == 200)
  })
}

test "with room, a jump of the clock only delays a reply" with scenarios {
  with_job("@hourly", (admin, _) => {
    move_clock(90m)
    expect missing_at(admin, "/missing") == ["03-01T10:00"]
    move_clock(-1h)
    expect admin.get("/jobs/backup").json_at("overdue") == "false"
  })
}

// Once the store has let go of its reserve, and something else has taken that too, it may refuse to
// open. This expects that it has, and starts it again with room.
fn start_after_refusal(since: scenarios.Checkpoint) {
  expect since.exit_codes() == [1] and since.was_logged("the disk has no room")
  make_room()
  scenarios.start([])
}

test "a start that's refused for want of room says so, and loses nothing" with scenarios {
  with_job("@hourly", (admin, db1) => {
    skip_to("03-01T20:30:00")
    expect send_log(db1, "03-01T20:30:00").status() == 201
    skip_to("03-01T09:30:00")
    for time in ["03-01T10:12:00", "03-01T11:12:00"] {
      fill_disk()
      skip_to(time)
    }

    kill()
    since = checkpoint()
    scenarios.start([])
    start_after_refusal(since)
    expect incidents_at(admin) == ["missed 10:00:00 null open", "missed 10:00:00 null run"]
    expect downloaded(admin, "03-01T20:30:00") == "done"
  })
}

// A disk that's `full` still takes an admin's small changes, and one that's `refusing` takes none.
type Disk = roomy | full | refusing

// Minutes past the hour. At ten past, the usual grace period has only just ended.
type Past = Int where it == 5 or it == 10 or it == 12
type Action = look | upload | restart | usual_grace | long_grace
data Visit { disk: Disk, past: Past, action: Action }

// An hourly job, by the hours of its slots.
data Model { grace: Duration = 10m, missed: Set<Int> = Set(), filled: Set<Int> = Set() }

fn Model.pass(edit self, hour: Int, past: Past) {
  for slot in 10..=hour {
    if 1h * slot + @grace <= 1h * hour + 1m * past and not @filled.has(slot) { @missed.add(slot) }
  }
}

fn Model.is_broken(self) -> Bool { @missed.any(slot => @filled.all(other => other < slot)) }

// Whether a reply shows what has really happened.
fn Model.agrees(self, path: Str, reply: Reply) -> Bool {
  if path.ends_with("/missing") {
    slots = @missed.keys().sorted().reversed().map(slot => "03-01T{slot}:00")
    return times_in(reply, "missing", "slot") == slots
  }

  if path.contains("/incidents") { return reply.int_at("incidents.size") == Int(@is_broken()) }
  job = if path == "/jobs" { "jobs.0." } else { "" }
  reply.json_at("{job}overdue") == "{@is_broken()}"
    and (reply.json_at("{job}incident") != "null") == @is_broken()
}

const reports: List<Text> = [
  "/missing", "/jobs/backup/missing", "/incidents?open=true", "/jobs/backup/incidents?open=true",
  "/jobs", "/jobs/backup",
]

fn Model.check(self, person: TestClient, disk: Disk) {
  is_healthy = health() == 200
  expect is_healthy or (disk is not :roomy and not @missed.is_empty())
  for path in reports {
    reply = person.get(path)
    expect if is_healthy { @agrees(path, reply) } else { says_behind(reply) }
  }

  expect person.get("/jobs/backup/logs").status() == 200
}

test "whenever the disk is full, what's shown is right or says that it's behind" (
  was_clock_ahead: Bool,
  visits: [Visit; 4],
) with scenarios {
  set_time_limit(120s)
  with_job("@hourly", (admin, db1) => {
    // This leaves the slots recorded already, so that only their incident has to be.
    if was_clock_ahead {
      skip_to("03-01T20:30:00")
      expect send_log(db1, "03-01T20:30:00").status() == 201
      skip_to("03-01T09:30:00")
    }

    var model = Model {}
    for i, visit in visits[..] + [Visit { disk: :roomy, past: 12, action: :look }] {
      hour = 10 + i
      var disk = visit.disk
      if visit.disk is :full { fill_disk() } else { make_room() }
      set_disk_fault(if visit.disk is :refusing { :full } else { :ok }, optional: true)
      if visit.disk is :roomy { wait(2m) }
      skip_to("03-01T{hour}:{visit.past.zero_pad(2)}:00")
      model.pass(hour, visit.past)

      match visit.action {
        :look => {}
        :upload => if send_log(db1, "03-01T{hour}:00:00").status() == 201 {
          model.filled.add(hour)
          _ = model.missed.swap_remove(hour)
        }
        :restart => if visit.disk is not :refusing {
          kill()
          since = checkpoint()
          scenarios.start([])
          if not program_is_running() {
            expect disk is :full and i > 0 and visits[i - 1].disk is not :roomy
            start_after_refusal(since)
            disk = :roomy
          }
        }
        :usual_grace | :long_grace => {
          grace = if visit.action is :long_grace { 190m } else { 10m }
          reply = admin.put("/jobs/backup", job_json("@hourly", grace: grace))
          if reply.status() == 200 {
            // A miss that a shorter grace period makes is only in the reply if it's recorded
            // already.
            earlier = copy model
            model.grace = grace
            model.pass(hour, visit.past)
            shown = if was_clock_ahead { model } else { earlier }
            expect visit.past == 10 or shown.agrees("/jobs/backup", reply)
          } else {
            expect visit.disk is not :roomy and (reply.status() == 507 or says_behind(reply))
          }
        }
      }

      wait(2s)
      if visit.past != 10 { model.check(admin, disk) }
    }
  })
}
