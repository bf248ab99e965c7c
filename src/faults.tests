// What survives a crash, a power failure or a failing disk.
//
// One simulation only gets so many steps, which don't reach all of a scene's faults. So each scene
// is played by several tests, whose kinds of fault add up to all that there are. Another has them
// all at once, so that a crash comes together with a full disk. The simulator doesn't pair a crash
// with other disk errors, so a last one tries the crashes while the disk's syncs are failing.
import sim { FaultKind }
import tasks
import server/scenarios {
  becomes_true, checkpoint, DiskFault, count_files_containing, power_loss, set_disk_fault, wait,
}
import ./scenes {
  alerts_since, downloaded, incidents_at, kept_logs, log_path, missing_at, run_path, send_exit,
  send_log, skip_to, with_alerts, with_job,
}

const crashes: List<FaultKind> = [:crash, :power_loss, :torn_power_loss]
const full_disk: List<FaultKind> = [:disk_full]
const two_starts: List<Text> = ["03-01T10:00:00", "03-01T11:00:00"]

fn with_disk<T: Owned>(disk: DiskFault, work: fn() -> T) -> T {
  if disk is :ok { return work() }
  set_disk_fault(disk, optional: true)  // A crash may come before the fault does.
  result = work()
  set_disk_fault(:ok)
  result
}

// An accepted log is kept, and a retry doesn't save it twice.
fn upload(
  starts: [Text],
  only: [FaultKind] = FaultKind.all,
  except: [FaultKind] = [],
  disk: DiskFault = :ok,
) {
  with_job("@hourly", (admin, db1) => {
    skip_to(starts[starts.size - 1])
    replies = simulate(
      only,
      except,
      () => with_disk(disk, () => tasks.map(starts, start => send_log(db1, start, start))),
    )

    for i, start in starts {
      retry = send_log(db1, start, start)
      if replies[i].end is :status(201) { expect retry.status() == 200 }
    }

    power_loss()  // A sync that failed mustn't have left anything that only seems saved.
    scenarios.start([])
    for start in starts { expect admin.get("{run_path(start)}/log").body == start }
    expect admin.get("/jobs/backup/runs").int_at("runs.size") == starts.size
    expect admin.get("/missing").int_at("missing.size") == 0
  })
}

test "an upload outlasts crashes mixed with other faults" with scenarios {
  upload(two_starts[..1], except: full_disk)
}

test "two uploads outlast crashes mixed with other faults" with scenarios { upload(two_starts) }
test "two uploads outlast crashes" with scenarios { upload(two_starts, only: crashes) }
test "two uploads outlast a full disk" with scenarios { upload(two_starts, only: full_disk) }

test "two uploads outlast every other fault" with scenarios {
  upload(two_starts, except: crashes + full_disk)
}

test "two uploads outlast crashes on a failing disk" with scenarios {
  // The first ten syncs are for the logs' files, and the next for the store's journal.
  upload(two_starts, only: crashes, disk: :error_after(each(4, 10, 12)))
}

// The right logs are kept, the other's file is freed, and the right slot is missing.
fn pass_midnight(
  only: [FaultKind] = FaultKind.all,
  except: [FaultKind] = [],
  disk: DiskFault = :ok,
) {
  with_job("50 22,23 * * *", (admin, db1) => {
    skip_to("03-01T23:59:50")
    for start in ["02-28T08:00:00", "03-01T08:00:00", "03-01T22:50:00"] {
      _ = send_log(db1, start, "log of {start}")
    }

    // The 23:50 slot's grace period ends at midnight too.
    simulate(only, except, () => with_disk(disk, () => wait(8s)))

    expect becomes_true(2m, () => {
      kept_logs(admin) == ["03-01T22:50", "02-28T08:00"]
        and missing_at(admin, "/missing") == ["03-01T23:50"]
    })

    expect admin.get("{run_path("03-01T22:50:00")}/log").body == "log of 03-01T22:50:00"
    expect becomes_true(2m, () => count_files_containing("log of") == 2)
  })
}

test "midnight's work outlasts crashes mixed with other faults" with scenarios { pass_midnight() }
test "midnight's work outlasts crashes" with scenarios { pass_midnight(only: crashes) }
test "midnight's work outlasts a full disk" with scenarios { pass_midnight(only: full_disk) }

test "midnight's work outlasts disk errors" with scenarios {
  pass_midnight(only: [:error], except: full_disk)
}

// A full disk is one kind of `:error`.
test "midnight's work outlasts every other fault" with scenarios {
  pass_midnight(except: crashes + [:error])
}

test "midnight's work outlasts crashes on a failing disk" with scenarios {
  pass_midnight(only: crashes, disk: :error_after(each(0, 1)))
}

// A deletion that was answered is final, any other is all or nothing, and no file is left.
fn delete_log(only: [FaultKind] = FaultKind.all, except: [FaultKind] = [], disk: DiskFault = :ok) {
  with_job("@yearly", (admin, db1) => {
    (older, newer) = ("03-01T07:00:00", "03-01T08:00:00")
    for (start, log) in [(older, "hunter2"), (newer, "newer")] { _ = send_log(db1, start, log) }
    reply = simulate(only, except, () => with_disk(disk, () => {
      first = admin.delete(log_path(older))
      wait(2s)  // The file is being freed.
      if first.end is :status(204) { first } else { admin.delete(log_path(older)) }
    }))

    power_loss()
    scenarios.start([])
    if reply.end is not :status(204) and downloaded(admin, older) == "hunter2" {
      expect admin.delete(log_path(older)).status() == 204
    }

    expect downloaded(admin, older) == "410 deleted" and downloaded(admin, newer) == "newer"
    expect becomes_true(3m, () => count_files_containing("hunter2") == 0)
  })
}

test "a deletion outlasts crashes mixed with other faults" with scenarios { delete_log() }
test "a deletion outlasts crashes" with scenarios { delete_log(only: crashes) }
test "a deletion outlasts a full disk" with scenarios { delete_log(only: full_disk) }

test "a deletion outlasts every other fault" with scenarios {
  delete_log(except: crashes + full_disk)
}

test "a deletion outlasts crashes on a failing disk" with scenarios {
  delete_log(only: crashes, disk: :error_after(each(0, 1)))
}

// An upload is on the disk before it's known to be a repeat.
test "a crash while a deleted log is uploaded again leaves no copy of it" with scenarios {
  with_job("@yearly", (admin, db1) => {
    (older, newer) = ("03-01T07:00:00", "03-01T08:00:00")
    for (start, log) in [(older, "hunter2"), (newer, "newer")] { _ = send_log(db1, start, log) }
    expect admin.delete(log_path(older)).status() == 204
    _ = simulate(only: crashes, () => send_log(db1, older, "hunter2"))
    expect downloaded(admin, older) == "410 deleted"
    expect becomes_true(3m, () => count_files_containing("hunter2") == 0)
  })
}

// A missed slot opens one incident and a run closes it, and their two alerts are sent in order.
fn break_and_recover(only: [FaultKind] = FaultKind.all, except: [FaultKind] = []) {
  with_alerts((admin, db1) => {
    skip_to("03-01T10:09:54")
    since = checkpoint()
    simulate(only, except, () => {
      wait(3s)
      missing = admin.get("/missing")
      if missing.end is :status(200) and missing.contains("backup") {
        _ = send_exit(db1, "03-01T10:10:00", 0)
        wait(1s)
      }
    })

    expect becomes_true(2m, () => incidents_at(admin).size == 1)
    _ = send_exit(db1, "03-01T10:10:00", 0)
    expect becomes_true(10m, () => alerts_since(since).size == 2)

    power_loss()
    scenarios.start([])
    wait(3s)
    expect incidents_at(admin) == ["missed 10:00:00 null run"]
    expect alerts_since(since) == ["backup opened", "backup closed"]
  })
}

test "alerts outlast crashes mixed with other faults" with scenarios { break_and_recover() }
test "alerts outlast crashes" with scenarios { break_and_recover(only: crashes) }
test "alerts outlast a full disk" with scenarios { break_and_recover(only: full_disk) }

test "alerts outlast every other fault" with scenarios {
  break_and_recover(except: crashes + full_disk)
}
