// What the service says while it can't record what has happened.
import server/scenarios { Reply, anonymous, becomes_true, checkpoint, main_host, wait }
import ./scenes {
  alerts_since, downloaded, incidents_at, log_path, send_log, skip_to, times_in, with_alerts,
}

fn fill_disk() {
  main_host().edit_disk(disk => { disk.free_bytes = 0 })
}

fn make_room() {
  main_host().edit_disk(disk => { disk.free_bytes = 1 << 40 })
}

fn health() -> Int { anonymous().get("/healthz").status() }

fn says_behind(reply: Reply) -> Bool {
  reply.status() == 503 and reply.text_at("error") == "behind" and reply.contains("disk")
}

test "on a full disk, missed slots make the service unhealthy until it has caught up"
    with scenarios {
  with_alerts((admin, db1) => {
    (older, newer) = ("03-01T07:00:00", "03-01T08:00:00")
    for start in [older, newer] { expect send_log(db1, start, start).status() == 201 }
    since = checkpoint()
    fill_disk()
    skip_to("03-01T10:00:00")
    expect send_log(db1, "03-01T10:00:00").status() == 507

    skip_to("03-01T14:35:00")
    expect health() == 503
    expect says_behind(admin.get("/missing")) and says_behind(admin.get("/jobs/backup"))
    expect admin.get("/jobs/backup/logs").int_at("runs.size") == 2
    expect downloaded(admin, older) == older and downloaded(admin, newer) == newer
    expect admin.delete(log_path(older)).status() == 204

    wait(each(0m, 20m))  // By then, its tries are as far apart as they get.
    make_room()
    expect becomes_true(2m, () => health() == 200 and not alerts_since(since).is_empty())
    expect times_in(admin.get("/missing"), "missing", "slot")
      == ["03-01T14:00", "03-01T13:00", "03-01T12:00", "03-01T11:00", "03-01T10:00"]
    expect incidents_at(admin) == ["missed 10:00:00 null open"]
    expect alerts_since(since) == ["backup opened"]
  })
}
