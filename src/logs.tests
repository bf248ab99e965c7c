import gzip
import server/scenarios { anonymous }
import ./scenes { log_path, run_path, send_log, with_job }

test "a log is downloaded byte for byte, as a file" with scenarios {
  with_job("@hourly", (admin, db1) => {
    log: List<u8> = each([], [0, 255, '\n'], copy "<script>".bytes)
    _ = db1.call_with_bytes("PUT", run_path("03-01T09:00:00"), log)
    reply = admin.with_header("accept-encoding", "gzip").get(log_path("03-01T09:00:00"))
    expect reply.status() == 200 and reply.bytes() == log
    expect reply.header("content-type") == media_type
    expect reply.header("content-disposition").contains("backup-20270301T090000Z.log")
  })
}

test "a large log arrives whole whatever the client accepts, and isn't cached" with scenarios {
  with_job("@hourly", (admin, db1) => {
    log = "copied one more table\n".repeat(10_000)
    _ = send_log(db1, "03-01T09:00:00", log)
    for accepted in ["br, gzip", "identity", "gzip;q=0"] {
      reply = admin.with_header("accept-encoding", accepted).get(log_path("03-01T09:00:00"))
      expect reply.body == log and reply.header("cache-control").contains("no-store")
    }
  })
}

test "a long list of logs is compressed for a client that accepts gzip" with scenarios {
  with_job("@hourly", (admin, db1) => {
    for second in 0..10 { _ = send_log(db1, "03-01T09:00:0{second}") }
    plain = admin.get("/jobs/backup/logs")
    packed = admin.with_header("accept-encoding", "gzip").get("/jobs/backup/logs")
    expect packed.header("content-encoding") == "gzip"
    expect gzip.decompress(packed.bytes(), plain.body.size) == plain.bytes()
  })
}

test "runs that start a microsecond apart each keep their own log" with scenarios {
  with_job("@hourly", (admin, db1) => {
    starts = ["03-01T09:00:00.000001", "03-01T09:00:00.000002"]
    for start in starts { expect send_log(db1, start, start).status() == 201 }
    listed = admin.get("/jobs/backup/logs")
    expect listed.int_at("runs.size") == 2
    expect admin.get("/jobs/backup/runs/{listed.text_at("runs.0.started_at")}/log").body
      == starts[1]
  })
}

test "only people can download a log" with scenarios {
  with_job("@hourly", (admin, db1) => {
    _ = send_log(db1, "03-01T09:00:00")
    expect anonymous().get(log_path("03-01T09:00:00")).status() == 401
    expect db1.get(log_path("03-01T09:00:00")).status() == 401
    expect admin.get(log_path("03-01T09:00:01")).status() == 404
  })
}
