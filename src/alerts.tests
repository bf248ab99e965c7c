import json
import server/scenarios {
  FakeResponse, PeerRequest, Peers, TestClient, becomes_true, checkpoint, kill, move_clock,
  peer_address, set_peer, start, wait,
}
import ./scenes {
  add_key, incidents_at, job_json, open_incident, send_exit, skip_to, with_alerts, with_key,
}

data Try { at: Moment, body: Text, summary: Text, is_accepted: Bool }

// It gives `refusal` to the alerts that contain `refused`.
shared type Receiver { tries: List<Try> = [], refused: Text? = none, refusal: Int = 500 }

Receiver is Peers {
  fn respond(edit self, request: PeerRequest) -> FakeResponse {
    expect request.route == ["POST", "hooks", "s3cret"]
    expect request.header("content-type") == "application/json"
    summary = "{request.text_at("incident.job")} {request.text_at("event")}"
    is_accepted = not (@refused is some(text) and request.body.contains(text))
    @tries.push(Try { at: request.at, body: request.body, summary, is_accepted })
    if is_accepted { return FakeResponse { status: 202, body: "not JSON" } }
    headers: List<(Text, Text)> = [("retry-after", "7200"), ("location", "/hooks/s3cret")]
    FakeResponse { status: @refusal, headers, body: "Cannot POST /hooks/s3cret" }
  }
}

with Peers = Receiver {}

fn tried() -> List<Text> { Peers.tries.map(it => copy it.summary) }

fn accepted() -> List<Text> {
  Peers.tries.filter(it => it.is_accepted).map(it => copy it.summary)
}

fn field(index: Int, name: Str) -> Text { json.parse(Peers.tries[index].body).at(name).json() }

fn fail_and_recover(machine: TestClient) {
  expect send_exit(machine, "03-01T09:00:00", 3, "private output").status() == 201
  expect send_exit(machine, "03-01T09:01:00", 0, "private output").status() == 201
}

test "there's one alert when a job stops, and one when it recovers" with scenarios {
  with_alerts((admin, db1) => {
    skip_to("03-01T10:11:00")
    opened = admin.get("/incidents").json_at("incidents.0")
    skip_to("03-01T12:11:00")
    expect tried() == ["backup opened"]
    skip_to("03-01T12:30:00")
    _ = send_exit(db1, "03-01T12:30:00", 0)
    wait(5s)

    expect tried() == ["backup opened", "backup closed"] and field(0, "id") != field(1, "id")
    expect field(0, "incident") == opened
    expect field(1, "incident") == admin.get("/incidents").json_at("incidents.0")
    expect field(0, "machine") == `"db1"` and field(1, "machine") == `"db1"`
    expect field(0, "text") == `"Job backup on db1 missed its run at 2027-03-01T10:00:00.000Z."`
    expect field(1, "text")
      == `"Job backup on db1 has recovered, after failing since 2027-03-01T10:00:00.000Z."`
  })
}

test "a failed run and a pause each make an alert, and a repeat or a further failure doesn't"
    with scenarios {
  with_alerts((admin, db1) => {
    skip_to("03-01T10:00:02")
    for status in [201, 200] {
      expect send_exit(db1, "03-01T10:00:02", 3).status() == status
    }

    skip_to("03-01T12:00:02")
    for _ in 0..2 {
      _ = admin.put("/jobs/backup", job_json("@hourly", paused: true))
    }

    _ = admin.put("/jobs/backup", job_json("@hourly"))
    skip_to("03-01T13:11:00")

    expect tried() == ["backup opened", "backup closed", "backup opened"]
    expect field(0, "text")
      == `"Job backup on db1 failed: its run at 2027-03-01T10:00:02.000Z exited with 3."`
    expect field(1, "text")
      == `"Job backup on db1 was paused, after failing since 2027-03-01T10:00:02.000Z."`
  })
}

test "a job that moves keeps its incident, and each run and alert names its own machine"
    with scenarios {
  with_alerts((admin, db1) => {
    skip_to("03-01T10:00:02")
    expect send_exit(db1, "03-01T10:00:02", 3).status() == 201
    expect admin.put("/jobs/backup", job_json("@hourly", "db2")).status() == 200
    expect send_exit(db1, "03-01T10:00:02", 3).status() == 404
    skip_to("03-01T11:00:02")
    expect send_exit(with_key("db2", add_key(admin, "db2")), "03-01T11:00:02", 0).status() == 201
    wait(5s)

    history = admin.get("/jobs/backup/runs")
    expect history.text_at("runs.1.machine") == "db1" and history.text_at("runs.0.machine") == "db2"
    expect incidents_at(admin) == ["failed 10:00:02 3 run"]
    expect tried() == ["backup opened", "backup closed"]
    expect field(0, "machine") == `"db1"` and field(1, "machine") == `"db2"`
  })
}

test "a refused alert holds up its job's next, but not another job's, and outlasts a kill"
    with scenarios {
  with_alerts((admin, db1) => {
    Peers.refused = `"job":"backup"`
    Peers.refusal = each(500, 307, 404, 429)
    fail_and_recover(db1)
    wait(1m)
    _ = admin.put("/jobs/other", job_json("@daily"))
    _ = db1.call_with_bytes("PUT", "/jobs/other/runs/2027-03-01T09:00:00Z?exit_code=1", "log")
    expect becomes_true(2s, () => accepted() == ["other opened"])
    wait(30m)

    refused = Peers.tries.filter(it => not it.is_accepted)
    expect refused.size > 10 and refused[0].summary == "backup opened"
    for i in 1..refused.size {
      expect refused[i].body == refused[0].body and refused[i].at - refused[i - 1].at < 6m
    }

    kill()
    start([])
    Peers.refused = none
    expect becomes_true(6m, () => accepted().size == 3)
    expect accepted() == ["other opened", "backup opened", "backup closed"]
    expect Peers.tries[Peers.tries.size - 2].body == refused[0].body
  })
}

test "an alert is given up after three days, and the next is then tried" with scenarios {
  with_alerts((admin, db1) => {
    since = checkpoint()
    _ = admin.put("/jobs/backup", job_json("@yearly"))
    Peers.refused = `"event":"opened"`
    fail_and_recover(db1)
    wait(5s)

    // A slow try may begin before the three days are over, and fail after.
    set_peer("receiver", :slow(20s))
    skip_to("03-04T08:{each("50:00", "59:50")}")
    expect accepted().is_empty() and not since.was_logged("gave up on an alert")
    expect becomes_true(20m, () => accepted() == ["backup closed"])
    expect since.log_lines().count(line => line.contains("gave up on an alert")) == 1
    count = Peers.tries.size
    wait(20m)
    expect Peers.tries.size == count
  })
}

test "an alert is tried again in time after the clock is set back" with scenarios {
  with_alerts((_, db1) => {
    move_clock(24h)
    set_peer("receiver", :down)
    wait(10m)
    move_clock(-24h)
    set_peer("receiver", :ok)
    expect becomes_true(10m, () => accepted() == ["backup opened"])
  })
}

test "a receiver that hangs delays no upload" with scenarios {
  with_alerts((_, db1) => {
    set_peer("receiver", :stall)
    before = checkpoint().at
    fail_and_recover(db1)
    expect checkpoint().at - before < 200
    set_peer("receiver", :slow(25s))
    expect becomes_true(2m, () => accepted() == ["backup opened", "backup closed"])
  })
}

test "no alert has any of a log, and the address's path is never logged" with scenarios {
  with_alerts((_, db1) => {
    since = checkpoint()
    Peers.refused = "backup"
    set_peer("receiver", each(:ok, :down, :drop, :stall))
    fail_and_recover(db1)
    wait(1m)
    expect since.was_logged("wasn't delivered") and not since.was_logged("s3cret")
    set_peer("receiver", :ok)
    Peers.refused = none
    expect becomes_true(2m, () => accepted().size == 2)
    expect since.places_reached("private output").is_empty()
  })
}

test "an outage makes one alert, or none at all without the setting" with scenarios {
  with_alerts((admin, db1) => {
    is_set = each(true, false)
    skip_to("03-01T09:30:00")
    kill()
    move_clock(4h)
    start(if is_set { [] } else { ["ALERT_URL="] })
    wait(5s)
    expect admin.get("/incidents").int_at("incidents.size") == 1
    expect open_incident(admin) == "missed 10:00:00 null"

    start([scenes.alert_setting()])
    _ = send_exit(db1, "03-01T13:30:00", 0)
    wait(5s)
    expect tried() == if is_set { ["backup opened", "backup closed"] } else { ["backup closed"] }
  })
}

test "alerts that are waiting outlast a start without the setting" with scenarios {
  with_alerts((_, db1) => {
    set_peer("receiver", :down)
    fail_and_recover(db1)
    start(["ALERT_URL="])
    set_peer("receiver", :ok)
    wait(1m)
    expect tried().is_empty()
    start([scenes.alert_setting()])
    expect becomes_true(1m, () => tried() == ["backup opened", "backup closed"])
  })
}
