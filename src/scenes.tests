// Helpers for tests that run the real server on a simulated network, disk and clock. Each scene
// starts on Monday 2027-03-01, just after 09:00 UTC.
import json
import server/scenarios {
  Reply, TestClient, anonymous, as_user, checkpoint, main_host, move_clock, peer_address, wait,
}
import ./main
import ./retention { Policy }
import ./samples { at }

// The settings that add an admin, who can then `log_in`.
pub fn admin_settings(name: Str = "admin") -> List<Text> {
  ["ADMIN_NAME={name}", "ADMIN_PASSWORD={name} password"]
}

pub fn with_server(scene: fn()) { scenarios.run(main.main, settings: admin_settings(), scene) }

pub fn log_in(name: Str) -> TestClient {
  as_user(name)
    .with_login(anonymous().post("/login", "name={name}&password={name}+password", :form))
}

// The body of a request that saves a job.
pub fn job_json(
  cron: Str,
  machine: Str = "db1",
  paused: Bool = false,
  grace: Duration = 10m,
  keep: Policy = Policy { days: 2, weeks: 2, months: 2 },
) -> Text {
  counts = json.object().put("days", keep.days).put("weeks", keep.weeks).put("months", keep.months)
  json.object()
    .put("machine", machine)
    .put("cron", cron)
    .put("grace_seconds", grace.seconds())
    .object("keep", counts)
    .put("paused", paused)
    .finish()
}

// Returns the reply, which has the new person's id.
pub fn add_person(admin: TestClient, name: Str) -> Reply {
  admin.post("/people", json.object().put("name", name).put("password", "{name} password").finish())
}

// Returns the reply, which has the key's `id` and its text, `key`.
pub fn add_key(admin: TestClient, machine: Str) -> Reply {
  admin.post("/machines/{machine}/keys", `{"password":"admin password"}`)
}

pub fn with_key(name: Str, key: Reply) -> TestClient {
  as_user(name).with_header("authorization", "Bearer {key.text_at("key")}")
}

// Runs a scene with the admin, and the machine db1, whose job "backup" follows `cron`.
pub fn with_job(cron: Str, scene: fn(TestClient, TestClient)) {
  with_server(() => {
    admin = log_in("admin")
    expect admin.put("/jobs/backup", job_json(cron)).status() == 201
    scene(admin, with_key("db1", add_key(admin, "db1")))
  })
}

pub fn alert_setting() -> Text { "ALERT_URL={peer_address("receiver")}/hooks/s3cret" }

// Like `with_job`, for an hourly job and a server that sends its alerts to the peer "receiver".
pub fn with_alerts(scene: fn(TestClient, TestClient)) {
  with_job("@hourly", (admin, db1) => {
    scenarios.start([alert_setting()])
    scene(admin, db1)
  })
}

// The job and event of each alert that was sent, leaving out a try that repeats the one before.
pub fn alerts_since(since: scenarios.Checkpoint) -> List<Text> {
  var bodies = since.outgoing_calls("POST").map(call => copy call.body)
  bodies.dedup()
  bodies.map(body => {
    alert = json.parse(body)
    "{alert.at("incident").at("job").text()} {alert.at("event").text()}"
  })
}

// The path of a run of "backup", for a start such as "03-01T10:00:02" in 2027.
pub fn run_path(start: Str) -> Text { "/jobs/backup/runs/2027-{start}Z" }

pub fn log_path(start: Str) -> Text { "{run_path(start)}/log" }

// The log's text, or a refusal such as "410 pruned".
pub fn downloaded(person: TestClient, start: Str) -> Text {
  reply = person.get(log_path(start))
  if reply.status() == 200 { reply.body } else { "{reply.status()} {reply.text_at("error")}" }
}

pub fn send_log(machine: TestClient, start: Str, log: Str = "done") -> Reply {
  machine.call_with_bytes("PUT", run_path(start), log)
}

pub fn send_exit(machine: TestClient, start: Str, exit_code: Int, log: Str = "done") -> Reply {
  machine.call_with_bytes("PUT", "{run_path(start)}?exit_code={exit_code}", log)
}

// The cause, time and exit code of the incident at this place, as in "failed 10:00:02 3".
fn incident_at(reply: Reply, place: Str) -> Text {
  if reply.json_at(place) == "null" { return "none" }
  since = reply.text_at("{place}.since")
  "{reply.text_at("{place}.cause")} {since[11..19]} {reply.json_at("{place}.exit_code")}"
}

pub fn open_incident(person: TestClient, job: Str = "backup") -> Text {
  incident_at(person.get("/jobs/{job}"), "incident")
}

// Each incident in a list, with how it closed, as in "failed 10:00:02 3 run" or "… open".
pub fn incidents_at(person: TestClient, path: Str = "/incidents") -> List<Text> {
  reply = person.get(path)
  List.filled_by(reply.int_at("incidents.size"), i => {
    is_open = reply.json_at("incidents.{i}.closed_by") == "null"
    expect is_open == (reply.json_at("incidents.{i}.closed_at") == "null")
    ending: Text = if is_open { "open" } else { reply.text_at("incidents.{i}.closed_by") }
    "{incident_at(reply, "incidents.{i}")} {ending}"
  })
}

// Sets the clock to a time such as "03-01T10:00:02" in 2027.
pub fn set_clock(target: Str) {
  move_clock(at("2027-{target}Z") - Moment.from_ms(checkpoint().at))
}

// Sets the clock, and lets background work catch up.
pub fn skip_to(target: Str) {
  set_clock(target)
  wait(5s)
}

// One time from each item of a list, as in "03-01T10:00".
pub fn times_in(reply: Reply, list: Str, field: Str) -> List<Text> {
  List.filled_by(reply.int_at("{list}.size"), i => copy reply.text_at("{list}.{i}.{field}")[5..16])
}

// The same form, for a count of minutes from the start of 1 March.
pub fn minute_text(minute: Int) -> Text {
  "03-01T{(minute / 60).zero_pad(2)}:{(minute % 60).zero_pad(2)}"
}

pub fn missing_at(person: TestClient, path: Str = "/jobs/backup/missing") -> List<Text> {
  times_in(person.get(path), "missing", "slot")
}

pub fn kept_logs(person: TestClient) -> List<Text> {
  times_in(person.get("/jobs/backup/logs"), "runs", "started_at")
}

pub fn fill_disk() {
  main_host().edit_disk(disk => { disk.free_bytes = 0 })
}

pub fn make_room() {
  main_host().edit_disk(disk => { disk.free_bytes = 1 << 40 })
}
