// Posts each opening and closing of an incident to ALERT_URL.
//
// A queue runs its jobs in any order. So a job's alerts wait in `State.alerts`, and only the first
// of them is in the queue.
import error
import json { Json }
import settings
import web
import server/http
import server/jobs
import server/rules
import server/saved_state { Tx }
import ./incident_lists { IncidentView }
import ./state { alert_key, database, Incident, IncidentKey, State }

// Fails if ALERT_URL is set to something that can't be called.
pub fn receiver() -> web.Site? {
  url = try settings.url("ALERT_URL")
  web.site(url) catch _ {
    fail settings.invalid("ALERT_URL", "it isn't a valid address")
  }
}

// Call this before anything can open an incident.
pub fn set_enabled(is_enabled: Bool) {
  if database.state().makes_alerts == is_enabled { return }
  database.change(rules.no_caller(), (state, tx) => {
    tx.allow_when_full()
    state.makes_alerts = is_enabled
  })
}

type Event = opened | closed
data Alert { id: Text, event: Event, machine: Text, incident: IncidentView, text: Text }
Alert is Json

// Saves the alert for an incident that has just opened or closed. Its body is written now, so that
// every try sends the same.
pub fn add(edit state: State, edit tx: Tx, key: IncidentKey, incident: Incident) {
  if not state.makes_alerts { return }
  name = key.0
  job = state.jobs.get(name) else panic("an incident has a job")
  alert = Alert {
    id: tx.new_id(),
    event: if incident.closing is none { :opened } else { :closed },
    machine: job.definition.machine,
    incident: incident_lists.view(key, incident),
    text: "Job {name} on {job.definition.machine} {what_happened(incident)}.",
  }

  state.alerts.insert(alert_key(key, incident), json.encode(alert))
  if Deliveries {}.count_for(tx, name) == 0 { queue_first(state, edit tx, name) }
}

fn what_happened(incident: Incident) -> Text {
  since = incident.failure.since
  match (incident.closing?.closer, incident.failure.exit_code) {
    (none, none) => "missed its run at {since}"
    (none, some(code)) => "failed: its run at {since} exited with {code}"
    (some(:run), _) => "has recovered, after failing since {since}"
    (some(:pause), _) => "was paused, after failing since {since}"
  }
}

data Delivery { name: Text, body: Text }
Delivery is Json { is_saved = true }

data Deliveries {}

Deliveries is jobs.Queue {
  name = "alerts"
  Value = Delivery
}

fn queue_first(state: State, edit tx: Tx, name: Str) {
  (_, body) = state.first_alert(name) else return
  Deliveries {}.add(edit tx, name, Delivery { name, body })
}

pub fn add_sending(edit router: http.Router<Text>, receiver: web.Site) {
  // The longest wait leaves time for a slow try, and for other jobs' tries, within ten minutes.
  options = jobs.Options { waits: jobs.doubling(1s, 5m), give_up: :after(72h) }
  router.background(() => {
    Deliveries {}.run(database, :exact, job => post(receiver, job), finish, options)
  })
}

type Ending = delivered | given_up

// Fails if the alert is to be tried again. The receiver's reply isn't logged, since it may quote
// the address.
fn post(receiver: web.Site, job: jobs.Job<Delivery>) -> Ending {
  request = web.Request {
    method: "POST",
    body: :json(job.value.body),
    timeout: 30s,
    status_only: true,
  }

  sent = web.Client { site: receiver }.send("/", request)
  if sent.status() is some(200..=299) { return :delivered }

  // If the queue gave up by itself, the job's later alerts would be left waiting.
  if job.is_last_try { return :given_up }
  fail error.other("an alert for the job {job.value.name} wasn't delivered: {sent.describe()}")
}

fn finish(edit state: State, edit tx: Tx, delivery: Delivery, ending: Ending) {
  tx.allow_when_full()
  (key, _) = state.first_alert(delivery.name) else panic("an alert that's queued is waiting")
  if ending is :given_up {
    tx.log_after_commit("gave up on an alert after three days: job {key.0}, incident {key.1}")
  }

  state.alerts.remove(key)
  queue_first(state, edit tx, delivery.name)
}
