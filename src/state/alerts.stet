// The alerts that are waiting to be sent.
part of state

// An incident's key, and 0 for its opening or 1 for its closing. So a job's alerts are in order.
pub type AlertKey = (Text, Text, Int)

pub fn alert_key(key: IncidentKey, incident: Incident) -> AlertKey {
  (key.0, key.1, if incident.closing is none { 0 } else { 1 })
}

// Returns the job's oldest waiting alert, with its body.
pub fn State.first_alert(self, name: Str) -> (AlertKey, Text)? {
  for row in @alerts.all().under(name) { return (row.key(), row.value()) }
  none
}

fn alert_rules(before: State, after: State, edit tx: Tx) {
  State { incidents, alerts, makes_alerts, .. } = after

  events_have_alerts = incidents.all_changes(before.incidents, (key, _, incident) => {
    not makes_alerts or (incident is some(it) and alerts.has(alert_key(key, it)))
  })

  tx.guard_rule("each opening and closing makes an alert", events_have_alerts)

  alerts_have_events = alerts.all_changes(before.alerts, (key, old_body, body) => {
    if body is none { return true }
    incident = incidents.get((key.0, key.1)) else return false
    makes_alerts
      and old_body is none
      and key == alert_key((key.0, key.1), incident)
      and before.incidents.get((key.0, key.1)) != some(incident)
  })

  tx.guard_rule("an alert is made once, with its opening or closing", alerts_have_events)

  alerts_go_in_order = alerts.all_changes(before.alerts, (key, _, body) => {
    body is not none or (before.first_alert(key.0) is some((first, _)) and first == key)
  })

  tx.guard_rule("a job's oldest alert goes first", alerts_go_in_order)

  if not tx.skips_proof {
    proved require events_have_alerts
    proved require alerts_have_events
    proved require alerts_go_in_order
  }
}
