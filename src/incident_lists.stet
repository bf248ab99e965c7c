// The routes that list incidents, and how one is shown.
import json { Json }
import server/http { Request, SignedIn }
import server/store
import server/verbs { Verbs }
import ./backlog
import ./job { Name }
import ./paging { Paging }
import ./state { Closer, database, Incident, IncidentKey }

pub fn add_routes(edit router: http.Router<Text>) {
  router.read("GET /incidents", list_all)
  router.read("GET /jobs/:name/incidents", list_for_job)
}

type Cause = missed | failed

pub data IncidentView {
  id: Text,
  job: Text,
  opened_at: Moment,
  cause: Cause,
  since: Moment,
  exit_code: Int?,
  closed_at: Moment?,
  closed_by: Closer?,
}

pub IncidentView is Json { writes_null = true }

pub fn view(key: IncidentKey, incident: Incident) -> IncidentView {
  IncidentView {
    id: key.1,
    job: key.0,
    opened_at: incident.opened_at,
    cause: if incident.failure.exit_code is none { :missed } else { :failed },
    since: incident.failure.since,
    exit_code: incident.failure.exit_code,
    closed_at: incident.closing?.at,
    closed_by: incident.closing?.closer,
  }
}

data IncidentPage { incidents: List<IncidentView>, next: Text? }
IncidentPage is Json { writes_null = true }

data Filter is http.Query { open: Bool = false }

fn list_all(_: SignedIn<Text>, request: Request, filter: Filter, paging: Paging) -> IncidentPage {
  list(request, none, filter, paging)
}

fn list_for_job(
  _: SignedIn<Text>,
  request: Request,
  name: Name,
  filter: Filter,
  paging: Paging,
) -> IncidentPage {
  list(request, name, filter, paging)
}

// Lists this job's incidents, or given none, every job's.
fn list(request: Request, only: Str?, filter: Filter, paging: Paging) -> IncidentPage {
  backlog.expect_caught_up(only)
  database.read(request, state => {
    if only is some(name) { _ = state.job(name) }
    incidents = state.incidents
    match (only, filter.open) {
      (none, false) => latest_first(incidents.all_by(it => it.by_id), paging)
      (none, true) => latest_first(incidents.all_by(it => it.open_by_id), paging)
      (some(name), false) => latest_first(incidents.all().under(name), paging)
      (some(name), true) => latest_first(incidents.all_with_key(it => it.open_by_job, name), paging)
    }
  })
}

// The rows are in the order that they opened.
fn latest_first<O: store.Order<IncidentKey, Incident, store.OnDisk>>(
  take rows: store.Iter<IncidentKey, Incident, store.OnDisk, O>,
  paging: Paging,
) -> IncidentPage {
  page = rows.reversed().page(paging.cursor, paging.limit, (key, row) => view(key, row))
  IncidentPage { incidents: page.items, next: page.next }
}
