// The routes that define and show jobs.
import error
import json { Json }
import server/http { Request, Response, SignedIn }
import server/verbs { Verbs }
import ./backlog
import ./cron { Cron }
import ./incident_lists { IncidentView }
import ./incidents
import ./job { Definition, GraceSeconds, Job, Name }
import ./missing
import ./paging { Paging }
import ./retention { Policy }
import ./runs { RunView }
import ./state { database, State }

pub fn add_routes(edit router: http.Router<Text>) {
  router.write("PUT /jobs/:name", define)
  router.read("GET /jobs/:name", show)
  router.read("GET /jobs", list)
}

data JobView {
  name: Text,
  machine: Text,
  cron: Text,
  grace_seconds: Int,
  keep: Policy,
  paused: Bool,
  next_slot: Moment?,
  overdue: Bool,
  incident: IncidentView?,
  last_run: RunView?,
  warning: Text?,
}

JobView is Json { writes_null = true }

const both_days_warning =
  "A slot has to match both the day and the weekday, but most cron daemons run a job on either."

fn view(state: State, name: Str, job: Job, now: Moment) -> JobView {
  definition = job.definition
  JobView {
    name,
    machine: definition.machine,
    cron: definition.cron.text,
    grace_seconds: definition.grace_seconds,
    keep: definition.keep,
    paused: definition.is_paused,
    next_slot: job.schedule.next(now),
    overdue: missing.is_overdue(state, name, job, now),
    incident: state.open_incident(name).map(((key, open)) => incident_lists.view(key, open)),
    last_run: runs.last(state, name),
    warning: if definition.cron.restricts_both_days { both_days_warning } else { none },
  }
}

data JobForm is Json {
  machine: Name,
  cron: Text,
  grace_seconds: GraceSeconds = 3600,
  keep: Policy,  // This has no default, so that leaving it out can't shrink a job's counts.
  paused: Bool = false,
}

// Creates the job, or replaces its definition.
fn define(caller: SignedIn<Text>, request: Request, name: Name, form: JobForm) -> Response {
  definition = Definition {
    machine: form.machine,
    cron: read_cron(form.cron),
    grace_seconds: form.grace_seconds,
    keep: form.keep,
    is_paused: form.paused,
  }

  backlog.expect_caught_up(name)  // The reply shows the job.
  database.write(request, caller, (state, tx) => {
    was_paused = state.jobs.get(name)?.definition.is_paused == true
    existed = state.jobs.update(name, job => job.redefine(definition, tx.now))
    if not existed { state.jobs.insert(name, Job(definition, tx.now)) }
    incidents.review_definition(edit state, edit tx, name, was_paused)
    http.json_of(if existed { 200 } else { 201 }, view(state, name, state.job(name), tx.now))
  })
}

fn read_cron(text: Str) -> Cron {
  cron.parse(text) catch invalid {
    refusal = match invalid {
      :not_five_fields => error.bad_request("needs five fields, or a shorthand such as @daily")
      :bad_field(field) => error.bad_request("has an invalid {field} field")
      :never_due => error.bad_request("names no date that exists")
    }

    fail error.with_field(refusal, "cron")
  }
}

fn show(_: SignedIn<Text>, request: Request, name: Name) -> JobView {
  backlog.expect_caught_up(name)
  now = Clock.now()
  database.read(request, state => view(state, name, state.job(name), now))
}

data JobPage { jobs: List<JobView>, next: Text? }
JobPage is Json { writes_null = true }

fn list(_: SignedIn<Text>, request: Request, paging: Paging) -> JobPage {
  backlog.expect_caught_up(none)
  now = Clock.now()
  database.read(request, state => {
    page =
      state.jobs.all().page(paging.cursor, paging.limit, (name, job) => view(state, name, job, now))
    JobPage { jobs: page.items, next: page.next }
  })
}
