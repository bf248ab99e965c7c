// The routes for browsing a job's runs.
import error
import json { Json }
import server/http { Request, SignedIn }
import server/verbs { Verbs }
import ./job { Name }
import ./paging { Paging }
import ./state { database, Run, State }

pub fn add_routes(edit router: http.Router<Text>) {
  router.read("GET /jobs/:name/runs", list)
  router.read("GET /jobs/:name/runs/:started_at", show)
}

pub data RunView {
  started_at: Moment,
  slot: Moment?,
  machine: Text,
  exit_code: Int?,
  received_at: Moment,
  log_bytes: Int,
  log_sha256: Text,
  log_kept: Bool,
}

pub RunView is Json { writes_null = true }

fn view(state: State, name: Str, started_at: Moment, run: Run) -> RunView {
  RunView {
    started_at,
    slot: run.slot,
    machine: run.machine,
    exit_code: run.exit_code,
    received_at: run.received_at,
    log_bytes: run.log_bytes,
    log_sha256: run.log_sha256,
    log_kept: state.logs.has((name, started_at)),
  }
}

// Fails with 404 if there's no such run.
pub fn find(state: State, name: Str, started_at: Moment) -> RunView {
  view(state, name, started_at, error.found(state.runs.get((name, started_at))))
}

// The run that started last.
pub fn last(state: State, name: Str) -> RunView? {
  for row in state.runs.all().under(name).reversed() {
    return view(state, name, row.key().1, row.value())
  }

  none
}

fn show(_: SignedIn<Text>, request: Request, name: Name, started_at: Moment) -> RunView {
  database.read(request, state => find(state, name, started_at))
}

pub data RunPage { runs: List<RunView>, next: Text? }
pub RunPage is Json { writes_null = true }

// Lists the whole history, newest first.
fn list(_: SignedIn<Text>, request: Request, name: Name, paging: Paging) -> RunPage {
  database.read(request, state => {
    _ = state.job(name)
    page = state.runs.all()
      .under(name)
      .reversed()
      .page(
        paging.cursor,
        paging.limit,
        ((_, started_at), run) => view(state, name, started_at, run),
      )

    RunPage { runs: page.items, next: page.next }
  })
}
