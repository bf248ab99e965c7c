// The routes for browsing, downloading and deleting the logs that are kept.
import error
import zone
import server/attachments
import server/http { Request, Response, SignedIn, Staff }
import server/verbs { Verbs }
import ./job { Name }
import ./paging { Paging }
import ./runs { RunPage }
import ./state { database, RunKey, State }

const media_type = "text/plain; charset=utf-8"

pub fn add_routes(edit router: http.Router<Text>) {
  router.read("GET /jobs/:name/logs", list)
  router.stream("GET /jobs/:name/runs/:started_at/log", download)
  router.write("DELETE /jobs/:name/runs/:started_at/log", delete)
}

// Lists the runs whose logs are kept, newest first.
fn list(_: SignedIn<Text>, request: Request, name: Name, paging: Paging) -> RunPage {
  database.read(request, state => {
    _ = state.job(name)
    newest_first = state.logs.all().under(name).reversed()
    page = newest_first.page(paging.cursor, paging.limit, ((_, started_at), _) => {
      runs.find(state, name, started_at)
    })

    RunPage { runs: page.items, next: page.next }
  })
}

fn download(
  _: SignedIn<Text>,
  edit out: http.Stream,
  request: Request,
  name: Name,
  started_at: Moment,
) {
  file = database.read(request, state => log_file(state, (name, started_at)))
  file_name = "{name}-{zone.format("%Y%m%dT%H%M%SZ", started_at)}.log"
  attachments.send(request, database.upload_folder(), file, media_type, file_name, edit out)
}

fn log_file(state: State, key: RunKey) -> attachments.File {
  // A deleted log is refused, and any other that's kept is given.
  claim succeeds == (state.deleted_logs.row(key) is none and state.logs.row(key) is not none)
  claim if succeeds {
    state.logs.row(key) is some(log) and identical(result, log.file)
  }

  if state.deleted_logs.has(key) {
    fail error.new(410, "this run's log has been deleted", code: "deleted")
  }

  if state.logs.get(key) is some(log) { return log.file }
  if not state.runs.has(key) { fail error.not_found() }
  fail error.new(410, "this run's log has been pruned", code: "pruned")
}

fn delete(admin: Staff<Text>, request: Request, name: Name, started_at: Moment) -> Response {
  database.write(request, admin, (state, tx) => {
    tx.allow_when_full()
    delete_log(edit state, (name, started_at), tx.now)
    http.empty(204)
  })
}

// Does nothing if the log is already deleted or pruned.
pub fn delete_log(edit state: State, key: RunKey, now: Moment) {
  spec was_kept = (old state).logs.row(key) is not none
  spec has_newer = any start: Moment {
    start > key.1 and (old state).logs.row((key.0, start)) is not none
  }

  // It only refuses a run that doesn't exist, and a job's newest log.
  claim succeeds == ((old state).runs.row(key) is not none and (has_newer or not was_kept))
  claim if succeeds and was_kept {
    state.logs.row(key) is none and state.deleted_logs.row(key) == some(now)
  } else {
    identical(state, old state)
  }

  if not state.runs.has(key) { fail error.not_found() }
  if not state.logs.has(key) { return }
  if not state.has_newer_log(key) {
    fail error.conflict(
      "a job's newest log can't be deleted until a later run is uploaded",
      code: "newest_log",
    )
  }

  state.logs.remove(key)
  state.deleted_logs.insert(key, now)
}
