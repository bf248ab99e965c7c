// The routes for browsing, downloading and deleting the logs that are kept.
import error
import zone
import server/attachments
import server/http { Request, Response, SignedIn, Staff }
import server/verbs { Verbs }
import ./job { Name }
import ./paging { Paging }
import ./runs { RunPage }
import ./state { database, RunKey, State }

const media_type = "text/plain; charset=utf-8"

pub fn add_routes(edit router: http.Router<Text>) {
  router.read("GET /jobs/:name/logs", list)
  router.stream("GET /jobs/:name/runs/:started_at/log", download)
  router.write("DELETE /jobs/:name/runs/:started_at/log", delete)
}

// Lists the runs whose logs are kept, newest first.
fn list(_: SignedIn<Text>, request: Request, name: Name, paging: Paging) -> RunPage {
  database.read(request, state => {
    _ = state.job(name)
    newest_first = state.logs.all().under(name).reversed()
    page = newest_first.page(paging.cursor, paging.limit, ((_, started_at), _) => {
      runs.find(state, name, started_at)
    })

    RunPage { runs: page.items, next: page.next }
  })
}

fn download(
  _: SignedIn<Text>,
  edit out: http.Stream,
  request: Request,
  name: Name,
  started_at: Moment,
) {
  file = database.read(request, state => log_file(state, (name, started_at)))
  file_name = "{name}-{zone.format("%Y%m%dT%H%M%SZ", started_at)}.log"
  attachments.send(request, database.upload_folder(), file, media_type, file_name, edit out)
}

fn log_file(state: State, key: RunKey) -> attachments.File {
  if state.deleted_logs.has(key) {
    fail error.new(410, "this run's log has been deleted", code: "deleted")
  }

  if state.logs.get(key) is some(log) { return log.file }
  if not state.runs.has(key) { fail error.not_found() }
  fail error.new(410, "this run's log has been pruned", code: "pruned")
}

fn delete(admin: Staff<Text>, request: Request, name: Name, started_at: Moment) -> Response {
  database.write(request, admin, (state, tx) => {
    tx.allow_when_full()
    delete_log(edit state, (name, started_at), tx.now)
    http.empty(204)
  })
}

// Does nothing if the log is already deleted or pruned.
pub fn delete_log(edit state: State, key: RunKey, now: Moment) {
  if not state.runs.has(key) { fail error.not_found() }
  if not state.logs.has(key) { return }
  if not state.has_newer_log(key) {
    fail error.conflict(
      "a job's newest log can't be deleted until a later run is uploaded",
      code: "newest_log",
    )
  }

  state.logs.remove(key)
  state.deleted_logs.insert(key, now)
}
