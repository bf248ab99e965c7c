// The routes for browsing and downloading the logs that are kept.
import error
import zone
import server/attachments
import server/http { Request, SignedIn }
import server/verbs { Verbs }
import ./job { Name }
import ./paging { Paging }
import ./runs { RunPage }
import ./state { database }

const media_type = "text/plain; charset=utf-8"

pub fn add_routes(edit router: http.Router<Text>) {
  router.read("GET /jobs/:name/logs", list)
  router.stream("GET /jobs/:name/runs/:started_at/log", download)
}

// Lists the runs whose logs are kept, newest first.
fn list(_: SignedIn<Text>, request: Request, name: Name, paging: Paging) -> RunPage {
  database.read(request, state => {
    _ = state.job(name)
    newest_first = state.logs.all().under(name).reversed()
    page = newest_first.page(paging.cursor, paging.limit, ((_, started_at), _) => {
      runs.find(state, name, started_at)
    })

    RunPage { runs: page.items, next: page.next }
  })
}

fn download(
  _: SignedIn<Text>,
  edit out: http.Stream,
  request: Request,
  name: Name,
  started_at: Moment,
) {
  file = database.read(request, state => {
    if state.logs.get((name, started_at)) is some(log) { return log.file }
    if not state.runs.has((name, started_at)) { fail error.not_found() }
    fail error.new(410, "this run's log has been pruned", code: "pruned")
  })

  file_name = "{name}-{zone.format("%Y%m%dT%H%M%SZ", started_at)}.log"
  attachments.send(request, database.upload_folder(), file, media_type, file_name, edit out)
}
