// Cron Output Archive: stores the logs of scheduled jobs, finds the runs that never arrived, and
// prunes old logs. NOTES.md lists the rules that must always hold.

import client
import cores
import settings
import system
import web
import server/auth
import server/compression
import server/config
import server/http
import server/members
import server/saved_state
import server/saved_state_disk
import ./alerts
import ./backlog
import ./incident_lists
import ./incidents
import ./jobs
import ./logs
import ./machines
import ./missing
import ./people
import ./pruning
import ./runs
import ./state { database }
import ./upgrades
import ./uploads

claim never uses uploads.record_run except [uploads.upload]

fn add_to_router(edit router: http.Router<Text>, receiver: web.Site?) {
  // A stranger can only log in, or ask whether the service is up.
  claim before http.Router.adds(_, route, _) {
    route.entry is :credential | :staff
      or route.text == "POST /login"
      or route.text == "GET /healthz"
  }

  add_routes(edit router)
  add_background_work(edit router, receiver)
}

fn add_routes(edit router: http.Router<Text>) {
  people.add_routes(edit router)
  machines.add_routes(edit router)
  jobs.add_routes(edit router)
  uploads.add_routes(edit router)
  runs.add_routes(edit router)
  logs.add_routes(edit router)
  missing.add_routes(edit router)
  incident_lists.add_routes(edit router)
  router.health("/healthz", backlog.is_healthy)
}

fn add_background_work(edit router: http.Router<Text>, receiver: web.Site?) {
  missing.add_checks(edit router)
  incidents.add_reviews(edit router)
  if receiver is some(site) { alerts.add_sending(edit router, site) }
  pruning.add_nightly_work(edit router)
}

fn sign_in(request: http.SignInRequest) -> auth.SignIn<Text> {
  members.identify_caller(request, database.members())
}

pub fn main() {
  system.private_file_modes()  // so that this machine's other users can't read what it saves
  host = settings.host("HOST") else "127.0.0.1"
  port = settings.port("PORT") else 8080
  receiver = alerts.receiver()
  http_config = http.Config {
    max_body: 65_536,
    staff_role: people.admin_role,
    logged_params: ["name", "id"],
  }

  // Check the settings first, since opening the data may upgrade it, and that can't be undone.
  http_config.validate(host)
  store_options = saved_state.Options { files: uploads.quota }
  with saved_state.Store = saved_state_disk.open(database, store_options) {
    people.add_admin()

    // Alerts come first, so that the incidents which an upgrade opens have theirs.
    alerts.set_enabled(receiver is not none)
    upgrades.run()

    cores.each(config.core_count(port), _ => {
      with Http = client.new_pool() {
        http.serve(
          host,
          port,
          http_config,
          sign_in,
          http.coded_errors,
          router => add_to_router(edit router, receiver),
          store: database.upkeep(),
          order: compression.Gzipped(),
        )
      }
    })
  }
}
