// The routes that define and show jobs.
import json { Json }
import server/http { Request, Response, SignedIn }
import server/verbs { Verbs }
import ./state { database, Job, Name }

pub fn add_routes(edit router: http.Router<Text>) { router.write("PUT /jobs/:job", define) }

data Definition is Json { machine: Name }
data JobView is Json { name: Text, machine: Text }

// Creates the job, or replaces its definition.
fn define(caller: SignedIn<Text>, request: Request, job: Name, given: Definition) -> Response {
  database.write(request, caller, (state, _) => {
    status: u16 = if state.jobs.has(job) { 200 } else { 201 }
    state.jobs.put(job, Job { machine: given.machine })
    http.json_of(status, JobView { name: job, machine: given.machine })
  })
}
