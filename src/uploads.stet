// The one route that machines call: it stores a run's log, and matches the run to its slot.
import error
import server/api_keys
import server/attachments
import server/http { Request, SignedIn }
import server/rules
import server/verbs { Verbs }
import ./clock_lead { max_clock_lead, promised_lead }
import ./incidents
import ./job { Name }
import ./runs
import ./state { database, KeptLog, Run, RunKey, State }

const max_log_bytes = 256 << 20

// Each job has this much room for its logs.
pub const quota = attachments.Options { max_bytes_per_owner: 64 << 30 }

pub fn add_routes(edit router: http.Router<Text>) {
  options = http.Options {
    caller_kinds: ["team_key"],
    max_body: max_log_bytes,
    stream_body: true,
    time_limit: 1h,
  }

  router.with(options, group => group.write_stream("PUT /jobs/:name/runs/:started_at", upload))
}

data UploadQuery is http.Query { exit_code: Int? }

fn upload(
  caller: SignedIn<Text>,
  edit out: http.Stream,
  request: Request,
  name: Name,
  started_at: Moment,
  query: UploadQuery,
) {
  // A run is only recorded once it has passed the check, for the machine whose key the caller has.
  claim before record_run(_, job, start, _, _, _) {
    any api_keys.team_of(_, signed_in) returned machine {
      identical(signed_in, caller)
        and check_upload(name: job, machine: machine, started_at: start) returned _
    }
  }

  attachments.receive(
    request,
    rules.caller(caller),
    database.upload_folder(),
    max_log_bytes,
    edit out,
    database,
    // This runs before the body is read, and again in the change that saves it.
    (state, tx) => {
      check_upload(state, name, api_keys.team_of(tx.members, caller), started_at, tx.now)
      copy name
    },
    (state, tx, file) => {
      now = tx.now
      is_new = incidents.review_upload(edit state, edit tx, name, started_at, edited => {
        record_run(edit edited, name, started_at, query.exit_code, file, now)
      })

      http.json_of(if is_new { 201 } else { 200 }, runs.find(state, name, started_at))
    },
  )
}

// Another machine's job gets 404, as if it didn't exist.
fn check_upload(state: State, name: Str, machine: Text?, started_at: Moment, now: Moment) {
  claim if state.jobs.row(name) is some(job) and machine == some(job.definition.machine) {
    succeeds == (0 <= started_at.micros() <= now.micros() + promised_lead().micros())
  } else {
    fails refusal and identical(refusal, error.not_found())
  }

  if machine != some(state.job(name).definition.machine) { fail error.not_found() }
  if started_at < Moment.epoch() { fail error.bad_request("the run starts before 1970") }
  if started_at > now + max_clock_lead {
    fail error.bad_request("the run starts in the future", code: "future_run")
  }
}

// Returns false if this very run was uploaded before, as when a wrapper retries.
pub fn record_run(
  edit state: State,
  name: Str,
  started_at: Moment,
  exit_code: Int?,
  file: attachments.File,
  now: Moment,
) -> Bool {
  spec key = (name, started_at)

  // Every new run of a job is accepted, and so is a repeat. Neither a repeat nor a refusal changes
  // anything.
  claim if (old state).runs.row(key) is some(earlier) {
    succeeds == (earlier.log_sha256 == file.sha256 and earlier.exit_code == exit_code)
      and (fails or not result)
  } else {
    succeeds == ((old state).jobs.row(name) is not none) and (fails or result)
  }

  claim if fails or not result { identical(state, old state) }

  // The run is stored as it was sent, and its log is kept.
  claim if succeeds and result {
    state.jobs.row(name) is some(job)
      and state.runs.row(key) is some(run)
      and run == Run {
        machine: job.definition.machine,
        exit_code,
        received_at: now,
        slot: job.schedule.slot_for(started_at, job.grace()),
        log_bytes: file.blob.size,
        log_sha256: file.sha256,
      }
      and state.logs.row(key) is some(log)
      and identical(log.file, file)
      and log.filed_at == (run.slot else started_at)
  }

  claim identical(state.jobs, (old state).jobs)
  claim every other: RunKey {
    other == key or identical(state.logs.row(other), (old state).logs.row(other))
  }

  if state.runs.get((name, started_at)) is some(earlier) {
    if earlier.log_sha256 == file.sha256 and earlier.exit_code == exit_code { return false }
    fail error.conflict("another run of this job started at that time", code: "run_exists")
  }

  job = state.job(name)
  slot = job.schedule.slot_for(started_at, job.grace())
  state.runs.insert((name, started_at), Run {
    machine: job.definition.machine,
    exit_code,
    received_at: now,
    slot,
    log_bytes: file.blob.size,
    log_sha256: file.sha256,
  })

  state.logs.insert((name, started_at), KeptLog { file, filed_at: slot else started_at })

  // This also clears a slot that was reported missing because the log was late.
  if slot is some(time) and state.slots.get((name, time)) is not some(:filled(_)) {
    state.slots.put((name, time), :filled(started_at))
  }

  true
}
