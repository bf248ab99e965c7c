// The stored jobs. Job itself is in job.stet.
part of state

pub data JobIndexes { checks: store.Due }

pub JobIndexes is store.Indexes<Text, Job> {
  fn add_keys(edit self, _name: Text, job: Job) { @checks.add(job.next_check()) }
}

// Fails with 404 if there's no such job.
pub fn State.job(self, name: Str) -> Job { error.found(@jobs.get(name)) }

fn job_rules(before: State, after: State, edit tx: Tx) {
  jobs_stay = after.jobs.all_changes(before.jobs, (_, _, job) => job is not none)
  tx.guard_rule("a job is never removed", jobs_stay)

  // Each night's pruning begins with one change that has a row for every job.
  tx.guard_rule(
    "there are at most 10,000 jobs",
    after.jobs.size() <= 10_000,
    message: "There are too many jobs.",
  )

  if not tx.skips_proof {
    proved require jobs_stay
  }
}
