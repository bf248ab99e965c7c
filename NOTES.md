# Notes

## Open questions about the spec
None.

## Rules that must always hold
1. The next slot after a moment is strictly later than it and matches every field of the
   expression, and no slot is skipped.
2. A run fills at most one slot, and a slot that was filled stays filled.
3. A slot is reported missing only if it's in its job's schedule and its grace period has passed
   with no run, and every such slot is reported. The service never says that all is well because it
   couldn't record that it isn't.
4. Pruning keeps exactly a job's newest log, and the newest of each retained day, week and month, up
   to the job's counts, going by the logs that are left. It leaves alone a log whose start is over
   five minutes ahead of the clock, and prunes the others as if that weren't there.
5. However often an upload is tried, it makes at most one run. That run stays in the history, even
   after its log is pruned or deleted.
6. Only a job's own machine can upload its runs, and only the team's people can read them.
7. A job's output is stored byte for byte or printed, without a long wait on a silent service. Over
   256 MiB, the log says how much was left out.
8. A job never has two open incidents, and no failure that should open one goes without, even across
   a crash. A closed incident never reopens, and none is ever removed.
9. With `ALERT_URL` set, each opening and closing makes exactly one alert, which no crash loses or
   reorders.
10. No alert holds any of a log, and no reply or line of the service's log holds the path of
    `ALERT_URL`.
11. Only an admin can delete a log, and never the one with its job's latest start. That log can
    never be downloaded again, even after a crash, and no other log, slot, incident or alert is
    affected.

## Other rules
### Jobs and slots
- An expression has five fields with lists, ranges, steps and three-letter names, or is a shorthand
  such as `@daily`. `@reboot`, `L`, `#`, `?` and one that names only dates like 30 February are
  refused.
- A slot has to match both day fields, so `0 0 13 * fri` is due only on Friday the 13th. Most cron
  daemons run that line on every 13th and every Friday, so such a job is accepted with a `warning`.
- A job runs on one machine. For the same work on several, define a job for each, so that one can't
  cover for another.
- To retire a job, pause it. A paused job still takes uploads and is still pruned.
- The grace period is from a minute to 31 days, and each count in `keep` is at most 10,000.
- A run that starts outside every slot's grace period is kept with no slot. Several runs may be
  matched to one slot, and one that exits with an error fills its slot like any other.
- A log that arrives after the grace period still fills its slot, which is then no longer missing.
- A new grace period applies to the slots that are still waiting, and to later uploads.
- A run is identified by its job and its start. The same log and exit code again get 200, and
  different ones get 409. A start before 1970, or over five minutes ahead of the server, gets 400,
  and a log over 256 MiB gets 413.

### Incidents and alerts
- A run with no exit code is a success. Outcomes are ordered by the slot's time or the run's start,
  not by arrival, and a run wins a tie. A run isn't an outcome while its start is over five minutes
  ahead of the clock, though it's still the job's `last_run`.
- An incident opens within a few seconds. Of slots that go missing together, it names the first
  after the job's last run.
- Once a job is resumed, only a slot after that moment, or a start in that second or later, counts,
  however late an earlier one goes missing or is uploaded. A run that was uploaded before the resume
  doesn't count, even if its start is later, unless that was over five minutes ahead of the clock.
- An alert's 2xx has to come within 30 seconds, and a redirect isn't followed. Otherwise it's tried
  again with the same body, after waits that double from a second to five minutes, whatever
  Retry-After says. Its three days begin at its first failed try, and giving it up is logged.
- A job's next alert isn't tried until the one before is delivered or given up. Uploads don't wait
  for it. Other jobs' alerts can, if many tries hang at once: with a receiver that hung on 600 jobs'
  alerts, another job's took 25 seconds.
- An invalid `ALERT_URL` stops the start. Without one, no alert is made. An incident that opened
  then still gets a `closed` alert if it closes once the setting is there. Alerts that are already
  waiting are kept, and are sent when the setting is back.

### Pruning and deleting
- If the service was down at midnight, it prunes at its next start.
- A week begins on Monday. A log counts toward the day of its slot, or of its start if it has none,
  and "newest" goes by start, not by upload. The latest days go by their dates, even if a longer
  grace period has filed a newer log under an earlier one.
- The three counts overlap. Each starts from the newest log, so one log can be the one that's kept
  for its day, its week and its month.
- A log or a new `keep` that arrives while its job is being pruned counts for the rest of that
  night.
- Once a deleted log's file is gone, it no longer counts against its job's room.

### Access and replies
- Everyone on the team can read every log and redefine every job. A key works until it's revoked.
  For a forgotten password, the admin removes the person and adds them again.
- To replace an admin, restart with a new `ADMIN_NAME`. The new admin can remove the earlier ones,
  who can't remove them, and should revoke the keys that they made.
- A machine that uploads to another machine's job gets the same 404 as for a job that doesn't exist.
- Long JSON replies are gzipped for a client that accepts that. Logs are sent uncompressed.

### A full disk, or a long outage
- The service is behind with a job if it's a minute late in recording a missed slot or an incident,
  or hasn't yet recorded that the clock was set back by over a minute. A request to save or show
  that job, its missing slots or its incidents then waits up to three seconds for it to catch up, or
  gets 503 `behind`. So do the lists for all jobs, but other jobs' own routes still work.
- On a full disk, logs can still be listed, downloaded and deleted, but alerts may wait. Catching up
  starts within a minute of there being room.
- The service frees a reserve of its own when the disk fills. If another program takes that too, a
  deletion may get 507, and a restart may exit and say that it needs room.

### A wrong clock
- The missing lists and `overdue` go by the server's clock as it now reads, wherever it has been. If
  it's set back, a missing slot is left out until its grace period is over again. Skipping the slots
  that a job no longer has adds about a second to a list for each half a million.
- A job that's saved while the clock is ahead keeps its old slots, or none if it's new, until that
  time really comes. If its grace period was made longer, the slots that were past the old one at
  that time count as past it from then on.
- A job that's saved while the clock is behind has the new slots and grace period from that time on.
  So a pause or a new expression can drop slots that were really missed, and a longer grace period
  can hold them back.
- Setting the clock back closes no incident, and takes back no alert. The failures that count from
  then on are those after the job's latest outcome at the time that the clock then shows, even if
  the job was resumed at a time that now lies ahead.
- If a midnight passes while the clock is ahead, a log with a wrong start can be kept in place of a
  real one.
- An alert's three days go by the clock, so a jump ahead can give up one that's failing sooner.

### The first start on older data
- If the release didn't remember longer grace periods, the slots that a job had checked are taken as
  past their grace, unless it had checked one that hasn't come.
- If it had no incidents, each unpaused job whose latest outcome is a failure gets an incident for
  that failure, even if others came just before it, or the job has been resumed since.

### The wrapper
- It retries for about a minute if the service is down or busy, or the connection breaks, and says
  nothing if a try succeeds. After that, or at once on a refusal such as 401, 404 or 409, it prints
  the log. Time that a try spends waiting for an answer counts toward that minute, so one that times
  out is usually the last.
- It can't see a proxy pass on bytes that the proxy has already taken in, so that counts as silence.
  Without Linux's /proc, it can't see bytes leave its own machine's buffers either, and it doesn't
  retry an upload that breaks after more than about a minute.
- Between the two ends of a log over 256 MiB, it puts a newline and the line
  `archive-run: N bytes left out`. It prints one line to say so, and if the upload fails, it prints
  that shortened log.
- It outlasts HUP, INT, QUIT, ABRT, USR1, USR2, PIPE, ALRM, TERM, XCPU, XFSZ, VTALRM and PROF. It
  waits for its job and uploads the log, and doesn't pass a signal on. To stop a job, signal the job
  or its process group, as `timeout` does. A signal in the instant before the job starts doesn't
  reach it, and the job may then run as usual.
- It keeps the log under `TMPDIR`. If it can't make a folder there, or the job removes that, the log
  is printed and not uploaded. If the disk fills up, it uploads what fit and says so.
