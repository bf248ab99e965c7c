# Cron Output Archive

An HTTP service that stores the log of each run of your cron jobs. It matches every run to its slot
in the job's schedule, lists the slots that passed with no run, and prunes old logs each night,
keeping the newest of each recent day, week and month. It tells you once when a job breaks, and once
when it recovers. All times are in UTC.

## Running it
Build it with `stet build`, and start it with the first admin's name and password:

    ADMIN_NAME=admin ADMIN_PASSWORD='a long password' tmp/main

It listens on `HOST` and `PORT` (127.0.0.1:8080), and keeps its data in `DATA` (data/). To serve
other machines, put it behind TLS and list its names in `HOSTS`. If you copy the program, copy the
`stet-tls-…` file that's beside it too, since it won't start without that. Now log in, define a job,
and make a key for the machine that runs it:

    export ARCHIVE_URL=http://127.0.0.1:8080 ARCHIVE_KEY_FILE=$HOME/.archive-key
    token=$(curl -s $ARCHIVE_URL/login --json '{"name": "admin", "password": "a long password"}' |
      sed 's/.*"token":"\([^"]*\)".*/\1/')
    api() { route=$1; shift; curl -s -H "Authorization: Bearer $token" "$ARCHIVE_URL$route" "$@"; }

    api /jobs/backup -X PUT --json '{"machine": "db1", "cron": "0 2 * * *", "grace_seconds": 1800,
      "keep": {"days": 7, "weeks": 4, "months": 12}}'
    (umask 077; api /machines/db1/keys --json '{"password": "a long password"}' |
      sed 's/.*"key":"\([^"]*\)".*/\1/' >$ARCHIVE_KEY_FILE)

On that machine, set the two `ARCHIVE_` variables in the crontab, and put wrapper/archive-run and
the job's name before its command. It runs one command, so put a pipeline in `sh -c '…'`. It needs
only curl, /dev/fd and the usual Unix tools, and prints any log that it can't upload, for cron to
mail. Of a log over 256 MiB, it keeps the first and last 100 MiB. A job with no room left (64 GiB or
100,000 kept logs) still has its runs refused, so their slots go missing. To try it by hand:

    wrapper/archive-run backup echo "all done"
    started_at=$(api '/jobs/backup/logs?limit=1' | sed 's/.*"started_at":"\([^"]*\)".*/\1/')
    api /jobs/backup/runs/$started_at/log
    api /missing

If nothing answers, the wrapper prints the log within three minutes of the job's end. It doesn't cut
off an upload that's moving, though the service allows an hour for one. **It gives up after 80
seconds with no sign of movement,** and it can't see a proxy pass on bytes that it has already taken
in. Without Linux's /proc, it can't see bytes leave its own machine's buffers either, and it doesn't
retry an upload that breaks after more than about a minute.

A job that's stopped with a signal such as TERM or QUIT, as by `timeout`, still has its log stored.
**The wrapper can't outlast KILL,** as from `timeout -k`, and doesn't outlast rare signals such as
SEGV or PWR. The log is then neither stored nor printed, but is left in a folder under `TMPDIR`.

## Incidents and alerts
An incident opens when a job's latest outcome is a missed slot, or a run whose exit code isn't 0.
It stays open through further failures, and closes when a success becomes the latest outcome or the
job is paused. If you set `ALERT_URL` to an http or https address, each opening and closing is
posted there:

    {"id": "…", "event": "opened", "machine": "db1",
     "text": "Job backup on db1 missed its run at 2027-03-01T02:00:00.000Z.",
     "incident": {"id": "…", "job": "backup", "opened_at": "2027-03-01T02:30:00.004Z",
       "cause": "missed", "since": "2027-03-01T02:00:00.000Z", "exit_code": null,
       "closed_at": null, "closed_by": null}}

`event` is `opened` or `closed`, `cause` is `missed` or `failed`, and `closed_by` is `run` or
`pause`. An alert is tried until it gets a 2xx, for up to three days, and a job's alerts go in
order. One can arrive twice, as when the reply is lost, so use its `id` to drop a repeat. An invalid
address stops the start. Without one, incidents still work, and no alerts are saved up.

## Deleting a log
If a log holds something that it shouldn't, an admin can delete it:

    api /jobs/backup/runs/$started_at/log -X DELETE

Its run stays in the history, with `log_kept` false, and its file is gone within a few minutes.
**A job's newest log can't be deleted,** and gets 409 `newest_log`. That's the one with the latest
start, even if a wrong clock put it in the future. Run the job again first, or wait for its next
run. Change a leaked password anyway: the log may have been downloaded or backed up, a download that
has begun isn't cut off, and the run's checksum lets someone test guesses at the log.

## Routes
| Route | Caller | What it does |
|-|-|-|
| `PUT /jobs/:name` | person | Creates or replaces a job: `machine`, `cron`, `keep`, and optionally `grace_seconds` (3600) and `paused` (false) |
| `GET /jobs`, `/jobs/:name` | person | Shows jobs, each with its `next_slot`, its open `incident`, its `last_run`, and `overdue` if it has missed a slot and filled none since |
| `PUT /jobs/:name/runs/:started_at` | machine | Uploads the body as a run's log, with an optional `?exit_code=` |
| `GET /jobs/:name/runs`, `/jobs/:name/runs/:started_at` | person | Shows the history, including the runs whose logs were pruned or deleted |
| `GET /jobs/:name/logs` | person | Lists the runs whose logs are kept |
| `GET /jobs/:name/runs/:started_at/log` | person | Downloads a log, exactly as it was uploaded. One that's gone gets 410 `pruned` or `deleted` |
| `DELETE /jobs/:name/runs/:started_at/log` | admin | Deletes a log for good, unless it's the job's newest. Answers 204, even if it was already gone |
| `GET /missing`, `/jobs/:name/missing` | person | Lists the missing slots, or with `?since=` those from that time on |
| `GET /incidents`, `/jobs/:name/incidents` | person | Lists incidents, most recently opened first, or with `?open=true` just the open ones |
| `POST /login`, `/logout`, `/password` | person | Logs in with `name` and `password`, logs out, or replaces `password` with `new_password` |
| `GET`, `POST /people`; `DELETE /people/:id` | admin | Lists people, adds one with a `name` and `password`, or removes one |
| `GET`, `POST /machines/:name/keys`; `DELETE …/:id` | admin | Lists a machine's keys, makes one given the admin's `password` and an optional `label`, or revokes one |
| `GET /healthz` | anyone | Says that the service is up, and isn't behind in recording missed slots |

Times are in RFC 3339. Runs and slots are listed newest first. Each list but that of keys takes
`?limit=` (100, up to 1,000), and has a `next` to pass as `?cursor=`. NOTES.md has the finer rules.

## If the disk fills up
Uploads get 507, and missed slots can't be recorded. From a minute after such a slot's grace period
ends, `/healthz` gives 503, and the routes that show jobs, missing slots or incidents give 503
`behind`. You can still list, download and delete logs. Once there's room, the service catches up by
itself, starting within a minute. It gives the same 503s while it catches up after a long outage.

**Alerts may wait until there's room, and none says that the disk is full,** so have something else
watch `/healthz`. The service frees a reserve of its own when the disk fills. If another program
takes that too, a deletion may get 507, and a restart may exit and say that it needs room.

## If the server's clock is wrong
Once the clock is corrected, so are the missing lists and `overdue`. The limit is that the service
can't tell which time was right, so **saving a job counts from the time that the clock then shows,**
and replaces whatever the job had after that time.
- If you save a job while the clock is ahead, it keeps its old slots (or none, if it's new) until
  that time really comes. If you made its grace period longer, the slots that were past the old one
  at that time count as past it from then on. Save the job again once the clock is right.
- If you save a job while the clock is behind, its slots and grace period from that time on are the
  new ones. So a pause or a new expression can drop slots that were really missed, and a longer
  grace period can hold them back.

**A run that was uploaded while the clock was ahead still fills its slot.** If the job misses that
slot when it really comes, there's no incident, and a real run in the very same second gets 409.

Slots that a wrong clock passed stay in the store, and the lists skip those that the job no longer
has. That adds about a second for each half a million.

**Pruning leaves alone a log whose start is over five minutes ahead of the clock,** and prunes the
others as if it weren't there. Until its time comes, such a log takes up room, and the last of them
can't be deleted. After that it's a log like any other, so it can be kept in place of a real one. So
can a log at a midnight that passes while the clock is still ahead.

**An incident that a wrong clock opened may stay open until the job's next success,** and its alert
isn't taken back. Once the clock is corrected, a new miss or a failed run opens one as usual.
- Setting the clock back closes no incident, and opens none for a failure that had come by the time
  that it then shows. So a failure that the wrong clock had hidden, behind a run or a resume with a
  wrong time, gets none, though the next one does.
- A run that's over five minutes ahead of the clock isn't an outcome until its time comes, though
  it's still the job's `last_run`.
- An alert's three days go by the clock, so a jump ahead can give up one that's failing sooner.

## What's proved, and what isn't
The proofs take the word of Stet's libraries for the store and the calendar, and have three limits:
- They cover what a change saves, not that it can be saved, as it can't on a full disk.
- Times are those of the server's clock, even if that's wrong.
- A run's start is the time that its upload gives, which the wrapper rounds down to the second.

**Proved of schedules:**
- An expression that's accepted matches just the minutes that all five of its fields list. Reading
  one item of a list, such as `mon-fri` or `*/5`, the shorthands, and which expressions are accepted
  are only tested, partly against another implementation.
- The next time after a moment is strictly later, matches the expression, and is the first that
  does.
- A new or redefined job has the definition that it was given, and from then on has exactly that
  expression's slots, or none if it's paused. No change adds or drops a slot whose time has come.

**Proved of runs and slots:**
- Recording a run accepts every new run of a job, and stores its exit code and its log. A repeat
  changes nothing, and a different log for the same start is refused. That a valid upload gets that
  far, and is then saved, is only tested.
- No job or run is ever removed, and no run is changed.
- A run is matched to the latest slot at or before its start, if it started within the grace period
  that the job has when the log arrives. It fills no other, and a filled slot stays filled.
- A slot is recorded as missing only if it's in the job's schedule, its grace period is over and no
  run has filled it.
- Whatever the clock has done, a slot that's recorded as missing counts as missing exactly while
  it's in its job's schedule and its grace period is over. A job is only overdue if it has such a
  slot. That the routes show these, going by the server's time, is only tested.
- When a job is saved, a grace period that's over stays so, and any other lasts as long as the new
  definition says.
- Each slot is due to be checked by the end of its grace period, and the checks skip none. Starting
  from an empty store, every checked slot is recorded as filled or missing. That a check runs when
  it's due is only tested.
- Starting from an empty store, a job counts as behind if it has a slot whose grace period ended two
  minutes ago, and that isn't recorded as filled or missing. Finding such jobs among the others,
  that the routes and `/healthz` then give 503, and that they otherwise don't, are only tested. So
  is being behind with an incident after the clock is set back.

**Proved of incidents and alerts:**
- Starting from no incidents, a job never has two that are open, and a paused job has none.
- An incident is never removed, and its only change is to close, once.
- An incident only opens for a missing slot or a failed run that no run has followed. That it's the
  first of several slots, or the latest failure in older data, is only tested.
- Such a failure gets an incident as it's saved, unless its job is paused or has one open. A missed
  slot may wait for an earlier one to be checked.
- After a resume, the slots that count are the later ones. The runs that count are those that start
  in the resume's second or later, and after each run that the job already had, leaving out any that
  was over five minutes ahead.
- Which failures count also changes if the clock is set back. Telling whether it has been, and which
  failures then get incidents, are only tested.
- An incident only closes when its job is paused, or a success is uploaded that's the latest
  outcome. Either always closes it.
- While alerts are on, each opening and closing saves exactly one in the same change, and nothing
  else saves one. A saved alert is never changed. That `ALERT_URL` turns them on, what they say, and
  that a job's are sent oldest first and kept until they're delivered or given up are only tested.

**Proved of pruning:**
- Each log is filed under its run's slot, or under its start if it has none, and stays so.
- Retention keeps every log that starts over five minutes ahead of the clock. Of a job's others, it
  keeps the newest, and the newest of each of the latest days, weeks and months that have one, up to
  the job's counts. No change, by any route or background job, removes a log that it keeps, unless
  it records the log as deleted.
- No change removes a log without leaving the job a newer one. Unless the log is recorded as
  deleted, that newer one is at most five minutes ahead of the clock.
- A night begins with every job. Each batch removes some of one job's other logs, and doesn't change
  which are to be kept. The job's night only ends when exactly those are left, going by its logs,
  its counts and the clock at the last batch. That nights begin at midnight, that the batches are
  run, and that the files are freed are only tested.

**Proved of deleting:**
- Deleting removes any kept log but the one with its job's latest start, and records it as deleted.
  If the log is already gone, or the deletion is refused, nothing changes.
- That record stays, and no change brings back a deleted or a pruned log.
- A change that deletes a log changes no other log, and no job, run, slot, incident or alert.
- Looking up a log to download refuses a deleted one, and finds any that's kept. That the routes use
  these, which errors they give, and that the file and its room are freed are only tested.

**Proved of access:**
- Every route but `POST /login` and `GET /healthz` needs a credential. Which routes take a person's,
  an admin's or a machine's is only tested.
- A run is only recorded after a check that the caller's key is that of the job's machine, and that
  the start is from 1970 to five minutes ahead. That check refuses nothing else, and refuses another
  machine's job just as it does one that doesn't exist. That it's given the server's time, and is
  made again when a slow upload is saved, is only tested.

**Checked on every change:** there are at most 10,000 jobs, and only an admin deletes a log. Anyone
on the team can still lower a job's `keep`, and so have all but its newest log pruned at midnight.

**Only tested:**
- Reading requests and writing replies, including the lists of runs, logs, missing slots and
  incidents, `overdue`, `last_run` and downloads.
- That the wrapper stores or prints all that a job writes, or both ends of a log over 256 MiB, and
  that it retries when a connection breaks. It drops output that comes over five seconds after the
  job ends. Its tests need python3.
- How long the wrapper waits for a service that's silent or slow. `stet test --scripts` tries that
  at ten times the speed, and slow/waits.sh in real time.
- That the slots which a longer grace period had left listed in older data stay listed.
- That a removed person loses access, and that the latest admin can remove the earlier ones.
- That no reply tells another machine or a stranger that a job or a run exists.
- That accepted runs and midnight's work survive crashes, power failures, and a full or failing
  disk. `stet test --thorough` tries every single fault that the simulator has for those scenes, and
  a sample of crashes together with a full or failing disk.
- That deletions, incidents and alerts survive those too, and that alerts survive a receiver that
  fails. Of those scenes' faults, it tries a sample.
- That no alert holds any of a log, and that the path of `ALERT_URL` isn't logged.

Missing slots, incidents and pruning are also compared with plain models, with late uploads, with
grace periods and counts that change along the way, and with a clock that jumps. Pruning's model has
deletions too.
