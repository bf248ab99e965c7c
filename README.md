# Cron Output Archive

This HTTP service stores the log of each run of your cron jobs, and tells you when a job fails or
quietly stops running.

You give it each job's cron expression, and every time at which the job is due is a **slot**. A
small wrapper uploads the job's log after each run, and that fills the run's slot. A slot that's
still empty when its **grace period** ends is **missing**. That period begins at the slot, so it
should cover the job's running time. A missing slot or a failed run opens an **incident**.

At midnight, the service **prunes** old logs. It keeps a job's newest, and the newest of each recent
day, week and month, up to the counts in the job's `keep`. The runs stay in the history. All times
are in UTC, including those of cron expressions.

## Archiving a job
Build the service with `stet build`, and start it with the first admin's name and password:

```sh
ADMIN_NAME=admin ADMIN_PASSWORD='a long password' tmp/main &
```

It listens on `HOST` and `PORT` (127.0.0.1:8080), and keeps its data in `DATA` (data/). Once it says
that it's ready, log in:

```sh
export ARCHIVE_URL=http://127.0.0.1:8080 ARCHIVE_KEY_FILE="$HOME/.archive-key"
field() { sed "s/.*\"$1\":\"\([^\"]*\)\".*/\1/"; }
token=$(curl -s $ARCHIVE_URL/login --json '{"name": "admin", "password": "a long password"}' |
  field token)
api() { route=$1; shift; curl -s -H "Authorization: Bearer $token" "$ARCHIVE_URL$route" "$@"; }
```

Define a job that's due at 02:00 with half an hour of grace, and make a key for its machine:

```sh
api /jobs/backup -X PUT --json '{"machine": "db1", "cron": "0 2 * * *", "grace_seconds": 1800,
  "keep": {"days": 7, "weeks": 4, "months": 12}}'
(umask 077; api /machines/db1/keys --json '{"password": "a long password"}' |
  field key >"$ARCHIVE_KEY_FILE")
```

Run the job through the wrapper, download its log, and list the missing slots:

```sh
wrapper/archive-run backup echo "all done"
started_at=$(api '/jobs/backup/logs?limit=1' | field started_at)
api /jobs/backup/runs/$started_at/log
api /missing
```

To use it from cron, copy wrapper/archive-run and the key to the job's machine, and set the two
`ARCHIVE_` variables in the crontab. Then put the wrapper and the job's name before the job's
command, as above. It runs one command, so put a pipeline in `sh -c '…'`. It needs only curl,
/dev/fd and the usual Unix tools, and it prints any log that it can't upload, for cron to mail.

To serve other machines, put the service behind TLS and list its names in `HOSTS`. If you copy the
program, also copy the `stet-tls-…` file that's beside it.

## Incidents and alerts
An incident opens when a job's latest outcome is a missed slot, or a run whose exit code isn't 0.
It stays open through further failures, and closes when a success becomes the latest outcome or the
job is paused. If you set `ALERT_URL` to an http or https address, each opening and closing is
posted there:

```json
{"id": "…", "event": "opened", "machine": "db1",
 "text": "Job backup on db1 missed its run at 2027-03-01T02:00:00.000Z.",
 "incident": {"id": "…", "job": "backup", "opened_at": "2027-03-01T02:30:00.004Z",
   "cause": "missed", "since": "2027-03-01T02:00:00.000Z", "exit_code": null,
   "closed_at": null, "closed_by": null}}
```

`event` is `opened` or `closed`, `cause` is `missed` or `failed`, and `closed_by` is `run` or
`pause`. An alert is tried for up to three days, until it gets a 2xx, and a job's alerts go in
order. One can arrive twice, so use its `id` to drop a repeat.

## Deleting a log
If a log holds a secret, an admin can delete it. A job's newest log can't be deleted, so this runs
the job again, and then deletes the earlier log:

```sh
sleep 1; wrapper/archive-run backup echo "all done again"
api /jobs/backup/runs/$started_at/log -X DELETE
```

The run stays in the history, with `log_kept` false, and the file is gone within a few minutes.

## Routes
| Route | Caller | What it does |
|-|-|-|
| `PUT /jobs/:name` | person | Creates or replaces a job: `machine`, `cron`, `keep`, and optionally `grace_seconds` (3600) and `paused` (false) |
| `GET /jobs`, `/jobs/:name` | person | Shows jobs, each with its `next_slot`, its open `incident`, its `last_run`, and `overdue` if it has missed a slot and filled none since |
| `PUT /jobs/:name/runs/:started_at` | machine | Uploads the body as a run's log, with an optional `?exit_code=` |
| `GET /jobs/:name/runs`, `/jobs/:name/runs/:started_at` | person | Shows the history of runs |
| `GET /jobs/:name/logs` | person | Lists the runs whose logs are kept |
| `GET /jobs/:name/runs/:started_at/log` | person | Downloads a log. One that's gone gets 410 `pruned` or `deleted` |
| `DELETE /jobs/:name/runs/:started_at/log` | admin | Deletes a log, and answers 204 even if it was already gone. A job's newest gets 409 `newest_log` |
| `GET /missing`, `/jobs/:name/missing` | person | Lists the missing slots, or with `?since=` those from that time on |
| `GET /incidents`, `/jobs/:name/incidents` | person | Lists incidents, or with `?open=true` just the open ones |
| `POST /login`, `/logout`, `/password` | person | Logs in with `name` and `password`, logs out, or replaces `password` with `new_password` |
| `GET`, `POST /people`; `DELETE /people/:id` | admin | Lists people, adds one with a `name` and `password`, or removes one |
| `GET`, `POST /machines/:name/keys`; `DELETE …/:id` | admin | Lists a machine's keys, makes one given the admin's `password` and an optional `label`, or revokes one |
| `GET /healthz` | anyone | Says that the service is up, and isn't behind in recording missed slots |

Times are in RFC 3339. Runs, slots and incidents are listed newest first. Each list but that of keys
takes `?limit=` (100, up to 1,000), and has a `next` to pass as `?cursor=`.

## Limits
NOTES.md has the finer rules behind these.

**Running the service**
- Behind a proxy, set `STET_BEHIND_PROXY` to `https` or `http`, as clients reach the proxy.
  Otherwise a stranger's guesses at the password can keep the admin out.
- A restart with the same `ADMIN_NAME` warns that there's no working admin, though there is.
- Data from any earlier release opens, but going back to an earlier release takes a backup.
- On a full disk, uploads get 507, and missed slots can't be recorded. `/healthz` and the routes
  that would show those then give 503 until there's room and the service has caught up. No alert
  says so, so have something else watch `/healthz`.

**Jobs and logs**
- There can be 10,000 jobs, each with 100,000 kept logs or 64 GiB. A job with no room left has its
  runs refused, so their slots go missing.
- A job that skips every other run gets no incident if its grace period is longer than the gap
  between its runs.
- Pruning can remove the log of the run that opened an incident.
- Anyone on the team can lower a job's `keep`, and so have all but its newest log pruned.
- Restoring a copy of the data brings back a deleted log. A download that has begun isn't cut off,
  and the run's checksum lets someone test guesses at the log. So change a leaked password anyway.

**The wrapper**
- A job can have only one run in each second through the wrapper.
- Of a log over 256 MiB, it keeps the first and last 100 MiB. It drops output that comes over five
  seconds after the job ends.
- It gives up on an upload after 80 seconds with no sign of movement, so if nothing answers, it
  prints the log within three minutes. The service allows an hour for an upload that's moving.
- It outlasts TERM, QUIT and the like, but not KILL or rare signals such as SEGV. The log is then
  neither stored nor printed, but is left in a folder under `TMPDIR`.

**If the server's clock is wrong**
- Saving a job counts from the time that the clock shows, and replaces whatever the job had after
  that time. That can drop real misses, or put off the job's slots, so save it again once the clock
  is right.
- A run that was uploaded while the clock was ahead still fills its slot, and hides a real miss
  there. Its log takes up room until its time comes, and can then be kept in place of a real one.
- An incident that a wrong clock opened may stay open until the job's next success. A failure that
  it hid gets no incident, though the next one does.

## What's proved, and what's only tested
The proofs take the word of Stet's libraries for the store and the calendar. They cover what a
change saves, and not that it can be saved. They go by the server's clock, even if that's wrong, and
by the start that an upload gives. A run is "from the future" if that's over five minutes ahead.

**These are proved:**
- **Schedules.** The next time after a moment is the first that's strictly later and matches all
  five fields. From when a job is saved, it has exactly its expression's slots, or none if it's
  paused. No change adds or drops a slot whose time has come.
- **Runs.** Recording a run accepts every new one, and stores its exit code and its log. A repeat
  changes nothing, and a different log for the same start is refused. No job or run is ever removed,
  and no run is changed.
- **Slots.** A run fills the latest slot at or before its start, if it started within the grace
  period, and fills no other. A filled slot stays filled. A slot is recorded as missing, or counts
  as missing, only if it's in the schedule, its grace period is over and no run has filled it.
  Saving a job doesn't take back a grace period that's over.
- **Checks of slots.** Each slot is due to be checked by the end of its grace period, and the checks
  skip none. Starting from an empty store, every checked slot is recorded as filled or missing, and
  a job counts as behind if a slot is still unrecorded two minutes after its grace period.
- **Incidents.** One only opens for a missing slot or a failed run that no run has followed. If such
  a failure counts, it gets one as it's saved, unless its job is paused or has one open, though a
  missed slot may wait for an earlier one's check. Only a resume, or a clock that's set back,
  changes which failures count. An incident closes exactly when its job is paused, or a success is
  uploaded that's the latest outcome. It's never removed or otherwise changed. Starting from no
  incidents, a job never has two that are open.
- **Alerts.** While alerts are on, each opening and closing saves exactly one in the same change.
  Nothing else saves one, and none is changed.
- **Pruning.** Retention keeps any log from the future. Of a job's others, it keeps the newest, and
  the newest of each of the latest days, weeks and months that have one, up to the job's counts.
  Only a deletion removes one of those. A night begins with every job, and a job's night only ends
  when exactly those logs are left.
- **Deleting.** It removes any kept log but its job's newest, and changes no other log, and no job,
  run, slot, incident or alert. No change brings back a deleted or pruned log, and looking up a
  deleted one to download is refused.
- **Access.** Every route but `POST /login` and `GET /healthz` needs a credential. A run is only
  recorded after a check that the caller's key is that of the job's machine, and that its start is
  neither before 1970 nor from the future.

**Two rules are checked on every change:** there are at most 10,000 jobs, and only an admin deletes
a log.

**The rest is only tested,** and that includes these:
- Tests cover which expressions are accepted, and how shorthands and items such as `mon-fri` are
  read.
- They cover requests and replies: that the routes use the proved code with the server's time, what
  the lists and `overdue` show, when there's a 503, and which kind of caller each route takes.
- They cover the background work: that checks and pruning run on time, that files are freed, and
  that alerts are sent in order and hold none of a log.
- They cover which of several missed slots an incident names, which failures count once the clock is
  set back, and the upgrades of older data.
- They try uploads, pruning, deletions, incidents and alerts with simulated crashes, power failures,
  and a full or failing disk.
- They compare missing slots, incidents and pruning with plain models, under a clock that jumps.
- The scripts in test/ try the wrapper and this page's examples, and need python3. They time the
  wrapper's waits at ten times the speed, and slow/waits.sh does that in real time.
