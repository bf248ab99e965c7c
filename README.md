# Cron Output Archive

An HTTP service that stores the log of each run of your cron jobs. It matches every run to its slot
in the job's schedule, lists the slots that passed with no run, and prunes old logs each night,
keeping the newest of each recent day, week and month. All times are in UTC.

## Running it
Build it with `stet build`, and start it with the first admin's name and password:

    ADMIN_NAME=admin ADMIN_PASSWORD='a long password' tmp/main

It listens on `HOST` and `PORT` (127.0.0.1:8080), and keeps its data in `DATA` (data/). To serve
other machines, put it behind TLS and list its names in `HOSTS`. Now log in, define a job, and make
a key for the machine that runs it:

    export ARCHIVE_URL=http://127.0.0.1:8080 ARCHIVE_KEY_FILE=$HOME/.archive-key
    token=$(curl -s $ARCHIVE_URL/login --json '{"name": "admin", "password": "a long password"}' |
      sed 's/.*"token":"\([^"]*\)".*/\1/')
    api() { route=$1; shift; curl -s -H "Authorization: Bearer $token" "$ARCHIVE_URL$route" "$@"; }

    api /jobs/backup -X PUT --json '{"machine": "db1", "cron": "0 2 * * *", "grace_seconds": 1800,
      "keep": {"days": 7, "weeks": 4, "months": 12}}'
    (umask 077; api /machines/db1/keys --json '{"password": "a long password"}' |
      sed 's/.*"key":"\([^"]*\)".*/\1/' >$ARCHIVE_KEY_FILE)

On that machine, set the two `ARCHIVE_` variables in the crontab, and put wrapper/archive-run and
the job's name before its command. The wrapper needs only sh and curl. To try it by hand:

    wrapper/archive-run backup echo "all done"
    started_at=$(api /jobs/backup/logs | sed 's/.*"started_at":"\([^"]*\)".*/\1/')
    api /jobs/backup/runs/$started_at/log
    api /missing

## Routes
| Route | Caller | What it does |
|-|-|-|
| `PUT /jobs/:name` | person | Creates or replaces a job: `machine`, `cron`, `keep`, and optionally `grace_seconds` (3600) and `paused` (false) |
| `GET /jobs`, `/jobs/:name` | person | Shows jobs, each with its `next_slot`, and `overdue` if it has missed a slot and filled none since |
| `PUT /jobs/:name/runs/:started_at` | machine | Uploads the body as a run's log, with an optional `?exit_code=` |
| `GET /jobs/:name/runs`, `/jobs/:name/runs/:started_at` | person | Shows the history, including the runs whose logs were pruned |
| `GET /jobs/:name/logs` | person | Lists the runs whose logs are kept |
| `GET /jobs/:name/runs/:started_at/log` | person | Downloads a log, exactly as it was uploaded. A pruned one gets 410 |
| `GET /missing`, `/jobs/:name/missing` | person | Lists the missing slots, or with `?since=` those from that time on |
| `POST /login`, `/logout`, `/password` | person | Logs in with `name` and `password`, logs out, or replaces `password` with `new_password` |
| `GET`, `POST /people`; `DELETE /people/:id` | admin | Lists people, adds one with a `name` and `password`, or removes one |
| `GET`, `POST /machines/:name/keys`; `DELETE …/:id` | admin | Lists a machine's keys, makes one given the admin's `password` and an optional `label`, or revokes one |
| `GET /healthz` | anyone | Says that the service is up |

Times are in RFC 3339. Runs and slots are listed newest first. Each list but that of keys takes
`?limit=` (100, up to 1,000), and has a `next` to pass as `?cursor=`. NOTES.md has the finer rules.

## What's proved, and what isn't
**Proved:**
- The next time after a moment is strictly later, matches every field, and is the first that does.
  Reading the fields from an expression's text is only tested, against another implementation.
- A run is matched to the latest slot at or before its start whose grace period wasn't over, if
  there is one. It fills no other, and a filled slot stays filled.
- A slot is recorded as missing only if it's in the job's schedule, its grace period is over and no
  run has filled it. The check passes over no slot. That it runs on time, and that the lists show
  what it recorded, is only tested.
- A new job has exactly its expression's slots, and redefining a job leaves its past slots alone.
  That its later slots follow the new definition is only tested.
- Given a job's logs from newest to oldest, retention picks the newest one, the newest of each
  retained day, week and month up to the counts, and no others. Which period a time falls in, and
  finding and removing the logs each night, are only tested.
- No job or run is ever removed, and no run is changed.

**Checked on every change:** a job's newest log is never deleted.

**Only tested:** who may call each route, downloads, the wrapper, and that accepted runs survive
crashes, power failures and a full disk. Missing slots and retention are also compared with plain
models.
