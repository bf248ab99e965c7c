# Reviews

## 2027-01-07, at 5909eda
Four bugs, and none of them in deleting a log.

**Tried on the built program:** odd expressions, starts, exit codes, headers and cursors; strangers,
and a person who was removed; 300 wrappers at once; a 300 MiB log; a job with 100,000 logs, and one
redefined 4,000 times; 9,998 jobs that miss one slot (each got one incident within 4 s, and one
alert); a receiver that hangs; a deletion during a download, and just before a kill; and a kill
during an upload. No file kept a deleted log's text.

**Tried in scenes,** which run the real `main` on a simulated clock and disk: pruning after the
clock jumps, a kill during an alert's last try, changes of grace period, and a full disk.

### Bugs, worst first
1. **While the disk is full, missed slots aren't reported, and every job looks healthy.** (Scene.)
   - Input: with `ALERT_URL` set, define an `@hourly` job with ten minutes of grace, just after
     09:00. Fill the disk, with `main_host().edit_disk(disk => { disk.free_bytes = 0 })`. The 10:00
     upload gets 507. At 14:35, get `/missing` and `/jobs/backup`.
   - Right answer: the five slots from 10:00 to 14:00, `overdue` true, an incident and an alert, by
     rules 3 and 10 in NOTES.md, which also says that a refused log's slot goes missing. Failing
     that, an error. This is just when every job's runs are being lost.
   - It did: 200 with `"missing":[]`, `overdue` false, `incident` null and no alert, while
     `/healthz` gave 200. Only the service's own log said that the checks were stuck. The slots and
     the alert came once there was room. It's the same with 1 MiB free, and right with 10 MiB.

2. **After one upload while the clock was ahead, pruning removes a job's real newest log.** (Scene.)
   - Input: a job with `0 2 * * *` keeps one day, no weeks and no months. On 1 March, the clocks of
     the server and the machine jump to 1 June, as they would together on one host, and the run of
     06-01T02:00:01 is uploaded. The clocks are corrected. Upload the run of 03-02T02:00:01, and let
     midnight pass. Do the same on 3 March.
   - Right answer: the log of the job's most recent run still downloads, since SPEC.md says that
     pruning never deletes a job's newest log. The service already takes the June run as not having
     happened yet for incidents, and README.md's section on wrong clocks warns of no lost logs.
   - It did: 410 `pruned` for that day's log, on both nights, which left only the June log. An admin
     can't end this by deleting that one, which gets 409 `newest_log`. With two days kept, it takes
     logs on two future days.

3. **A run that's started just after a resume fails with no incident.**
   - Input: `PUT` a paused job with `paused` false, and in the script's next line run
     `archive-run JOB false`. It happened in 10 tries of 10, and with a job that took 3 s to fail.
   - Right answer: an incident, and so an alert. By NOTES.md, a start after the resume counts, and
     by rule 10 no such failure goes without one.
   - It did: with the resume at 14:16:25.10 and the job starting at 14:16:25.11, `last_run` had
     `started_at` 14:16:25.000 and exit code 1, and `incident` was still null 10 s later. A run
     that starts in a later second does open one.

4. **If the service's host is silent, the wrapper waits for many minutes, and not for about one.**
   - Input: `archive-run JOB echo hello`, with `ARCHIVE_URL` at a port that doesn't answer a
     connection, as when its host is off behind a router (here, a listener with a full backlog). Or
     at a service that's frozen by SIGSTOP.
   - Right answer: the log is printed after about a minute, as NOTES.md says for a service that's
     down or busy. Until then nobody is mailed, wrappers pile up, and a line under `flock -n` skips
     its job's next runs.
   - It did: printed the log after 1,004 s for the silent port. For the frozen service, it had
     printed nothing when I stopped it after 18 minutes. A refused connection took 64 s.

### For the owner to decide
These follow the rules as they're written. I tried each, and each could hurt someone.
- A secret in a job's newest log can't be deleted (409). That's the open question in NOTES.md.
- Only an admin deletes a log, but anyone on the team can set `keep` to zeros. All but the job's
  newest log were then gone at midnight.
- A job that skips every other run gets no incident, if its grace period is longer than the time to
  its next run, as the default hour is for a frequent job. `*/30 * * * *`, run only on the hour, had
  seven missing slots, no incident and `overdue` false.
- The wrapper drops output that comes over five seconds after the job ends, and says nothing.
  `bash -c 'exec > >(sleep 7; cat); echo hi'` stored an empty log, though rule 9 says that output
  is stored or printed.
- A job that's defined while the clock is nine days ahead isn't watched once it's corrected: a day
  with no runs left nothing missing. Pausing a job while the clock was behind dropped three real
  misses from the list.
- `0 0 1 * mon` is only due on a Monday the 1st, though cron runs it on either. From 1 March, its
  next slot was in November, so it could stop for eight months unnoticed. It does get a `warning`.
- A job with 100,000 logs has its next run refused, with 507.
- One job's alert can wait for others', though NOTES.md says not. With a receiver that hung on 600
  jobs' alerts, another job's took 25 s. With 300, it went at once.
- A download that had begun before a deletion still got the whole log, 35 s after it.
