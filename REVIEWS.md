# Reviews

## 2027-01-07, at 5909eda
Four bugs, and none of them in deleting a log.

**Tried on the built program:** odd expressions, starts, exit codes, headers and cursors; strangers,
and a person who was removed; 300 wrappers at once; a 300 MiB log; a job with 100,000 logs, and one
redefined 4,000 times; 9,998 jobs that miss one slot (each got one incident within 4 s, and one
alert); a receiver that hangs; a deletion during a download, and just before a kill; and a kill
during an upload. No file kept a deleted log's text.

**Tried in scenes,** which run the real `main` on a simulated clock and disk: pruning after the
clock jumps, a kill during an alert's last try, changes of grace period, and a full disk.

### Bugs, worst first
1. **While the disk is full, missed slots aren't reported, and every job looks healthy.** (Scene.)
   - Input: with `ALERT_URL` set, define an `@hourly` job with ten minutes of grace, just after
     09:00. Fill the disk, with `main_host().edit_disk(disk => { disk.free_bytes = 0 })`. The 10:00
     upload gets 507. At 14:35, get `/missing` and `/jobs/backup`.
   - Right answer: the five slots from 10:00 to 14:00, `overdue` true, an incident and an alert, by
     rules 3 and 10 in NOTES.md, which also says that a refused log's slot goes missing. Failing
     that, an error. This is just when every job's runs are being lost.
   - It did: 200 with `"missing":[]`, `overdue` false, `incident` null and no alert, while
     `/healthz` gave 200. Only the service's own log said that the checks were stuck. The slots and
     the alert came once there was room. It's the same with 1 MiB free, and right with 10 MiB.

2. **After one upload while the clock was ahead, pruning removes a job's real newest log.** (Scene.)
   - Input: a job with `0 2 * * *` keeps one day, no weeks and no months. On 1 March, the clocks of
     the server and the machine jump to 1 June, as they would together on one host, and the run of
     06-01T02:00:01 is uploaded. The clocks are corrected. Upload the run of 03-02T02:00:01, and let
     midnight pass. Do the same on 3 March.
   - Right answer: the log of the job's most recent run still downloads, since SPEC.md says that
     pruning never deletes a job's newest log. The service already takes the June run as not having
     happened yet for incidents, and README.md's section on wrong clocks warns of no lost logs.
   - It did: 410 `pruned` for that day's log, on both nights, which left only the June log. An admin
     can't end this by deleting that one, which gets 409 `newest_log`. With two days kept, it takes
     logs on two future days.

3. **A run that's started just after a resume fails with no incident.**
   - Input: `PUT` a paused job with `paused` false, and in the script's next line run
     `archive-run JOB false`. It happened in 10 tries of 10, and with a job that took 3 s to fail.
   - Right answer: an incident, and so an alert. By NOTES.md, a start after the resume counts, and
     by rule 10 no such failure goes without one.
   - It did: with the resume at 14:16:25.10 and the job starting at 14:16:25.11, `last_run` had
     `started_at` 14:16:25.000 and exit code 1, and `incident` was still null 10 s later. A run
     that starts in a later second does open one.

4. **If the service's host is silent, the wrapper waits for many minutes, and not for about one.**
   - Input: `archive-run JOB echo hello`, with `ARCHIVE_URL` at a port that doesn't answer a
     connection, as when its host is off behind a router (here, a listener with a full backlog). Or
     at a service that's frozen by SIGSTOP.
   - Right answer: the log is printed after about a minute, as NOTES.md says for a service that's
     down or busy. Until then nobody is mailed, wrappers pile up, and a line under `flock -n` skips
     its job's next runs.
   - It did: printed the log after 1,004 s for the silent port. For the frozen service, it had
     printed nothing when I stopped it after 18 minutes. A refused connection took 64 s.

### For the owner to decide
These follow the rules as they're written. I tried each, and each could hurt someone.
- A secret in a job's newest log can't be deleted (409). That's the open question in NOTES.md.
- Only an admin deletes a log, but anyone on the team can set `keep` to zeros. All but the job's
  newest log were then gone at midnight.
- A job that skips every other run gets no incident, if its grace period is longer than the time to
  its next run, as the default hour is for a frequent job. `*/30 * * * *`, run only on the hour, had
  seven missing slots, no incident and `overdue` false.
- The wrapper drops output that comes over five seconds after the job ends, and says nothing.
  `bash -c 'exec > >(sleep 7; cat); echo hi'` stored an empty log, though rule 9 says that output
  is stored or printed.
- A job that's defined while the clock is nine days ahead isn't watched once it's corrected: a day
  with no runs left nothing missing. Pausing a job while the clock was behind dropped three real
  misses from the list.
- `0 0 1 * mon` is only due on a Monday the 1st, though cron runs it on either. From 1 March, its
  next slot was in November, so it could stop for eight months unnoticed. It does get a `warning`.
- A job with 100,000 logs has its next run refused, with 507.
- One job's alert can wait for others', though NOTES.md says not. With a receiver that hung on 600
  jobs' alerts, another job's took 25 s. With 300, it went at once.
- A download that had begun before a deletion still got the whole log, 35 s after it.

## 2027-01-07, at 938cae6
Five more bugs, of which the last three are small. The four above are still open.

**Tried on the built program,** with the clock that it reads shifted, and found right:
- A midnight with 193,000 logs and 300 wrappers uploading, and a week's outage with 1.4 million
  missed slots, which were all checked in 30 s.
- Twelve callers at once, through 19 stops and kills and a clock that jumped both ways. Every
  accepted run stayed, no deleted log came back, and all 1,843 alerts arrived in order.
- Data written by two older builds (7e38cba, 19188be), and going back to those, which is refused.
- A log's file cut short, changed or removed (503), a damaged store, linked folders, a second server
  on the same data, and gzipped, partial and repeated uploads.
- Alerts over TLS, to addresses with queries and final slashes, to receivers that answer oddly, and
  with a SIGTERM or a timeout around the last try.
- The wrapper under bash, inside itself, with closed streams, and with a file size limit.

### Bugs, worst first
1. **After a clock that was ahead is corrected, a job can fail or stop with no incident.**
   - Input: with `ALERT_URL` set, define two `@hourly` jobs with ten minutes of grace, just after
     09:00. The clocks of the server and the machine go ahead, and each job uploads successes from
     12:00:01, 13:00:01 and 14:00:01. The clocks are corrected, to 11:30. One job then stops. The
     other exits with 1 at each of those three times, since cron starts it in the same second.
   - Right answer: an incident and an alert for each. README.md says "Once the clock is corrected, a
     new miss or a failed run opens one as usual", and that the missing lists and `overdue` are then
     correct. Rule 2 in NOTES.md, and identifying a run by its start, pull the other way.
   - It did: refused the three failed runs with 409 `run_exists`, so their logs weren't stored. At
     14:30 both jobs had `incident` null, `overdue` false and nothing missing from 12:00 on, and
     there was no alert.

2. **If a job is stopped with QUIT or USR1, its output is neither stored nor printed.**
   - Input: `timeout -s QUIT 1 archive-run JOB sh -c 'echo hi; sleep 4'`, as one would to get a
     hung Java or Go job's stack dump. Or the same with `-s USR1`.
   - Right answer: a run with the log `hi`, or else that log printed, by rule 9. NOTES.md says to
     stop a job by signaling its process group, as `timeout` does, and with TERM or INT that works.
   - It did: made no run and printed nothing. The log was left behind under `TMPDIR`. It's the same
     when `timeout -k` goes on to KILL, which NOTES.md doesn't warn of.

3. **A longer grace period that's saved just after an outage hides slots that were already missed.**
   - Input: define 100 jobs with `* * * * *` and ten minutes of grace. Stop the service for a week,
     and start it at 03-08T09:00. Five seconds later, give the last job a day's grace.
   - Right answer: its slots up to 03-08T08:50 are missing, as the other jobs' are. README.md says
     "When a job is saved, a grace period that's over stays so", and by rule 3 each is reported.
   - It did: 45 s later, with the backlog done, that job's latest missing slot was 03-07T09:00. So
     1,430 were left out. A daily job that got the same change at the same time kept all of its own.

4. **README.md's commands show the wrong log, and then delete it.**
   - Input: give `backup` three nights' logs, and a fourth that says `all done`. Run the two lines
     with `started_at` under "To try it by hand", and then the line under "Deleting a log".
   - Right answer: `all done`, the log of the run just made, and then 409 `newest_log`.
   - It did: printed the oldest log, and then deleted that one for good.

5. **Every restart warns that the admin doesn't work.**
   - Input: start the service as README.md says, stop it, and start it the same way.
   - Right answer: no warning, since the admin works. The build at 7e38cba gives none.
   - It did: logged "WARNING: no working admin has the admin's name. … To add an admin, give a new
     name". Someone who follows that adds an admin who outranks the real one, and a start where the
     admin really has been removed can't be told from any other.

### For the owner to decide
I tried each of these, and each could hurt someone.
- Pruning can remove the log that an open incident points to. With `*/5 * * * *`, and failures at
  23:50 and 23:55, the 23:50 log that the alert names got 410 `pruned` just after midnight.
- Two runs that start in one second are one run. After `archive-run JOB echo step1`, a second step
  on the next line that exited with 1 got 409. Its log was printed, and the job showed a success.
- Restoring a copy of the data folder brings back a deleted log. The audit line names the job but
  not the run (`on JOB -`), so it doesn't say which log to delete again.
- Behind a proxy, with only `HOSTS` set as README.md says, a stranger who keeps guessing the admin's
  password keeps the admin out (429, in five tries of five). The service's log asks for
  `STET_BEHIND_PROXY`, which README.md doesn't mention.
- A job's uploads wait while its pruned files are freed. With 193,000 logs across 300 jobs, some got
  503, and the slowest took 38 s. The wrapper's retries stored them all, but a client without any
  would lose its midnight run.
