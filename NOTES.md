# Notes

## Open questions about the spec
1. **Both day fields.** The spec says that a slot "matches every field", so `0 0 13 * fri` is due
   only on Friday the 13th. Most cron daemons run that line on every 13th *and* every Friday. The
   service follows the spec, so it wouldn't miss those other runs if they stopped. Such a job is
   accepted with a `warning`. Should it follow the daemons instead?
2. **Time zones.** The spec names none, so expressions, days, weeks and months are all in UTC. Do
   any of the machines run cron in local time?
3. **Which days are "recent".** They're the latest days that have a log, not the latest on the
   calendar, so a job that stops doesn't lose its history. The same goes for weeks and months.
4. **Days, "then" weeks, "then" months.** Each count starts from the newest log, so one log can be
   the one that's kept for its day, its week and its month. Should the weeks begin only where the
   kept days end?

## Rules that must always hold
1. The next slot after a moment is strictly later than it and matches every field of the
   expression, and no slot is skipped.
2. A run fills at most one slot, and a slot that was filled stays filled.
3. A slot is reported missing only after its grace period has passed with no run matched to it, and
   every such slot is reported.
4. Pruning keeps exactly the newest log of each retained day, week and month, up to the job's
   counts.
5. A job's newest log is never deleted.
6. A run that was accepted stays in the history, even after its log is pruned.
7. Only a job's own machine can upload its runs, and only the team's people can read them.
