# Cron Output Archive

An HTTP service that stores the logs of scheduled jobs, lists the runs that never arrived, and
prunes old logs. SPEC.md describes it, and NOTES.md has its rules.
