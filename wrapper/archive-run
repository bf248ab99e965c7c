#!/bin/sh
# Usage: archive-run JOB COMMAND [ARGUMENT...]
#
# Runs the command, uploads what it printed as a run of JOB, and exits with the command's status.
# ARCHIVE_URL is the service's address, and ARCHIVE_KEY_FILE is a file with this machine's key.
# If the upload fails, the log is printed instead, so that cron mails it.
set -e

if [ $# -lt 2 ]; then
  echo "usage: archive-run JOB COMMAND [ARGUMENT...]" >&2
  exit 2
fi

job=$1
shift
started_at=$(date -u +%Y-%m-%dT%H:%M:%SZ)
log=$(mktemp) || exec "$@"  # With nowhere to keep its log, the job still runs.
trap 'rm -f "$log"' EXIT

status=0
("$@") >"$log" 2>&1 || status=$?

# The settings are read only now, so that a mistake in them doesn't keep the job from running. The
# key goes through a pipe, since other users can see a command's arguments.
upload() {
  key=$(cat "$ARCHIVE_KEY_FILE") || return
  printf 'Authorization: Bearer %s\n' "$key" |
    curl --silent --show-error --fail --retry 6 --retry-connrefused --max-time 3600 \
      --header @- --upload-file "$log" --output /dev/null \
      "$ARCHIVE_URL/jobs/$job/runs/$started_at?exit_code=$status"
}

if ! upload; then
  echo "archive-run: couldn't upload this log of $job, which started at $started_at:" >&2
  cat "$log" >&2
fi

exit "$status"
