#!/bin/sh
# Usage: archive-run JOB COMMAND [ARGUMENT...]
#
# Runs the command, uploads what it printed as a run of JOB, and exits with the command's status.
# ARCHIVE_URL is the service's address, and ARCHIVE_KEY_FILE is a file with this machine's key.
# If the upload fails, the log is printed instead, so that cron mails it.
set -e

if [ $# -lt 2 ]; then
  echo "usage: archive-run JOB COMMAND [ARGUMENT...]" >&2
  exit 2
fi

job=$1
shift
started_at=$(date -u +%Y-%m-%dT%H:%M:%SZ)
folder=$(mktemp -d) || exec "$@"  # With nowhere to keep its log, the job still runs.
log=$folder/log
mkfifo "$folder/output" && touch "$log" || { rm -rf "$folder"; exec "$@"; }
exec 8<"$log"  # The log can still be printed from here if the job removes it.
trap 'rm -rf "$folder"' EXIT

# A signal to the process group ends the job or curl, and the wrapper stays to deal with the log.
trap : HUP INT TERM

# The job writes to a pipe. If it had the file itself, `echo oops >/dev/stderr` would empty that.
# If the disk fills up, the rest is still read, so that a broken pipe doesn't kill the job.
(
  trap '' HUP INT TERM
  cat || { cat >/dev/null; exit 1; }
) >"$log" 2>/dev/null <"$folder/output" &
copier=$!

status=0
("$@") >"$folder/output" 2>&1 8<&- || status=$?

# A daemon that the job started may hold the pipe open for good, so wait for five seconds at most.
waits=0
while kill -0 "$copier" 2>/dev/null && [ "$waits" -lt 50 ]; do
  sleep 0.1 || true
  waits=$((waits + 1))
done

if [ "$waits" -lt 50 ] && ! wait "$copier"; then
  echo "archive-run: this log of $job is cut short, since $folder couldn't hold it" >&2
fi

# The settings are read only now, so that a mistake in them doesn't keep the job from running. The
# key goes through a pipe, since other users can see a command's arguments.
upload() {
  key=$(cat "$ARCHIVE_KEY_FILE") || return
  reply=$(printf 'Authorization: Bearer %s\n' "$key" |
    curl --silent --show-error --fail --retry 6 --retry-connrefused --max-time 3600 \
      --header @- --upload-file "$log" \
      "$ARCHIVE_URL/jobs/$job/runs/$started_at?exit_code=$status") || return

  # curl also succeeds on a redirect, or on a page from some other server.
  case $reply in *'"log_sha256"'*) return 0 ;; esac
  echo "archive-run: the reply isn't the archive's, so check ARCHIVE_URL" >&2
  return 1
}

if ! upload; then
  echo "archive-run: couldn't upload this log of $job, which started at $started_at:" >&2
  cat <&8 >&2
fi

exit "$status"
