#!/bin/sh
# Usage: archive-run JOB COMMAND [ARGUMENT...]
#
# Runs the command, uploads what it printed as a run of JOB, and exits with the command's status.
# ARCHIVE_URL is the service's address, and ARCHIVE_KEY_FILE is a file with this machine's key.
# If the upload fails, the log is printed instead, so that cron mails it.
set -e

if [ $# -lt 2 ]; then
  echo "usage: archive-run JOB COMMAND [ARGUMENT...]" >&2
  exit 2
fi

# The job would see a change to any variable that it inherits, so these all have a prefix.
archive_job=$1
shift
archive_started_at=$(date -u +%Y-%m-%dT%H:%M:%SZ)
archive_folder=$(mktemp -d) || exec "$@"  # With nowhere to keep its log, the job still runs.
archive_log=$archive_folder/log
if ! mkfifo "$archive_folder/output" || ! touch "$archive_log"; then
  rm -rf "$archive_folder"
  exec "$@"
fi

exec 8<"$archive_log"  # The log can still be printed from here if the job removes it.
trap 'rm -rf "$archive_folder"' EXIT

# A signal to the process group ends the job or curl, and the wrapper stays to deal with the log.
trap : HUP INT TERM

# The job writes to a pipe. If it had the file itself, `echo oops >/dev/stderr` would empty that.
# If the disk fills up, the rest is still read, so that a broken pipe doesn't kill the job.
(
  trap '' HUP INT TERM
  cat || { cat >/dev/null; exit 1; }
) >"$archive_log" 2>/dev/null <"$archive_folder/output" &
archive_copier=$!

archive_status=0
("$@") >"$archive_folder/output" 2>&1 8<&- || archive_status=$?

# A daemon that the job started may hold the pipe open for good, so wait for five seconds at most.
archive_waits=0
while kill -0 "$archive_copier" 2>/dev/null && [ "$archive_waits" -lt 50 ]; do
  sleep 0.1 || true
  archive_waits=$((archive_waits + 1))
done

if [ "$archive_waits" -lt 50 ] && ! wait "$archive_copier"; then
  echo "archive-run: this log of $archive_job is cut short, since its disk couldn't hold it" >&2
fi

# Tries the upload once, and sets archive_outcome to stored, unavailable, refused or stranger.
try_upload() {
  # The key goes through a pipe, since other users can see a command's arguments. With its length
  # given, a log that's cut off on the way can't pass for a whole one.
  archive_curl_status=0
  archive_reply=$(printf 'Authorization: Bearer %s\n' "$archive_key" | {
    head -c "$archive_size" 2>/dev/null |
      curl --silent --show-error --fail --max-time 3600 --header @/dev/fd/3 \
        --header "Content-Length: $archive_size" --header Transfer-Encoding: --upload-file - \
        --dump-header - --write-out '\n%{http_code}' \
        "$ARCHIVE_URL/jobs/$archive_job/runs/$archive_started_at?exit_code=$archive_status" 2>&1
  } 3<&0 <"$archive_log") || archive_curl_status=$?

  archive_http_status=${archive_reply##*[!0-9]}
  case $archive_curl_status/$archive_http_status in
    */408 | */429 | */50[0234]) archive_outcome=unavailable ;;
    0/*)
      # curl also succeeds on a redirect, on a page from some other server, and on a reply that's
      # cut off before the blank line that ends its headers.
      case ${archive_reply#*" $archive_http_status"} in
        *'"log_sha256"'*) archive_outcome=stored ;;
        *"$(printf '\r\n\r')"*) archive_outcome=stranger ;;
        *) archive_outcome=unavailable ;;
      esac
      ;;
    */[345]??) archive_outcome=refused ;;
    # These are curl's codes for a connection that couldn't be made, timed out or broke.
    [5-8]/* | 1[68]/* | 28/* | 35/* | 5[256]/* | 65/* | 9[27]/*) archive_outcome=unavailable ;;
    *) archive_outcome=refused ;;
  esac
}

# The settings are read only now, so that a mistake in them doesn't keep the job from running.
upload() {
  archive_key=$(cat "$ARCHIVE_KEY_FILE") || return

  # A daemon may still be adding to the log, and the archive only takes a repeat of the same bytes.
  archive_size=$(wc -c <"$archive_log") || return

  # curl's own --retry doesn't cover a broken connection before version 7.71.
  try_upload
  for archive_delay in 1 2 4 8 16 32; do
    [ "$archive_outcome" = unavailable ] && sleep "$archive_delay" || break
    try_upload
  done

  case $archive_outcome in
    stored) return 0 ;;
    stranger) echo "archive-run: the reply isn't the archive's, so check ARCHIVE_URL" >&2 ;;
    *) printf '%s\n' "$archive_reply" | sed -n 's/.*curl: /curl: /p' >&2 ;;
  esac
  return 1
}

if ! upload; then
  echo "archive-run: couldn't upload this log of $archive_job, from $archive_started_at:" >&2
  cat <&8 >&2
fi

exit "$archive_status"
