#!/bin/sh
# Usage: archive-run JOB COMMAND [ARGUMENT...]
#
# Runs the command, uploads what it printed as a run of JOB, and exits with the command's status.
# ARCHIVE_URL is the service's address, and ARCHIVE_KEY_FILE is a file with this machine's key.
# If the upload fails, the log is printed instead, so that cron mails it.
set -e

# The archive takes a log of up to 256 MiB. Of a longer one, it gets 100 MiB from each end.
archive_max_bytes=268435456
archive_end_bytes=104857600

# A try is dropped after 80 seconds in which nothing moves. No try begins once 70 seconds have gone
# in such silence and in the waits between tries. So a log is printed within three minutes.
archive_max_silence=80
archive_max_wait=70

# The standard signals that end a process, except for KILL and those that report a crash.
archive_signals='HUP INT QUIT ABRT USR1 USR2 PIPE ALRM TERM XCPU XFSZ VTALRM PROF'

if [ $# -lt 2 ]; then
  echo "usage: archive-run JOB COMMAND [ARGUMENT...]" >&2
  exit 2
fi

# The wrapper's own output may go to a disk that the job has filled, which mustn't stop the upload.
warn() { echo "archive-run: $1" >&2 || true; }

# Usage: ends_within PID COUNT SECONDS. Waits for the process for up to COUNT times that long.
ends_within() {
  archive_waits=0
  while kill -0 "$1" 2>/dev/null; do
    [ "$archive_waits" -lt "$2" ] || return 1
    sleep "$3" || true
    archive_waits=$((archive_waits + 1))
  done
}

# The job would see a change to any variable that it inherits, so these all have a prefix.
archive_job=$1
shift
archive_started_at=$(date -u +%Y-%m-%dT%H:%M:%SZ)
archive_folder=$(mktemp -d) || exec "$@"  # With nowhere to keep its log, the job still runs.
archive_log=$archive_folder/log
if ! mkfifo "$archive_folder/output" || ! touch "$archive_log"; then
  rm -rf "$archive_folder"
  exec "$@"
fi

# The log can still be measured and printed from these if the job removes it.
exec 7<"$archive_log" 8<"$archive_log"
trap 'rm -rf "$archive_folder"' EXIT

# The job writes to a pipe. If it had the file itself, `echo oops >/dev/stderr` would empty that.
# If the disk fills up, the rest is still read, so that a broken pipe doesn't kill the job.
# The copier ignores signals from its birth, and neither end of the pipe is left without the other.
trap '' $archive_signals
(cat || { cat >/dev/null; exit 1; }) >"$archive_log" 2>/dev/null <"$archive_folder/output" &
archive_copier=$!

archive_status=0
{
  # A signal to the process group ends the job or curl, and the wrapper stays to deal with the log.
  trap : $archive_signals
  ("$@") 2>&1 7<&- 8<&- || archive_status=$?
} >"$archive_folder/output"

ulimit -c 0 || true  # QUIT mustn't leave a core file with the key in it.

# A daemon that the job started may hold the pipe open for good, so wait for five seconds at most.
if ends_within "$archive_copier" 50 0.1 && ! wait "$archive_copier"; then
  warn "this log of $archive_job is cut short, since its disk couldn't hold it"
fi

# A daemon may still be adding to the log, and the archive only takes a repeat of the same bytes. So
# the log ends here. A signal mustn't stop wc, or the log would be lost.
trap '' $archive_signals
archive_size=$(($(wc -c <&7)))
trap : $archive_signals

archive_left_out=0
if [ "$archive_size" -gt "$archive_max_bytes" ]; then
  archive_left_out=$((archive_size - 2 * archive_end_bytes))
  archive_note="archive-run: $archive_left_out bytes left out"
  archive_size=$((2 * archive_end_bytes + ${#archive_note} + 2))
  warn "this log of $archive_job is shortened, since it's over 256 MiB"
fi

# Copies the log from its file, leaving out the middle of a long one. It makes no second file, since
# a runaway job may have filled the disk.
copy_log() {
  if [ "$archive_left_out" -gt 0 ]; then
    head -c "$archive_end_bytes" &&
      printf '\n%s\n' "$archive_note" &&
      tail -c "+$((archive_left_out + 1))" | head -c "$archive_end_bytes"
  elif [ "$archive_size" -gt 0 ]; then
    head -c "$archive_size"
  fi
}

# Prints how much of the log has been read, and how much is waiting to be sent on curl's sockets.
# curl's own limit on silence can't see the second, which may be megabytes, and take minutes to go.
# This needs Linux's /proc, and prints nothing without it. On a busy machine, that may list a socket
# twice, or leave it out.
upload_progress() {
  ls -l "/proc/$archive_curl/fd" | cat - /proc/self/fdinfo/4 /proc/net/tcp /proc/net/tcp6 | awk '
    /socket:/ { sockets[$NF] }
    $1 == "pos:" { print $2 }
    (("socket:[" $10 "]") in sockets) && !seen[$10]++ { print $5 }'
}

# Waits for curl, and sets archive_silence to the most seconds on end in which nothing moved.
# Returns curl's status, or its code for a timeout.
watch_curl() {
  archive_silence=0 archive_still=0
  ends_within "$archive_curl" 20 0.01 || archive_progress=$(upload_progress)
  until ends_within "$archive_curl" 2 0.5; do
    if "$archive_is_stopped"; then
      kill -s KILL "$archive_curl"
      break
    fi

    archive_earlier=$archive_progress
    archive_progress=$(upload_progress)
    archive_still=$((archive_still + 1))
    case $archive_earlier in
      "$archive_progress"*) archive_progress=$archive_earlier ;;  # A missing socket isn't movement.
      *) archive_still=0 ;;
    esac
    [ "$archive_still" -le "$archive_silence" ] || archive_silence=$archive_still
    if [ -n "$archive_progress" ] && [ "$archive_silence" -ge "$archive_max_silence" ]; then
      kill -s KILL "$archive_curl"
      echo "curl: stopped after $archive_silence seconds with no answer"
      return 28
    fi
  done
  wait "$archive_curl"
}

# Sends the log from file 4, with the key's header from file 3. Prints curl's output, and then
# archive_silence on a line of its own.
send_log() {
  set -- --connect-timeout "$((archive_max_wait + 5))"
  [ -n "$(upload_progress)" ] || set -- "$@" --speed-limit 1 --speed-time "$archive_max_silence"

  # curl ignores some signals, especially in the background, so it has to be stopped from here.
  archive_is_stopped=false
  trap archive_is_stopped=true $archive_signals

  # With its length given, a log that's cut off on the way can't pass for a whole one.
  copy_log <&4 |
    curl --silent --show-error --fail "$@" --header @/dev/fd/3 \
      --header "Content-Length: $archive_size" --header Transfer-Encoding: --upload-file - \
      --dump-header - --write-out '\n%{http_code}' \
      "$ARCHIVE_URL/jobs/$archive_job/runs/$archive_started_at?exit_code=$archive_status" 2>&1 &
  archive_curl=$!
  watch_curl || archive_curl_status=$?
  printf '\n%s' "$archive_silence"
  return "$archive_curl_status"
}

# Tries the upload once, and sets archive_outcome to stored, unavailable, refused or stranger.
try_upload() {
  # The key goes through a pipe, since other users can see a command's arguments.
  archive_curl_status=0
  archive_reply=$(printf 'Authorization: Bearer %s\n' "$archive_key" |
    send_log 3<&0 4<"$archive_log" 2>/dev/null) || archive_curl_status=$?

  archive_silence=${archive_reply##*[!0-9]}
  archive_reply=${archive_reply%?"$archive_silence"}
  archive_http_status=${archive_reply##*[!0-9]}
  case $archive_curl_status/$archive_http_status in
    */408 | */429 | */50[0234]) archive_outcome=unavailable ;;
    0/*)
      # curl also succeeds on a redirect, on a page from some other server, and on a reply that's
      # cut off before the blank line that ends its headers.
      case ${archive_reply#*" $archive_http_status"} in
        *'"log_sha256"'*) archive_outcome=stored ;;
        *"$(printf '\r\n\r')"*) archive_outcome=stranger ;;
        *) archive_outcome=unavailable ;;
      esac
      ;;
    */[345]??) archive_outcome=refused ;;
    # These are curl's codes for a connection that couldn't be made, timed out or broke.
    [5-8]/* | 1[68]/* | 28/* | 35/* | 5[256]/* | 65/* | 9[27]/*) archive_outcome=unavailable ;;
    *) archive_outcome=refused ;;
  esac
}

# The settings are read only now, so that a mistake in them doesn't keep the job from running.
upload() {
  archive_key=$(cat "$ARCHIVE_KEY_FILE") || return

  # curl's own --retry doesn't cover a broken connection before version 7.71.
  archive_waited=0
  try_upload
  for archive_delay in 1 2 4 8 16 32; do
    [ "$archive_outcome" = unavailable ] || break
    archive_waited=$((archive_waited + archive_silence + archive_delay))
    [ "$archive_waited" -le "$archive_max_wait" ] && sleep "$archive_delay" || break
    try_upload
  done

  case $archive_outcome in
    stored) return 0 ;;
    stranger) warn "the reply isn't the archive's, so check ARCHIVE_URL" ;;
    *) printf '%s\n' "$archive_reply" | sed -n 's/.*curl: /curl: /p' >&2 ;;
  esac
  return 1
}

if ! upload; then
  warn "couldn't upload this log of $archive_job, from $archive_started_at:"
  copy_log <&8 >&2
fi

exit "$archive_status"
