#!/bin/sh
# Usage: archive-run JOB COMMAND [ARGUMENT...]
#
# Runs the command, uploads what it printed as a run of JOB, and exits with the command's status.
# ARCHIVE_URL is the service's address, and ARCHIVE_KEY_FILE is a file with this machine's key.
# If the upload fails, the log is printed instead, so that cron mails it.
#
# `main` has the steps in order, and the functions that it calls follow it. The job would see a
# change to any variable that it inherits, so every variable here begins with archive_.
#
# The wrapper opens these descriptors for itself:
#   3  The key's header, for one try. It's a pipe, since other users can see a command's arguments.
#   4  The log, opened afresh for one try. Its position shows how much has been sent.
#   7  The log, for measuring it. Like 8, it's opened before the job, which may remove the file.
#   8  The log, for printing it.
set -e

# The archive takes a log of up to 256 MiB. Of a longer one, it gets 100 MiB from each end.
archive_max_bytes=268435456
archive_end_bytes=104857600

# A try is dropped after 80 seconds in which nothing moves. No try begins once 70 seconds have been
# lost to such silence and to the waits between tries. So a log is printed within three minutes.
archive_max_silence=80
archive_max_lost_time=70

# This is over archive_max_lost_time, so that a try which can't connect is the last. The five
# seconds are a margin, since watch_curl counts its seconds a little more slowly than curl does.
archive_connect_timeout=$((archive_max_lost_time + 5))

# The standard signals that end a process, except for KILL and those that report a crash.
archive_signals='HUP INT QUIT ABRT USR1 USR2 PIPE ALRM TERM XCPU XFSZ VTALRM PROF'

main() {
  if [ $# -lt 2 ]; then
    echo "usage: archive-run JOB COMMAND [ARGUMENT...]" >&2
    exit 2
  fi

  archive_job=$1
  shift
  archive_started_at=$(date -u +%Y-%m-%dT%H:%M:%SZ)
  make_folder || exec "$@"  # With nowhere to keep its log, the job still runs.
  exec 7<"$archive_log" 8<"$archive_log"
  trap 'rm -rf "$archive_folder"' EXIT

  run_job "$@"
  ulimit -c 0 || true  # QUIT mustn't leave a core file with the key in it.
  end_log
  if ! upload; then
    warn "couldn't upload this log of $archive_job, from $archive_started_at:"
    copy_log <&8 >&2
  fi

  exit "$archive_status"
}

# ## Running the job

# Makes archive_folder, which has the empty file archive_log, and a pipe for the job's output.
make_folder() {
  archive_folder=$(mktemp -d) || return
  archive_log=$archive_folder/log
  if ! mkfifo "$archive_folder/output" || ! touch "$archive_log"; then
    rm -rf "$archive_folder"
    return 1
  fi
}

# Runs the command, and sets archive_status. The process archive_copier writes its log.
run_job() {
  # The job writes to a pipe. If it had the file itself, `echo oops >/dev/stderr` would empty that.
  # If the disk fills up, the rest is still read, so that a broken pipe doesn't kill the job.
  # The copier ignores signals from its birth, and neither end of the pipe is ever left alone.
  trap '' $archive_signals
  (cat || { cat >/dev/null; exit 1; }) >"$archive_log" 2>/dev/null <"$archive_folder/output" &
  archive_copier=$!

  archive_status=0
  {
    # A signal to the process group ends the job or curl, and the wrapper stays to see to the log.
    trap : $archive_signals

    # Without `command`, a job that's named like one of these functions would run that instead.
    (command -- "$@") 2>&1 7<&- 8<&- || archive_status=$?
  } >"$archive_folder/output"
}

# Settles which bytes are the log. It sets archive_size, and archive_left_out and archive_note,
# which are for the middle of a long one.
end_log() {
  # A daemon that the job started may hold the pipe open for good, so wait for five seconds at most.
  if ends_within "$archive_copier" 50 0.1 && ! wait "$archive_copier"; then
    warn "this log of $archive_job is cut short, since its disk couldn't hold it"
  fi

  # A daemon may still be adding to the log, and the archive only takes a repeat of the same bytes.
  # So the log ends here. A signal mustn't stop wc, or the log would be lost.
  trap '' $archive_signals
  archive_size=$(($(wc -c <&7)))
  trap : $archive_signals

  archive_left_out=0
  if [ "$archive_size" -gt "$archive_max_bytes" ]; then
    archive_left_out=$((archive_size - 2 * archive_end_bytes))
    archive_note="archive-run: $archive_left_out bytes left out"
    archive_size=$((2 * archive_end_bytes + ${#archive_note} + 2))  # The note has two newlines.
    warn "this log of $archive_job is shortened, since it's over 256 MiB"
  fi
}

# Copies the log from its file, leaving out the middle of a long one. It makes no second file, since
# a runaway job may have filled the disk.
copy_log() {
  if [ "$archive_left_out" -gt 0 ]; then
    head -c "$archive_end_bytes" &&
      printf '\n%s\n' "$archive_note" &&
      tail -c "+$((archive_left_out + 1))" | head -c "$archive_end_bytes"
  elif [ "$archive_size" -gt 0 ]; then
    head -c "$archive_size"
  fi
}

# ## Uploading the log

# Succeeds if the archive has the log, and otherwise says why it hasn't.
upload() {
  # The settings are read only now, so that a mistake in them doesn't keep the job from running.
  archive_key=$(cat "$ARCHIVE_KEY_FILE") || return

  # curl's own --retry doesn't cover a broken connection before version 7.71.
  archive_lost_time=0
  try_upload
  for archive_delay in 1 2 4 8 16 32; do
    [ "$archive_outcome" = unavailable ] || break
    archive_lost_time=$((archive_lost_time + archive_longest_silence + archive_delay))
    [ "$archive_lost_time" -le "$archive_max_lost_time" ] && sleep "$archive_delay" || break
    try_upload
  done

  case $archive_outcome in
    stored) return 0 ;;
    stranger) warn "the reply isn't the archive's, so check ARCHIVE_URL" ;;
    *) printf '%s\n' "$archive_reply" | sed -n 's/.*curl: /curl: /p' >&2 ;;
  esac
  return 1
}

# Tries the upload once, and sets archive_outcome to stored, unavailable, refused or stranger. It
# also sets archive_reply to all that curl printed, and archive_longest_silence.
try_upload() {
  archive_curl_status=0
  archive_reply=$(printf 'Authorization: Bearer %s\n' "$archive_key" |
    send_log 3<&0 4<"$archive_log" 2>/dev/null) || archive_curl_status=$?

  # send_log's last line is the silence, and curl's is the HTTP status, unless curl was stopped.
  pop_number
  archive_longest_silence=$archive_number
  pop_number
  archive_http_status=$archive_number

  case $archive_curl_status/$archive_http_status in
    */408 | */429 | */50[0234]) archive_outcome=unavailable ;;
    0/*)
      # curl also succeeds on a redirect, on a page from some other server, and on a reply that's
      # cut off before the blank line that ends its headers. Look at what follows the status, since
      # a "100 Continue" before it has a blank line of its own.
      case ${archive_reply#*" $archive_http_status"} in
        *'"log_sha256"'*) archive_outcome=stored ;;
        *"$(printf '\r\n\r')"*) archive_outcome=stranger ;;
        *) archive_outcome=unavailable ;;
      esac
      ;;
    */[345]??) archive_outcome=refused ;;
    # These are curl's codes for a connection that couldn't be made, timed out or broke.
    [5-8]/* | 1[68]/* | 28/* | 35/* | 5[256]/* | 65/* | 9[27]/*) archive_outcome=unavailable ;;
    *) archive_outcome=refused ;;
  esac
}

# Moves the digits that end archive_reply, if any, to archive_number, and drops the newline before
# them. It starts no process, since a signal could stop that.
pop_number() {
  archive_number=${archive_reply##*[!0-9]}  # all that follows the last character that's no digit
  archive_reply=${archive_reply%?"$archive_number"}  # all that comes before that character
}

# Sends the log, and returns curl's status. It runs in a subshell, whose variables are lost, so it
# prints archive_longest_silence on a line of its own after curl's output.
send_log() {
  set -- --connect-timeout "$archive_connect_timeout"
  [ -n "$(upload_progress)" ] || set -- "$@" --speed-limit 1 --speed-time "$archive_max_silence"

  # curl ignores some signals, especially in the background, so it has to be stopped from here.
  archive_is_stopped=false
  trap archive_is_stopped=true $archive_signals

  # With its length given, a log that's cut off on the way can't pass for a whole one.
  copy_log <&4 |
    curl --silent --show-error --fail "$@" --header @/dev/fd/3 \
      --header "Content-Length: $archive_size" --header Transfer-Encoding: --upload-file - \
      --dump-header - --write-out '\n%{http_code}' \
      "$ARCHIVE_URL/jobs/$archive_job/runs/$archive_started_at?exit_code=$archive_status" 2>&1 &
  archive_curl=$!
  watch_curl || archive_curl_status=$?
  printf '\n%s' "$archive_longest_silence"
  return "$archive_curl_status"
}

# Waits for curl, and sets archive_longest_silence to the most seconds on end in which nothing
# moved. Returns curl's status, or its code for a timeout.
watch_curl() {
  archive_longest_silence=0 archive_current_silence=0
  ends_within "$archive_curl" 20 0.01 || archive_progress=$(upload_progress)
  until ends_within "$archive_curl" 2 0.5; do
    if "$archive_is_stopped"; then
      kill -s KILL "$archive_curl"
      break
    fi

    archive_earlier=$archive_progress
    archive_progress=$(upload_progress)
    archive_current_silence=$((archive_current_silence + 1))
    case $archive_earlier in
      "$archive_progress"*) archive_progress=$archive_earlier ;;  # A missing socket isn't movement.
      *) archive_current_silence=0 ;;
    esac
    if [ "$archive_current_silence" -gt "$archive_longest_silence" ]; then
      archive_longest_silence=$archive_current_silence
    fi

    if [ -n "$archive_progress" ] && [ "$archive_longest_silence" -ge "$archive_max_silence" ]; then
      kill -s KILL "$archive_curl"
      echo "curl: stopped after $archive_longest_silence seconds with no answer"
      return 28
    fi
  done
  wait "$archive_curl"
}

# Prints how much of the log has been read, and how much is waiting to be sent on curl's sockets.
# curl's own limit on silence can't see the second, which may be megabytes, and take minutes to go.
# This needs Linux's /proc, and prints nothing without it. On a busy machine, that may list a socket
# twice, or leave it out.
upload_progress() {
  ls -l "/proc/$archive_curl/fd" | cat - /proc/self/fdinfo/4 /proc/net/tcp /proc/net/tcp6 | awk '
    /socket:/ { sockets[$NF] }
    $1 == "pos:" { print $2 }
    (("socket:[" $10 "]") in sockets) && !seen[$10]++ { print $5 }'
}

# ## Helpers

# Usage: ends_within PID COUNT SECONDS. Waits for the process for up to COUNT times that long.
ends_within() {
  archive_polls=0
  while kill -0 "$1" 2>/dev/null; do
    [ "$archive_polls" -lt "$2" ] || return 1
    sleep "$3" || true
    archive_polls=$((archive_polls + 1))
  done
}

# The wrapper's own output may go to a disk that the job has filled, which mustn't stop the upload.
warn() { echo "archive-run: $1" >&2 || true; }

main "$@"
