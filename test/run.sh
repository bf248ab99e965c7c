#!/bin/sh
# Tries the built server with the wrapper, real files and the largest log. It runs in an empty
# folder, with the server's path in PROGRAM, a free port in PORT, and its address in URL.
set -e

wrapper=$(dirname "$0")/../wrapper/archive-run
max_log_bytes=268435456
export ADMIN_NAME=admin ADMIN_PASSWORD="a long password" ARCHIVE_URL="$URL" ARCHIVE_KEY_FILE=key

start() {
  "$PROGRAM" >>server.log 2>&1 &
  server=$!
  curl -fs --retry 60 --retry-delay 1 --retry-all-errors -o /dev/null "$URL/healthz"
}

call() {
  path=$1
  shift
  curl -fsS -H "Authorization: Bearer $token" "$URL$path" "$@"
}

# Prints the first text field with this name.
field() { grep -o "\"$1\":\"[^\"]*" | head -n 1 | cut -d '"' -f 4; }

fail() {
  echo "$1" >&2
  exit 1
}

trap 'kill -9 "$server" 2>/dev/null || true' EXIT
start
token=$(call /login --json "{\"name\":\"admin\",\"password\":\"$ADMIN_PASSWORD\"}" | field token)
call /machines/db1/keys --json "{\"password\":\"$ADMIN_PASSWORD\"}" | field key >key
for job in small large; do
  call "/jobs/$job" -X PUT -o /dev/null \
    --json '{"machine":"db1","cron":"* * * * *","keep":{"days":7,"weeks":4,"months":12}}'
done

status=0
"$wrapper" small sh -c 'echo out; echo err >&2; exit 3' || status=$?
[ "$status" = 3 ] || fail "the wrapper lost the job's status"

"$wrapper" unknown echo "not lost" 2>refused
grep -q "not lost" refused || fail "the wrapper dropped a log that it couldn't upload"

seq 1 40000000 | head -c "$max_log_bytes" >largest
"$wrapper" large cat largest

# Both runs are really on the disk.
kill -9 "$server"
wait "$server" 2>/dev/null || true
start

call /jobs/small/runs | grep -q '"exit_code":3' || fail "the exit code is lost"
run=/jobs/small/runs/$(call /jobs/small/runs | field started_at)
[ "$(call "$run/log")" = "$(printf 'out\nerr')" ] || fail "the small log is wrong"

run=/jobs/large/runs/$(call /jobs/large/runs | field started_at)
call "$run/log" | cmp - largest

# The largest log can be deleted once it isn't the newest, and its file then goes.
largest_files() { find "${DATA:-data}" -type f -size "+$((max_log_bytes - 1))c"; }
[ -n "$(largest_files)" ] || fail "the largest log has no file"
"$wrapper" large echo newer
call "$run/log" -X DELETE
status=$(curl -s -o /dev/null -w '%{http_code}' -H "Authorization: Bearer $token" "$URL$run/log")
[ "$status" = 410 ] || fail "a deleted log got $status"
deadline=$(($(date +%s) + 120))
while [ -n "$(largest_files)" ]; do
  [ "$(date +%s)" -lt "$deadline" ] || fail "a deleted log's file is still there"
  sleep 1
done

echo >>largest
status=$(curl -s -o /dev/null -w '%{http_code}' -H "Authorization: Bearer $(cat key)" \
  -T largest "$URL/jobs/large/runs/2020-01-01T00:00:00Z")
[ "$status" = 413 ] || fail "a log over the limit got $status"

kill "$server"
wait "$server" || fail "the server didn't stop cleanly"
