#!/bin/sh
# Runs test/waits.py in real time, which takes over four minutes. Run `stet build` first.
set -e

top=$(cd "$(dirname "$0")/.." && pwd)
folder=$(mktemp -d)
trap 'rm -rf "$folder"' EXIT
cd "$folder"

export PORT="${PORT:-18080}"
REAL_TIME=yes PROGRAM="$top/tmp/main" URL="http://127.0.0.1:$PORT" "$top/test/waits.py"
