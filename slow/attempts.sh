#!/bin/sh
# Runs test/largest.stet with 10,000 attempts at one visit. Run it from the project's top.
set -e
stet build
stet build test/largest.stet --dev -o tmp/largest
top=$PWD
folder=$(mktemp -d)
trap 'rm -r "$folder"' EXIT
cd "$folder"
export PORT="${PORT:-18431}"
ALL_ATTEMPTS=1 PROGRAM="$top/tmp/main" URL="http://127.0.0.1:$PORT" "$top/tmp/largest"
