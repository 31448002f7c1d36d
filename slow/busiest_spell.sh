#!/bin/sh
# Books a spell that displaces a viewing in every quarter hour up to the end of next year. Reserving
# those takes up to seven minutes, so the gate doesn't run this.
set -e
cd "$(dirname "$0")/.."
stet build
project=$PWD folder=$(mktemp -d) port=${PORT:-18080}
trap 'rm -rf "$folder"' EXIT
cd "$folder"
BUSY_DAYS=731 PROGRAM="$project/tmp/main" PORT=$port URL="http://127.0.0.1:$port" node "$project/test/largest.mjs"
