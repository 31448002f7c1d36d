#!/bin/sh
# Changes the role of a custodian who has 10,000 viewings, each rescheduled 10 times. Those 110,000
# calls take minutes, so the gate doesn't run this.
set -e
cd "$(dirname "$0")/.."
stet build
project=$PWD folder=$(mktemp -d) port=${PORT:-18080}
trap 'rm -rf "$folder"' EXIT
cd "$folder"
MOVED=10000 PROGRAM="$project/tmp/main" PORT=$port URL="http://127.0.0.1:$port" node "$project/test/largest.mjs"
