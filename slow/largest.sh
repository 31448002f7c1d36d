#!/bin/sh
# Runs test/largest.mjs at its two full sizes. Each takes minutes to set up, so the gate doesn't run
# this.
set -e
cd "$(dirname "$0")/.."
stet build
project=$PWD folder=$(mktemp -d) port=${PORT:-18080}
trap 'rm -rf "$folder"' EXIT

# Each run starts with no data.
run_with() {
  echo "With $1:"
  cd "$(mktemp -d "$folder/XXXXXX")"
  env "$1" PROGRAM="$project/tmp/main" PORT="$port" URL="http://127.0.0.1:$port" node "$project/test/largest.mjs"
}

# A spell displaces a viewing in every quarter hour up to the end of next year.
run_with BUSY_DAYS=731

# A change of role cancels 10,000 viewings, each rescheduled 10 times.
run_with RESCHEDULED=10000
