#!/bin/sh
# Runs test/largest.py and then closes every road, which takes over a minute. Run `stet build` first.
set -eu
project=$(cd "$(dirname "$0")/.." && pwd)
scratch=$(mktemp -d)
trap 'rm -rf "$scratch"' EXIT
cd "$scratch"
DATA=$scratch/data PORT=${PORT:-8090} PROGRAM=$project/tmp/main DATABASE_URL= \
  "$project/kit/bin/with-database" "$project/test/largest.py" --closures
