#!/bin/sh
# Runs test/full_history.py with the largest catalog, which takes too long for the gate.
# Run it from the project's top, after `stet build`.
set -e
project=$PWD
scratch=$(mktemp -d)
trap 'rm -rf "$scratch"' EXIT
cd "$scratch"
TRACKS=100000 PROGRAM="$project/tmp/main" PORT=${PORT:-18080} "$project/test/full_history.py"
