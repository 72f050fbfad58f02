#!/bin/sh
# Runs the slowest search for moves on the built program, with a database of its own. It takes minutes.
set -eu
cd "$(dirname "$0")/.."
stet build
DATA=$(mktemp -d)
trap 'rm -rf "$DATA"' EXIT
export DATA PROGRAM=tmp/main PORT="${PORT:-8080}" SCOOTERS="${SCOOTERS:-31}"
env -u DATABASE_URL kit/bin/with-database python3 test/largest.py --slow
