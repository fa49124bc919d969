#!/bin/sh
# Runs each command that writes beside eight loops of lookups. Each has to finish in five seconds.
set -eu
. "$(dirname "$0")/helpers.sh"

time_limit=5
trap 'rm -f busy; wait' EXIT

for devices in 10000 100000; do
  echo "with $devices devices"
  rm -rf data
  batch rows="$devices" people="$devices" device=desk | "$PROGRAM" replay - --answer confirm > out
  batch rows=1000 device=desk sequence=2 > newer

  touch busy
  loops=
  for n in $(seq 8); do
    timeout 100 sh -ec 'while [ -e busy ]; do "$PROGRAM" lookup p0; done' > "lookups$n" &
    loops="$loops $!"
  done
  sleep 1

  expect_exit 0 forget p1 desk
  expect_exit 3 register p1 desk sip:new --sequence 1
  expect_exit 0 challenges --open
  expect_exit 0 confirm $((devices + 1))
  expect_exit 1 reject $((devices + 1))
  expect_exit 0 replay newer
  expect_exit 0 expire p2

  rm busy
  for loop in $loops; do wait "$loop"; done
  [ "$(cut -f3 lookups* | sort -u)" = sip:0 ]
done
