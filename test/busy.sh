#!/bin/sh
# Runs each command that writes beside eight loops of lookups. Each has to finish in five seconds.
set -eu

# Prints a batch with this many devices, and this sequence number.
batch() {
  awk -v devices="$1" -v sequence="$2" 'BEGIN {
    print "person,device,address,sequence,weight,expires"
    for (i = 0; i < devices; i++) printf "p%d,desk,sip:%d,%d,0,2999-01-01T00:00:00Z\n", i, i, sequence
  }'
}

expect_exit() {
  expected_code=$1
  shift
  code=0
  timeout 5 "$PROGRAM" "$@" > out || code=$?
  [ "$code" = "$expected_code" ] || { echo "$*: exit code $code with $devices devices"; exit 1; }
}

trap 'rm -f busy; wait' EXIT

for devices in 10000 100000; do
  rm -rf data
  batch "$devices" 1 | "$PROGRAM" replay - --answer confirm > out
  batch 1000 2 > newer

  touch busy
  loops=
  for n in $(seq 8); do
    timeout 100 sh -ec 'while [ -e busy ]; do "$PROGRAM" lookup p0; done' > "lookups$n" &
    loops="$loops $!"
  done
  sleep 1

  expect_exit 0 forget p1 desk
  expect_exit 3 register p1 desk sip:new --sequence 1
  expect_exit 0 challenges --open
  expect_exit 0 confirm $((devices + 1))
  expect_exit 1 reject $((devices + 1))
  expect_exit 0 replay newer
  expect_exit 0 expire p2

  rm busy
  for loop in $loops; do wait "$loop"; done
  [ "$(cut -f3 lookups* | sort -u)" = sip:0 ]
done
