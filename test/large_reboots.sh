#!/bin/sh
# Reboots 100,000 devices, and then one device 100,000 times. If each confirmation searched every
# challenge, or copied every retired ID, this would run out of time.
set -eu

# Prints a batch with this call ID and sequence number for every device.
every_device() {
  awk -v id="$1" -v sequence="$2" 'BEGIN {
    print "person,device,address,call_id,sequence,weight,expires"
    for (i = 0; i < 100000; i++)
      printf "p%d,d%d,sip:%d,%s,%d,0,2999-01-01T00:00:00.000Z\n", i % 1000, i, i, id, sequence
  }'
}

# Prints a batch in which each row has another call ID for the same device.
one_device() {
  awk 'BEGIN {
    print "person,device,address,call_id,sequence,weight,expires"
    for (i = 0; i < 100000; i++) printf "p0,d0,sip:boot%d,boot%d,1,0,2999-01-01T00:00:00.000Z\n", i, i
  }'
}

# Runs the program, saves what it prints in the file out, and checks its exit code.
expect_exit() {
  expected_code=$1
  shift
  code=0
  timeout 30 "$PROGRAM" "$@" > out || code=$?
  [ "$code" = "$expected_code" ] || { echo "$*: expected $expected_code, but got $code"; exit 1; }
}

expect_count() {
  count=$(grep -c "$2" out) || true
  [ "$count" = "$1" ] || { echo "expected $1 lines with '$2', but got $count"; exit 1; }
}

every_device a1 120 | expect_exit 0 replay - --answer confirm
every_device b2 1 | expect_exit 3 replay - --answer confirm
expect_exit 0 challenges --open
expect_count 100000 'open (reboot)$'

every_device b2 2 | expect_exit 0 replay - --reboot confirm
expect_count 100000 'confirmed$'
expect_exit 0 challenges
expect_count 100000 'rejected (stale)$'

every_device a1 121 | expect_exit 0 replay - --reboot confirm
expect_count 100000 'that call ID is retired$'
expect_exit 0 export
every_device b2 2 | cmp - out

one_device | expect_exit 3 replay -
one_device | expect_exit 0 replay - --reboot confirm
expect_count 100000 'confirmed$'
expect_exit 0 challenges --open
[ ! -s out ]

one_device | expect_exit 0 replay - --reboot confirm
expect_count 99999 'that call ID is retired$'
expect_exit 0 lookup p0
[ "$(head -n 1 out | cut -f3)" = sip:boot99999 ]

# That device has 100,000 retired IDs by now. It's forgotten with as many open challenges.
one_device | sed 's/,boot/,lost/' | expect_exit 3 replay -
expect_exit 0 forget p0 d0
expect_count 1 'removed$'
expect_count 100000 'rejected$'
grep '^challenge' out | sort -c -n -k2
expect_exit 0 list
expect_count 99999 'live$'
