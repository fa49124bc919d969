#!/bin/sh
# Reboots 100,000 devices, and then one device 100,000 times. If each confirmation searched every
# challenge, or copied every retired ID, this would run out of time.
set -eu
. "$(dirname "$0")/helpers.sh"

batch call_id=a1 sequence=120 | expect_exit 0 replay - --answer confirm
batch call_id=b2 sequence=1 | expect_exit 3 replay - --answer confirm
expect_exit 0 challenges --open
expect_count 100000 'open (reboot)$'

batch call_id=b2 sequence=2 | expect_exit 0 replay - --reboot confirm
expect_count 100000 'confirmed$'
expect_exit 0 challenges
expect_count 100000 'rejected (stale)$'

batch call_id=a1 sequence=121 | expect_exit 0 replay - --reboot confirm
expect_count 100000 'that call ID is retired$'
expect_exit 0 export
batch call_id=b2 sequence=2 | cmp - out

# Each row has another call ID for the same device.
batch people=1 device=d0 address=sip:boot# call_id=boot# > boots
expect_exit 3 replay boots
expect_exit 0 replay boots --reboot confirm
expect_count 100000 'confirmed$'
expect_exit 0 challenges --open
[ ! -s out ]

expect_exit 0 replay boots --reboot confirm
expect_count 99999 'that call ID is retired$'
expect_exit 0 lookup p0
[ "$(head -n 1 out | cut -f3)" = sip:boot99999 ]

# That device has 100,000 retired IDs by now. It's forgotten with as many open challenges.
batch people=1 device=d0 address=sip:boot# call_id=lost# | expect_exit 3 replay -
expect_exit 0 forget p0 d0
expect_count 1 'removed$'
expect_count 100000 'rejected$'
grep '^challenge' out | sort -c -n -k2
expect_exit 0 list
expect_count 99999 'live$'
