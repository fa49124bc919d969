#!/bin/sh
# Runs every command of the built program on 100,000 devices, which is enough for checkpoints.
set -eu
. "$(dirname "$0")/helpers.sh"

# In each round, 1,000 people register 100 devices each, with this sequence number.
round() { batch sequence="$1" address="sip:$1-#" weights=7; }

round 1 | "$PROGRAM" replay - --answer confirm > out
expect_count 100000 'confirmed$'

# These have to come through the checkpoints: an open challenge, and a removed binding's number.
"$PROGRAM" register ann soft sip:s --sequence 1 > out || [ $? = 3 ]
"$PROGRAM" register bob desk sip:b --sequence 1 --answer confirm > out
"$PROGRAM" register bob desk sip:removed --sequence 8 > out
"$PROGRAM" expire bob > out

first_size=$(cat data/* | wc -c)
for sequence in 2 3 4 5 6 7 8 9; do
  round "$sequence" | "$PROGRAM" replay - > out
  expect_count 100000 'accepted$'
done

# Checkpoints keep the log from growing with every write.
[ "$(cat data/* | wc -c)" -lt $((first_size * 3)) ]
[ "$(cat data/* | grep -ac sip:removed)" = 0 ]

round 8 | "$PROGRAM" replay - > out
expect_count 100000 'stale'

round 9 > expected
"$PROGRAM" export > out
cmp expected out

"$PROGRAM" challenges > out
expect_count 100001 'confirmed$'
expect_count 1 'open$'
"$PROGRAM" confirm 100000 > out
"$PROGRAM" list > out
expect_count 100000 'live$'

"$PROGRAM" register p1 d1 sip:first --sequence 10 --weight 6 > out
"$PROGRAM" lookup p1 > out
expect_count 100 '^p1'
[ "$(head -n 1 out | cut -f3)" = sip:first ]

"$PROGRAM" expire p1 > out
expect_count 100 'removed$'

"$PROGRAM" register bob desk sip:b --sequence 8 > out || [ $? = 1 ]
expect_count 1 '^stale: the stored sequence number is 8$'
"$PROGRAM" confirm 100001 > out
[ "$("$PROGRAM" lookup ann | cut -f3)" = sip:s ]
