#!/bin/sh
# Runs many copies of the built program on one store at once. The highest sequence number has to
# win, and no write may be lost.
set -eu

"$PROGRAM" register ann desk sip:0 --sequence 0 --answer confirm > out 2> err

jobs=
for n in $(seq 30); do
  ("$PROGRAM" register ann desk "sip:$n" --sequence "$n" > "race$n" || [ $? = 1 ]) &
  jobs="$jobs $!"
  "$PROGRAM" register bob "device$n" sip:b --sequence 1 --answer confirm > "bob$n" &
  jobs="$jobs $!"
  "$PROGRAM" lookup ann > "lookup$n" &
  jobs="$jobs $!"
done
for job in $jobs; do wait "$job"; done

[ "$("$PROGRAM" lookup ann | cut -f3)" = sip:30 ]
[ "$("$PROGRAM" lookup bob | wc -l)" -eq 30 ]
[ "$(cat bob* | sort -u | wc -l)" -eq 30 ]  # Each challenge has its own number.
[ "$(cat lookup* | wc -l)" -eq 30 ]
