#!/bin/sh
# Tests the output and exit codes of the built program, $PROGRAM. It runs in an empty folder.
set -eu

# Runs a command, saves what it prints in the files out and err, and checks its exit code.
expect_exit() {
  expected_code=$1
  shift
  code=0
  "$@" > out 2> err || code=$?
  if [ "$code" != "$expected_code" ]; then
    echo "$*: expected exit code $expected_code, but got $code: $(cat err)"
    exit 1
  fi
}

expect_text() {
  grep -qF -- "$2" "$1" || { echo "expected '$2' in $1, but got: $(cat "$1")"; exit 1; }
}

expect_exit 4 "$PROGRAM" lookup ann
expect_text err 'no store'
expect_exit 4 "$PROGRAM" forget ann desk
[ ! -e data ]

expect_exit 0 "$PROGRAM" register ann desk sip:a --sequence 5 --answer confirm
expect_exit 1 "$PROGRAM" register ann desk sip:b --sequence 4
expect_exit 3 "$PROGRAM" register ann soft sip:s --sequence 1 --weight 9
expect_exit 0 "$PROGRAM" lookup ann
[ "$(cut -f3 out)" = sip:a ]

expect_exit 0 "$PROGRAM" --store other/store register bob desk sip:b --sequence 1 --answer confirm
expect_exit 0 "$PROGRAM" --store other/store list
[ "$(cut -f1,7 out)" = "$(printf 'bob\tlive')" ]

ln -s other/store link
for store in other/store/. "$PWD/other/store/./." link/.; do
  expect_exit 0 "$PROGRAM" --store "$store" lookup bob
  expect_text out sip:b
done
expect_exit 0 "$PROGRAM" --store new/. register cy desk sip:c --sequence 1 --answer confirm
expect_exit 0 "$PROGRAM" --store new forget cy desk

expect_exit 0 "$PROGRAM" --help
expect_text out usage
