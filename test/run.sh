#!/bin/sh
# Tests the output and exit codes of the built program.
set -eu
. "$(dirname "$0")/helpers.sh"

expect_exit 4 lookup ann
expect_text err 'no store'
expect_exit 4 forget ann desk
[ ! -e data ]

expect_exit 0 register ann desk sip:a --sequence 5 --answer confirm
expect_exit 1 register ann desk sip:b --sequence 4
expect_exit 3 register ann soft sip:s --sequence 1 --weight 9
expect_exit 0 lookup ann
[ "$(cut -f3 out)" = sip:a ]

expect_exit 0 --store other/store register bob desk sip:b --sequence 1 --answer confirm
expect_exit 0 --store other/store list
[ "$(cut -f1,7 out)" = "$(printf 'bob\tlive')" ]

ln -s other/store link
for store in other/store/. "$PWD/other/store/./." link/.; do
  expect_exit 0 --store "$store" lookup bob
  expect_text out sip:b
done
expect_exit 0 --store new/. register cy desk sip:c --sequence 1 --answer confirm
expect_exit 0 --store new forget cy desk

expect_exit 0 --help
expect_text out usage
