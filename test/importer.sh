#!/bin/sh
# An importing program can prove that its merge never panics. These are a few of the programs that
# are quick to prove, and slow/importer.sh has all that are promised.
set -e
. test/helpers/importer.sh

expect_merge_proved combine 'key: (Int, Int), count: Int' "$closure"
expect_merge_proved keep_newest 'key: (Int, Int), count: Int' "$closure"

expect_no_failures
