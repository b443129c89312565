#!/bin/sh
# An importing program can prove that its merge never panics. These are a few of the programs that
# are quick to prove, and slow/importer.sh has all that are promised.
set -e
. test/helpers/importer.sh

expect_merge_proved combine 'key: (Int, Int), count: Int' "$closure"
expect_merge_proved keep_newest 'key: (Int, Int), count: Int' "$closure"

# Nothing that's passed to the merge looks at the other fields.
expect_merge_proved combine 'key: Int, count: Int, price: Int?' "$closure"
expect_merge_proved combine 'note: Text, count: Int, key: (Int, Int), price: Int?, flag: Bool' $named

# Adding up the keys changes them, which does panic.
program combine 'key: Int, count: Int' "$closure" '(edit sum, next) => sum.key +%= next.key' |
  expect_refused 'combine with an add that changes the key' key_was_changed

expect_no_failures
