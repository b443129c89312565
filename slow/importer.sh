#!/bin/sh
# A program that imports the package proves its claims again, for its own records. That can stop
# working while the package's own proofs still pass. Run this from the package's folder.
set -e
. test/helpers/importer.sh

# These are the programs that README.md and rule 12 of NOTES.md promise the proof for.
for key in Int Text '(Int, Int)' '(Text, Int)'; do
  for merge in keep_all keep_newest combine; do
    expect_merge_proved $merge "key: $key, count: Int" "$closure"
    expect_merge_proved $merge "key: $key, count: Int, price: Int?" "$closure"
    expect_merge_proved $merge "note: Text, count: Int, key: $key, price: Int?, flag: Bool" $named
    expect_merge_proved $merge "tags: List<Text>, weight: F64, key: $key, label: Text?, count: Int" "$closure"
  done

  expect_merge_proved keep_newest "key: $key, value: Int?" "$closure" 'row => row.value is none'
done

expect_proved 'three merges in one program' <<'END'
import local/tournament { Combined, Merged }

data Count { word: Text, times: Int }
data Cell { at: (Int, Int), is_cleared: Bool }

pub fn latest_counts(lists: [List<Count>]) -> List<Merged<Count>> {
  claim never panics

  tournament.keep_newest(lists, (a, b) => a.word < b.word, count => count.times == 0)
}

pub fn totals(lists: [List<Count>]) -> List<Combined<Count>> {
  claim never panics

  tournament.combine(lists, (a, b) => a.word < b.word, (edit sum, next) => sum.times +%= next.times)
}

pub fn cells(lists: [List<Cell>]) -> List<Merged<Cell>> {
  claim never panics

  tournament.keep_newest(lists, (a, b) => a.at > b.at, cell => cell.is_cleared)
}

fn main() {}
END

expect_no_failures
