#!/bin/sh
# A program that imports the package proves its claims again, for its own keys. That can stop working
# while the package's own proofs still pass. Run this from the package's folder.
set -e
. test/helpers/importer.sh

# These are the programs that README.md and rule 12 of NOTES.md promise the proof for.
for key in Int Text '(Int, Int)' '(Text, Int)'; do
  for merge in keep_all keep_newest combine; do
    expect_merge_proved $merge "key: $key, count: Int" "$closure"
  done
done

expect_proved 'three merges in one program' <<'END'
import local/tournament { Combined, Merged }

data Count { word: Text, times: Int }
data Cell { at: (Int, Int), is_cleared: Bool }

pub fn latest_counts(lists: [List<Count>]) -> List<Merged<Count>> {
  claim never panics

  tournament.keep_newest(lists, (a, b) => a.word < b.word, count => count.times == 0)
}

pub fn totals(lists: [List<Count>]) -> List<Combined<Count>> {
  claim never panics

  tournament.combine(lists, (a, b) => a.word < b.word, (edit sum, next) => sum.times +%= next.times)
}

pub fn cells(lists: [List<Cell>]) -> List<Merged<Cell>> {
  claim never panics

  tournament.keep_newest(lists, (a, b) => a.at > b.at, cell => cell.is_cleared)
}

fn main() {}
END

expect_no_failures
