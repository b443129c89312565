#!/bin/sh
# A program that imports the package proves its claims again, for its own keys. That can stop working
# while the package's own proofs still pass. Run this from the package's folder.
set -e
package=$PWD
work=$(mktemp -d)
trap 'rm -rf "$work"' EXIT

stet new "$work/app" tool empty
cd "$work/app"
stet add "$package" local/tournament
cat > src/main.stet <<'END'
import local/tournament { Combined, Merged }

data Count { word: Text, times: Int }
data Cell { at: (Int, Int), is_cleared: Bool }

pub fn latest_counts(lists: [List<Count>]) -> List<Merged<Count>> {
  claim never panics

  tournament.keep_newest(lists, (a, b) => a.word < b.word, count => count.times == 0)
}

pub fn totals(lists: [List<Count>]) -> List<Combined<Count>> {
  claim never panics

  tournament.combine(lists, (a, b) => a.word < b.word, (edit sum, next) => sum.times +%= next.times)
}

pub fn cells(lists: [List<Cell>]) -> List<Merged<Cell>> {
  claim never panics

  tournament.keep_newest(lists, (a, b) => a.at > b.at, cell => cell.is_cleared)
}

fn main() {}
END
stet prove --thorough
