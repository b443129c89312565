#!/bin/sh
# A program that imports the package proves its claims again, for its own keys. That can stop working
# while the package's own proofs still pass. Run this from the package's folder.
set -e
package=$PWD
work=$(mktemp -d)
trap 'rm -rf "$work"' EXIT

# Proves the program that's on standard input, in a project of its own.
prove() {
  project=$(mktemp -d "$work/XXXXXX")/app
  stet new "$project" tool empty > /dev/null
  cat > "$project/src/main.stet"
  if (cd "$project" && stet add "$package" local/tournament && stet prove --thorough) > "$work/log" 2>&1
  then
    echo "proved: $1"
  else
    echo "REFUSED: $1"
    cat "$work/log"
    touch "$work/refused"
  fi
}

# Proves that one call of this merge doesn't panic, for records with this type of key.
prove_merge() {
  case $1 in
    keep_all) more='' ;;
    keep_newest) more=', row => row.count == 0' ;;
    combine) more=', (edit sum, next) => sum.count +%= next.count' ;;
  esac

  prove "$1 with the key $2" <<END
import local/tournament

data Row { key: $2, count: Int }

pub fn merged(lists: [List<Row>]) -> Int {
  claim never panics

  tournament.$1(lists, (a, b) => a.key < b.key$more).size
}

fn main() {}
END
}

# These are the keys that README.md and rule 12 of NOTES.md promise the proof for.
for key in Int Text '(Int, Int)' '(Text, Int)'; do
  for merge in keep_all keep_newest combine; do prove_merge $merge "$key"; done
done

prove 'three merges in one program' <<'END'
import local/tournament { Combined, Merged }

data Count { word: Text, times: Int }
data Cell { at: (Int, Int), is_cleared: Bool }

pub fn latest_counts(lists: [List<Count>]) -> List<Merged<Count>> {
  claim never panics

  tournament.keep_newest(lists, (a, b) => a.word < b.word, count => count.times == 0)
}

pub fn totals(lists: [List<Count>]) -> List<Combined<Count>> {
  claim never panics

  tournament.combine(lists, (a, b) => a.word < b.word, (edit sum, next) => sum.times +%= next.times)
}

pub fn cells(lists: [List<Cell>]) -> List<Merged<Cell>> {
  claim never panics

  tournament.keep_newest(lists, (a, b) => a.at > b.at, cell => cell.is_cleared)
}

fn main() {}
END

[ ! -e "$work/refused" ]
