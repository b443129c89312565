#!/bin/sh
# A program doesn't build if a merge in its combining function could blame one of its own lists.
# Any other combining function still does, with no new failure to list.
set -e
mkdir -p tmp
program=tmp/inner_merge.stet
trap 'rm -f "$program"' EXIT

# Checks a program in which `run` has this list of failures and this body.
check() {
  cat > "$program" <<END
import tournament { Unsorted }

pub data Other {}
pub data Wrapped<A, B> { first: A?, second: B? }

pub fn less(a: Int, b: Int) -> Bool { a < b }
pub fn merge(edit total: Int, next: Int) { total = tournament.keep_all([[total, next].list()], less)[0].item }

pub fn merge_or_fail(edit total: Int, next: Int) {
  if next == 0 { fail Other {} }
  if next == 1 { fail Wrapped<fn(Int) -> Int, (Int, Int)> { first: none, second: none } }
  merge(edit total, next)
}

pub fn merge_and_catch(edit total: Int, next: Int) {
  merge(edit total, next) catch e { fail Wrapped<Int, Unsorted> { first: 0, second: e } }
}

pub fn whole<E>(add: fn(edit Int, Int) fails E) fails Unsorted | E {
  _ = tournament.combine<Int>([[1], [1]], less, add)
}

fn run(edit reading: tournament.CombineRead<Int>) fails $1 { _ = reading.next(0, (edit _, _) => {}); $2 }

fn main() {
  lists: List<List<Int>> = [[1], [1]]
  prepared = tournament.prepare(lists, less)
  var reading = prepared.combine(:open, :open)
  run(edit reading)
}
END
  stet check "$program" 2>&1
}

refused() {
  if said=$(check "$@"); then echo "It built: $2"; exit 1; fi
  echo "$said" | grep -q 'refused: This combining function can fail with `Unsorted`' || { echo "$said"; exit 1; }
}

any='Unsorted | Other | Wrapped<fn(Int) -> Int, (Int, Int)>'
refused Unsorted '_ = tournament.combine<Int>([[1], [1]], less, merge)'
refused Unsorted '_ = reading.next(1, merge)'
refused "$any" '_ = reading.next(1, merge_or_fail)'
refused "$any" 'whole(merge_or_fail)'

check nothing ''
check Other '_ = reading.next(1, (edit _, _) => fail Other {})'
check 'Unsorted | Wrapped<Int, Unsorted>' 'whole(merge_and_catch)'
