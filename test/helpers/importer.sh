# Proves programs that import the package. A script reads this with `.`, from the package's folder.
package=$PWD
work=$(mktemp -d)
trap 'rm -rf "$work"' EXIT

# Prints a program that claims that one merge never panics. It takes the merge, the record's fields,
# the comparison, and any argument for the merge in place of the usual last one.
program() {
  case $1 in
    keep_all) last='' ;;
    keep_newest) last=", ${4:-row => row.count == 0}" ;;
    combine) last=", ${4:-(edit sum, next) => sum.count +%= next.count}" ;;
  esac

  printf 'import local/tournament\n\ndata Row { %s }\n\n' "$2"
  [ "$3" != "$named" ] || printf 'fn by_key(a: Row, b: Row) -> Bool { a.key < b.key }\n\n'
  cat <<END
pub fn merged(lists: [List<Row>]) -> Int {
  claim never panics

  tournament.$1(lists, $3$last).size
}

fn main() {}
END
}

# The two ways to pass the comparison.
closure='(a, b) => a.key < b.key'
named=by_key

# Proves the program on standard input against the package in this folder, in a project of its own.
# It's done afresh, since a saved proof would hide a slow search. The report goes in $work/log.
prove_with() {
  project=$(mktemp -d "$work/XXXXXX")/app
  stet new "$project" tool empty < /dev/null > "$work/log" 2>&1 || return
  cat > "$project/src/main.stet"
  (cd "$project" && stet add "$1" local/tournament && stet prove --thorough --fresh) > "$work/log" 2>&1
}

# The program on standard input has to be proved, and without the longer search, which asks its
# author for a step inside the package.
expect_proved() {
  if prove_with "$package" && ! grep -q 'longer search' "$work/log"; then
    echo "proved: $1"
  else
    report_failure "$1"
  fi
}

# The same, for what `program` prints with these arguments.
expect_merge_proved() { program "$@" | expect_proved "$1 of { $2 }"; }

# The program on standard input has to be refused, for the panic in the function that's named second.
expect_refused() {
  if ! prove_with "$package" && grep -q "couldn't rule out the panic.*$2" "$work/log"; then
    echo "refused: $1"
  else
    report_failure "$1"
  fi
}

# The script goes on, so that one run shows every failure.
report_failure() {
  echo "FAILED: $1"
  cat "$work/log"
  touch "$work/failed"
}

expect_no_failures() { [ ! -e "$work/failed" ]; }
