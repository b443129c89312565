#!/bin/sh
# Together, an importer's twelve proofs for a record with a key and a count take no longer than they
# did at the baseline commit. Run this from the package's folder, on a machine that's otherwise idle.
set -e
. test/helpers/importer.sh

baseline=f0facb2
mkdir "$work/baseline"
git archive $baseline | tar -x -C "$work/baseline"

# Prints how many seconds the package in this folder takes to prove $work/main.stet.
seconds_with() {
  start=$(date +%s)
  prove_with "$1" < "$work/main.stet" || { cat "$work/log" >&2; exit 1; }
  echo $(($(date +%s) - start))
}

# The two take turns, so that a change in the machine's speed falls on both.
total_was=0 total=0
for key in Int Text '(Int, Int)' '(Text, Int)'; do
  for merge in keep_all keep_newest combine; do
    program $merge "key: $key, count: Int" "$closure" > "$work/main.stet"
    was=$(seconds_with "$work/baseline")
    now=$(seconds_with "$package")
    echo "$merge with the key $key: $now s, against $was s"
    total_was=$((total_was + was)) total=$((total + now))
  done
done

echo "together: $total s, against $total_was s at $baseline"
[ $total -le $total_was ]
