#!/bin/sh
# README.md's first example prints what it says, and its other examples build.
set -e
folder=tmp/readme
mkdir -p $folder
trap 'rm -rf $folder' EXIT

# Inside the package, its name has no scope.
sed 's|^import local/|import |' README.md | awk -v folder=$folder '
  /^```$/ { file = "" }
  file { print > file }
  /^```stet$/ { file = folder "/example" ++count ".stet" }
  /^```text$/ { file = folder "/expected.txt" }
'

for example in $folder/*.stet; do stet check $example; done
stet run $folder/example1.stet | diff $folder/expected.txt -
