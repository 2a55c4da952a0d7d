#!/bin/sh
# Runs each program in README.md outside the package, and compares what it prints with the block of
# output that follows it.
set -eu

package=$(pwd)
work=$(mktemp -d)
trap 'rm -rf "$work"' EXIT
awk -v work="$work" '
  /^```stet$/   { count += 1; file = work "/" count ".stet"; next }
  /^```output$/ { file = work "/" count ".expected"; next }
  /^```$/       { file = ""; next }
  file          { print > file }
' README.md

stet new "$work/app" tool > /dev/null
cd "$work/app"
rm src/*
stet add "$package" me/attributes > /dev/null

for program in "$work"/*.stet; do
  cp "$program" src/main.stet
  stet run src/main.stet > "$work/printed"
  diff "${program%.stet}.expected" "$work/printed"
done
