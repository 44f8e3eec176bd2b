#!/bin/sh
# Fails unless each example in README.md builds, and prints what the block after it shows.
set -eu

mkdir -p tmp
work=$(mktemp -d tmp/readme.XXXXXX)
trap 'rm -rf "$work"' EXIT

awk -v work="$work" '
  /^```stet$/ { file = work "/example" ++count ".stet"; next }
  /^```text$/ { file = work "/example" count ".out"; next }
  /^```$/ { file = "" }
  file { print > file }
' README.md

for example in "$work"/example*.stet; do
  # A program in the package's own folder imports it without a scope.
  sed 's|^import geo/|import |' "$example" > "$work/main.stet"
  stet build "$work/main.stet" --dev -o "$work/main"
  "$work/main" > "$work/printed"
  diff "${example%.stet}.out" "$work/printed"
done
