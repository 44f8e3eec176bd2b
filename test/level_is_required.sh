#!/bin/sh
# Fails if a program can get a covering without giving a level, as it could if `finest_level` had a
# default.
set -eu

mkdir -p tmp
work=$(mktemp -d tmp/misuse.XXXXXX)
trap 'rm -rf "$work"' EXIT

# Builds a user's program that makes the given call.
build() {
  cat > "$work/main.stet" <<PROGRAM
import spherecells { Circle, Covering, Position }

fn main() {
  circle = Circle(Position(48.8566, 2.3522), 1500.0)
  Console.print("{$1.cells.size}")
}
PROGRAM
  stet build "$work/main.stet" --dev -o "$work/main" > "$work/log" 2>&1
}

fail() {
  echo "$1" >&2
  cat "$work/log" >&2
  exit 1
}

# This shows that the missing level is all that's wrong with the next program.
build 'Covering(circle, budget: 20, finest_level: 12)' || fail "A call with a level doesn't build."

if build 'Covering(circle, budget: 20)'; then fail "A call with no level builds."; fi

# The compiler only gives the signature because the program is in the package's folder.
grep -q 'error: .*finest_level' "$work/log" || fail "The error doesn't name finest_level."
