#!/bin/sh
# Runs tests/long_borders/main.stet as a user would build it. As a script here, it wouldn't be
# optimized, and its time would say little. It passes its arguments on.
set -eu

mkdir -p tmp
work=$(mktemp -d tmp/long_borders.XXXXXX)
trap 'rm -rf "$work"' EXIT

stet build tests/long_borders/main.stet -o "$work/main"
"$work/main" "$@"
