#!/bin/sh
# Runs bench/drawn_borders.stet as a user would build it. As a script here, it wouldn't be optimized,
# and its time would say little.
set -eu

mkdir -p tmp
work=$(mktemp -d tmp/drawn_borders.XXXXXX)
trap 'rm -rf "$work"' EXIT

stet build bench/drawn_borders.stet -o "$work/main"
"$work/main"
