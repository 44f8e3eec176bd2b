#!/bin/sh
# Runs bench/long_border.stet as a user would build it. As a script here, it wouldn't be optimized,
# and its time would say little.
set -eu

mkdir -p tmp
work=$(mktemp -d tmp/long_border.XXXXXX)
trap 'rm -rf "$work"' EXIT

stet build bench/long_border.stet -o "$work/main"
"$work/main"
