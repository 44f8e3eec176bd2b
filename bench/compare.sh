#!/bin/sh
# Says how long each kind of polygon takes to make, against the commit that you name. Run it from
# the project's top. It takes about 15 minutes, and is steadier on one core, as by `taskset -c 1`.
set -eu
commit=${1:?name the commit to compare with}

mkdir -p tmp
work=$(mktemp -d tmp/compare.XXXXXX)
trap 'rm -rf "$work"' EXIT

# Both builds get today's bench.
mkdir "$work/then"
git archive "$commit" package.stet spherecells.stet src | tar -x -C "$work/then"
cp -R bench tests "$work/then"
(cd "$work/then" && stet build bench/polygon.stet -o ../old)
stet build bench/polygon.stet -o "$work/new"

for polygon in 'fan 1000' 'fan 3333' 'fan 10000' 'shuffled_fan 3333' 'squares 25000' plaid \
  star rays strips nest spiral turbine islands fans
do
  echo "$polygon"
  stet profile "$work/old" "$work/new" -- $polygon > "$work/report" 2>&1 || true
  grep ' time:' "$work/report" || cat "$work/report"
done
