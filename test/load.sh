#!/bin/sh
# Runs the three networks of bench/load, which takes about 2.5 GB. The expected answers came from
# the package as it was before it was tuned.
set -e

work=$(mktemp -d)
trap 'rm -rf "$work"' EXIT
stet build bench/load/main.stet -o "$work/load"
"$work/load" > "$work/actual"
diff test/load.expected "$work/actual"
