#!/bin/sh
# Checks a network of ten million nodes against the plain versions. It takes about 3 GB.
set -e

work=$(mktemp -d)
trap 'rm -rf "$work"' EXIT
stet build bench/main.stet -o "$work/bench"
"$work/bench" scattered 10000000 40000000 check
