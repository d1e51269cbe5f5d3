#!/bin/sh
# Finds the lasting clusters of ten million nodes, in the deepest and the widest hierarchies.
set -e

work=$(mktemp -d)
trap 'rm -rf "$work"' EXIT
stet build tests/deep/main.stet -o "$work/deep"
"$work/deep"
