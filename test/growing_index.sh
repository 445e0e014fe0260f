#!/bin/sh
# Times resizes that stay where they are, in a built program.
set -e

scratch=$(mktemp -d)
trap 'rm -rf "$scratch"' EXIT
stet build bench/growing_index.stet -o "$scratch/growing_index"
"$scratch/growing_index"
