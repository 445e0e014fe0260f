#!/bin/sh
# Times allocations among many kept pages, in a built program.
set -e

scratch=$(mktemp -d)
trap 'rm -rf "$scratch"' EXIT
stet build bench/kept_pages.stet -o "$scratch/kept_pages"
"$scratch/kept_pages"
