#!/bin/sh
# Builds and runs the benchmarks that fail if they're too slow. Each says what it times.
set -e

scratch=$(mktemp -d)
trap 'rm -rf "$scratch"' EXIT
for name in growing_index kept_pages lone_worker; do
  stet build "bench/$name.stet" -o "$scratch/$name"
  "$scratch/$name"
done
