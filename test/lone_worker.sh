#!/bin/sh
# Times forks and exits in heaps with many holes and with few, in a built program.
set -e

scratch=$(mktemp -d)
trap 'rm -rf "$scratch"' EXIT
stet build bench/lone_worker.stet -o "$scratch/lone_worker"
"$scratch/lone_worker"
