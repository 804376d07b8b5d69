#!/bin/sh
# Corrects long runs with a list of its real size, in an optimized build.
set -e
folder=$(mktemp -d)
trap 'rm -rf "$folder"' EXIT
stet build bench/long_runs.stet -o "$folder/long_runs"
"$folder/long_runs"
