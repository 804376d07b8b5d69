#!/bin/sh
# Learns from thousands of lines, in an optimized build.
set -e
folder=$(mktemp -d)
trap 'rm -rf "$folder"' EXIT
stet build bench/learning.stet -o "$folder/learning"
"$folder/learning"
