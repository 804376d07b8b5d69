#!/bin/sh
# Checks that learning keeps pace with its examples, in an optimized build.
set -e
folder=$(mktemp -d)
trap 'rm -rf "$folder"' EXIT
stet build bench/pace.stet -o "$folder/pace"
"$folder/pace"
