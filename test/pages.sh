#!/bin/sh
# Runs lookups and corrections at their real size, in an optimized build.
set -e
folder=$(mktemp -d)
trap 'rm -rf "$folder"' EXIT
stet build bench/pages.stet -o "$folder/pages"
"$folder/pages"
