#!/bin/sh
# Runs the benchmarks that check the README's limits, side by side and in optimized builds. To run
# others from bench/, name them, as in `test/benchmarks.sh learn_and_rank`.
set -e
[ $# -gt 0 ] || set -- learning long_runs pace pages

folder=$(mktemp -d)
trap 'rm -rf "$folder"' EXIT

for name; do
  program="$folder/$name"
  { stet build "bench/$name.stet" -o "$program" && "$program" && touch "$program.passed"; } \
    > "$program.log" 2>&1 &
done
wait

status=0
for name; do
  echo "== $name"
  cat "$folder/$name.log"
  [ -e "$folder/$name.passed" ] || { echo "== $name failed"; status=1; }
done
exit $status
