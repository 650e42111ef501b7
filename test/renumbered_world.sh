#!/bin/sh
# Runs bench/renumbering.stet on one core and on four. slow/times.sh checks its times.
set -eu
work=$(mktemp -d)
trap 'rm -rf "$work"' EXIT
stet build bench/renumbering.stet -o "$work/renumbering" > /dev/null

for cores in 1 4; do
  STET_CORES=$cores "$work/renumbering" > "$work/printed" 2> /dev/null
  cat "$work/printed"
  for line in "ball 4187857" "tall_ball 4187857" "swap 5019502456 2527762883 2491739573" \
    "restored true" "unshifted 0"; do
    grep -qx "$line" "$work/printed" || { echo "expected \"$line\" on $cores cores"; exit 1; }
  done
done
