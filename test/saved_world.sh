#!/bin/sh
# Runs bench/saves.stet, which saves and loads the benchmark's world, on one core and on four.
# slow/times.sh checks its times.
set -eu
work=$(mktemp -d)
trap 'rm -rf "$work"' EXIT
stet build bench/saves.stet -o "$work/saves" > /dev/null
STET_CORES=1 "$work/saves" > "$work/one" 2> /dev/null
STET_CORES=4 "$work/saves" > "$work/four" 2> /dev/null
cat "$work/four"

printed() { sed -n "s/^$1 //p" "$work/four"; }
expect() {
  what=$1
  shift
  "$@" || { echo "expected that $what"; exit 1; }
}

expect "the save is the same on one core as on four" cmp "$work/one" "$work/four"
expect "the save is under 200,000,000 bytes" [ "$(printed save_bytes)" -lt 200000000 ]
expect "the loaded world has the same cells" [ "$(printed differences)" -eq 0 ]
expect "the loaded world takes at most a twentieth more memory" \
  [ $((20 * $(printed loaded_bytes))) -le $((21 * $(printed world_bytes))) ]
expect "each part undoes its dig" [ "$(printed unrestored)" -eq 0 ]
