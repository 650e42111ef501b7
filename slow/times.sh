#!/bin/sh
# Checks the times of bench/saves.stet and bench/renumbering.stet. They need four cores to
# themselves, and the scripts in test/ run side by side.
set -eu
cd "$(dirname "$0")/.."
work=$(mktemp -d)
trap 'rm -rf "$work"' EXIT

run() {
  stet build "bench/$1.stet" -o "$work/$1" > /dev/null
  STET_CORES=4 "$work/$1" > /dev/null 2> "$work/times"
}

expect_under() {
  took=$(sed -n "s/^\"$1\" took \([0-9]*\) ms$/\1/p" "$work/times")
  echo "$1 took $took ms, of the $2 that are allowed"
  [ "$took" -lt "$2" ]
}

run saves
expect_under saving 1500
expect_under loading 1500
expect_under parts 2000

run renumbering
expect_under ball 100
expect_under tall_ball 100
expect_under swap 500
expect_under shift 500
