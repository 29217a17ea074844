#!/bin/sh
# Plans the long jobs of bench/pauses.stet with the default options, on all of the cores and on one.
# The finishes are those that the search finds with no screen, given enough splits.
set -eu

expected='60 visits: 22 clashes in 336.15 s
  clear in 337.10 s
an hour: 255 clashes in 3607.17 s
  clear in 3615.22 s'
stet build bench/pauses.stet -o tmp/test_pauses > /dev/null
plans=$(STET_CORES=4 tmp/test_pauses)
if [ "$(echo "$plans" | grep -v -e first: -e second:)" != "$expected" ]; then
  echo "the long jobs' answers have changed" >&2
  exit 1
fi

if [ "$(STET_CORES=1 tmp/test_pauses)" != "$plans" ]; then
  echo "the long jobs' plans depend on the number of cores" >&2
  exit 1
fi
