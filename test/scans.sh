#!/bin/sh
# However finely the jig is scanned, the long jobs have the same answers. They take seconds, and
# without a screen they'd take many minutes.
set -eu

expected=$(for rows in 140 200 283; do
  echo "$rows rows, an hour: unsafe, the second waits 3433.15 s"
  echo "$rows rows, 60 visits: unsafe, the first waits 238.45 s"
  echo "$rows rows, 60 visits: pauses of 4.20 s and 0.80 s, to 337.0960 s"
done)
stet build bench/hard_jobs.stet -o tmp/test_scans > /dev/null
answers=$(timeout 200 tmp/test_scans scans)
if [ "$answers" != "$expected" ]; then
  printf 'a finer scan changed the answers:\n%s\n' "$answers" >&2
  exit 1
fi
