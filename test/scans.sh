#!/bin/sh
# However finely the jig is scanned, the long jobs have the same answers. They take seconds, and
# without a screen they'd take many minutes.
set -eu
. test/answers.sh

for rows in 140 200 283; do
  echo "$rows rows, an hour: unsafe, the second waits 3433.15 s"
  echo "$rows rows, 60 visits: unsafe, the first waits 238.45 s"
  echo "$rows rows, 60 visits: pauses of 4.20 s and 0.80 s, to 337.0960 s"
done | expect_answers 200 scans
