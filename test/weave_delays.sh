#!/bin/sh
# Arms that weave side by side for hours get their delay in seconds. If each delay that's tried
# were screened from the start, it would take many minutes.
set -eu

expected='3600 s: unsafe, the second waits 1799.60 s
7200 s: unsafe, the second waits 3599.60 s
28800 s: unsafe, the second waits 14399.60 s'
stet build bench/hard_jobs.stet -o tmp/test_weave_delays > /dev/null
answers=$(timeout 120 tmp/test_weave_delays weave-delays)
if [ "$answers" != "$expected" ]; then
  printf "the weaves' delays have changed:\n%s\n" "$answers" >&2
  exit 1
fi
