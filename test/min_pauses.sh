#!/bin/sh
# Plans the long jobs of bench/pauses.stet with a min_pause, and the default splits. The finishes
# are those that the search finds if neither kind of draft spares the other, given enough splits.
set -eu

# Takes the min_pause, and the two jobs' finishes.
expect_plans() {
  plans=$(tmp/test_min_pauses "$1")
  if [ "$(echo "$plans" | grep 'clear in')" != "$(printf '  clear in %s s\n' "$2" "$3")" ]; then
    echo "the long jobs' answers have changed, with a min_pause of $1" >&2
    exit 1
  fi

  shortest=$(echo "$plans" | grep -o '[0-9.]* s at' | sort -n | head -n 1)
  if [ "$shortest" != "$1 s at" ]; then
    echo "the shortest pause isn't the min_pause of $1" >&2
    exit 1
  fi
}

stet build bench/pauses.stet -o tmp/test_min_pauses > /dev/null
expect_plans 0.50 337.30 3618.77
expect_plans 2.00 341.30 3643.42
