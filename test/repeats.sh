#!/bin/sh
# With one sample repeated, long jobs have the answers that they have without.
set -eu
. test/answers.sh

expect_answers 200 repeats <<END
a float later: unsafe, the second waits 3433.15 s
a float later: pauses of 82.40 s and 8.05 s, to 3615.2248 s
on a wall clock: unsafe, the second waits 3433.15 s
on a wall clock: pauses of 82.40 s and 8.05 s, to 1800003615.2248 s
in the arm that waits: unsafe, the second waits 3433.15 s
END
