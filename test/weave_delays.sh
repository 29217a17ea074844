#!/bin/sh
# Arms that weave side by side for hours get their delay in seconds. If each delay that's tried
# were screened from the start, it would take many minutes.
set -eu
. test/answers.sh

expect_answers 120 weaves delays <<END
3600 s: unsafe, the second waits 1799.60 s
7200 s: unsafe, the second waits 3599.60 s
28800 s: unsafe, the second waits 14399.60 s
END
