#!/bin/sh
# Arms that weave side by side for hours get their plan in seconds. If each pause that's tried were
# screened in full, it would take many minutes.
set -eu
. test/answers.sh

expect_answers 200 weaves plans <<END
3600 s: pauses of 0.00 s and 1799.60 s, to 3600.0000 s
7200 s: pauses of 0.00 s and 3599.60 s, to 7200.0000 s
86400 s: pauses of 0.00 s and 43199.60 s, to 86400.0000 s
narrower: pauses of 0.00 s and 1799.60 s, to 3600.0000 s
END
