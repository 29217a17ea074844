#!/bin/sh
# Checks the whole batch of bench/batch.stet, on all of the cores and on one. The digest is that of
# the reports that the package gave before it had any shortcuts.
set -eu

expected=88c379875bbc078157f66a8f044fb8e71d54ea5edcf8cfc1c0d691b805f5309e
stet build bench/batch.stet -o tmp/test_batch > /dev/null
for cores in 4 1; do
  digest=$(STET_CORES=$cores tmp/test_batch | sha256sum | cut -d ' ' -f 1)
  if [ "$digest" != "$expected" ]; then
    echo "the batch's reports have changed, with STET_CORES=$cores" >&2
    exit 1
  fi
done
