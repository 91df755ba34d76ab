#!/bin/sh
# Checks that no shape of dataset makes a call do more work than its input accounts for.
# `stet eval --cost` counts work in units of about a nanosecond, whatever the machine's speed.
set -eu

# A pass over the records takes under 10 units for each of their 4,000 × 500 answers.
pass=20000000
status=0

# Sets `work` to what it takes to run a search as far as this stage.
run_until() {
  printed=$(stet eval search.tests --cost "run_until(:$shape, :$1)")
  work=$(echo "$printed" | sed -n 's/.*cost: \([0-9]*\) units of work.*/\1/p')
  : "${work:?is missing from $printed}"
}

expect_at_most() {
  if [ "$2" -gt "$3" ]; then
    echo "$shape: $1 took $2 units of work, and should take at most $3"
    status=1
  fi
}

for shape in independent rare categories thresholds copies; do
  run_until advanced
  before=$work
  run_until reported
  expect_at_most outcome $((work - before)) $pass
done

exit $status
