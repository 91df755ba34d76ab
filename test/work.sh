#!/bin/sh
# Checks that no shape of dataset makes a call cost more than its input and its tries account for.
# `stet eval --cost` counts work in units of about a nanosecond, whatever the machine's speed.
set -eu

status=0

# Searches `dataset` as far as this stage, and sets `tries`, `work` and `bytes` to what that took.
run_until() {
  printed=$(stet eval search.tests --cost "run_until(:$1, $dataset)")
  tries=$(echo "$printed" | sed -n 's/.* => \([0-9]*\)$/\1/p')
  work=$(echo "$printed" | sed -n 's/.*cost: \([0-9]*\) units of work.*/\1/p')
  bytes=$(echo "$printed" | sed -n 's/.* \([0-9]*\) bytes of heap.*/\1/p')
  : "${tries:?$printed}" "${work:?$printed}" "${bytes:?$printed}"
}

expect_at_most() {
  if [ "$2" -gt "$3" ]; then
    echo "$shape, $records by $conditions: $1 is $2, and should be at most $3"
    status=1
  fi
}

check() {
  shape=$1 records=$2 conditions=$3
  dataset="samples.shaped_dataset(:$shape, $records, $conditions)"
  answers=$((records * conditions))

  # This is four or five times the work of a try with independent conditions.
  try=$((1000 + records / 2))

  # This includes making up the records, and packing them.
  run_until started
  expect_at_most "the work of starting" "$work" $((100 * answers + try * tries))

  old_tries=$tries old_work=$work old_bytes=$bytes
  run_until advanced
  expect_at_most "the work of a try" $(((work - old_work) / (tries - old_tries))) $try

  # A try can leave a prefix waiting, which takes 24 bytes in a list that grows by doubling.
  expect_at_most "the memory of a try" $(((bytes - old_bytes) / (tries - old_tries))) 60

  old_work=$work
  run_until reported
  expect_at_most "the work of an outcome" $((work - old_work)) $((10 * answers))
}

# No number of tries can cut a start short, so only the input may account for its work, even where
# its lists have nearly a rule for each condition.
check_start() {
  shape=$1 records=4000 conditions=1000 labels=$2 max_cost=$3
  dataset="samples.long_list_dataset(:$shape, $records, $conditions, $labels, $max_cost)"
  run_until dataset
  old_work=$work
  run_until started
  expect_at_most "the work of starting with $labels labels, for each answer" \
    $(((work - old_work) / (records * conditions))) "$4"
}

for each in independent rare categories thresholds copies; do
  check $each 4000 500
  check $each 250 8000

  # Costs up to 100,000 take about eight bits for each record, where no costs take one.
  check_start $each 3 1 400
  check_start $each 50 100000 3200
done

exit $status
