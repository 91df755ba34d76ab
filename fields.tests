import ./samples

test "a condition's field starts after the last one that shares a record with it" {
  expect earliest_starts(samples.parse("x:10100 y:01001 x:00011$0")) == [0, 0, 1, 0, 4]
  expect earliest_starts(samples.parse("x:100 y:010 y:000")) == [0, 0, 0]
  expect earliest_starts(samples.parse("x:")) == []
}
