test "two sets are equal exactly when they have the same conditions" {
  edges: List<Size> = [0, 1, 63, 64, 65, 127, 128, 1000]
  (a, b, c) = (edges[each(0..8)], edges[each(0..8)], edges[each(0..8)])
  expect (ConditionSet.of([a, b]) == ConditionSet.of([c, b, a])) == (c == a or c == b)
}
