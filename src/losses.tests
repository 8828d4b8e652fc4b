fn mean_of(values: [F64]) -> F64 {
  var losses = Losses.new()
  for index, value in values { losses.add("worker-{index}", value) }
  losses.mean()
}

expect mean_of([0.5]) == 0.5
expect mean_of([1.0, -4.0, 9.0]) == 2.0
expect mean_of([1.0, F64.nan()]).is_nan()
expect mean_of([1.0, F64.infinity()]) == F64.infinity()

test "a worker's first loss stands" {
  var losses = Losses.new()
  losses.add("ann", 1.0)
  losses.add("ann", 7.0)
  losses.add("bo", 3.0)
  expect losses.count() == 2 and losses.mean() == 2.0
}

test "losses whose sum depends on their order still have one mean" {
  expect 0.1 + 0.2 + 0.3 != 0.3 + 0.2 + 0.1
  expect mean_of([0.1, 0.2, 0.3]) == mean_of([0.3, 0.2, 0.1])
}

test "the mean of whole numbers is their total over their count" (first: i16, rest: List<i16>) {
  values = [first] + rest
  expect mean_of(values.map(value => F64(value))) == F64(values.sum()) / F64(values.size)
}
