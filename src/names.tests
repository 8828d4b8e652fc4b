test "the first names are those that a sort of the whole set gives" (
  added: List<u8>,
  removed: List<u8>,
  limit: u8,
) {
  var names = Names.of(added.map(number => "{number}"))
  for number in removed { names.remove("{number}") }

  kept = Set.of(added).keys().filter(number => not removed.has(number))
  expect names.count() == kept.size
  expect names.first(limit) == kept.map(number => "{number}").sorted().first_items(limit)
}
