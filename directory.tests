fn agrees_with_a_list(given: [Text], others: [Text]) -> Bool {
  var directory = Directory(given.size), listed = List<Text>()
  for name in given {
    if directory.add(name) == listed.has(name) { return false }
    listed.push_unique(name)
  }

  (given + others).all(name => directory.number_of(name) == listed.find(name).map(at => u32(at)))
}

test "a directory numbers each name once" (given: List<Text>, others: List<Text>) {
  expect agrees_with_a_list(given, others)
}

test "a directory tells apart names that are empty, long or nearly the same" {
  stem = each("", "Zürich ", "Llanfairpwllgwyngyll ")
  given = List.filled_by(each(0..40), n => "{stem}{"x".repeat(n % 30)}")
  expect agrees_with_a_list(given, List.filled_by(20, n => "{stem}{n}"))
}

test "a full directory finds its names, and no others, when searches run off its end" (first: u16) {
  given = List.filled_by(each(1..=6), n => "{Int(first) + n}")
  expect agrees_with_a_list(given, List.filled_by(40, n => "x{n}"))
}
