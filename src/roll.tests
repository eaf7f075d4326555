// Each call is a species, a page, and the start and end of a span.
fn roll_of(calls: [(u64, u32, Size, Size)]) -> Roll {
  var roll = Roll {}
  for (species, page, start, end) in calls { roll.call(species, page, Span { start, end }) }
  roll
}

test "neither the order of the calls nor their spans matter" (species: u64, page: u32, cut: u8) {
  var roll = roll_of([(species, page, cut, 300)])
  roll.add(roll_of([(species, page, 0, cut)]))
  expect roll == roll_of([(species, page, 0, 300)]) and roll.records == 300
}

test "a mix-up is noticed, even if the count is right" (frog: u64) {
  toad = frog ^ 0x9e37_79b9_7f4a_7c15
  read = roll_of([(frog, 0, 0, 5), (toad, 0, 5, 10), (toad, 1, 0, 5)])
  assessed = match each(0..4) {
    // One record is lost and another is repeated.
    0 => roll_of([(frog, 0, 1, 5), (frog, 0, 4, 5), (toad, 0, 5, 10), (toad, 1, 0, 5)])

    // A record goes to the next species.
    1 => roll_of([(frog, 0, 0, 4), (toad, 0, 4, 10), (toad, 1, 0, 5)])

    // Two species change places.
    2 => roll_of([(toad, 0, 0, 5), (frog, 0, 5, 10), (toad, 1, 0, 5)])

    // Some records are taken from the wrong page.
    else => roll_of([(frog, 0, 0, 5), (toad, 0, 5, 10), (toad, 2, 0, 5)])
  }

  expect assessed.records == read.records and assessed != read
}
