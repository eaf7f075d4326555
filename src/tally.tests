fn recurs(swaps: Int, accepted: Int, unassessed: Int = 0) -> Bool {
  var collection = Collection {
    tally: Tally { records: accepted + swaps + unassessed, questioned: swaps, unassessed },
  }

  collection.mistakes[Int(Mistake.swapped)] = swaps
  collection.recurring(Threshold { min_repeats: 3, min_percent: 1 }) == [Mistake.swapped]
}

test "a mistake recurs once it's in three records and one in a hundred" {
  expect recurs(3, 0) and not recurs(2, 0)
  expect recurs(3, 297) and not recurs(3, 298)
}

test "records that couldn't be assessed don't dilute a habit" { expect recurs(3, 10, 5000) }
