import ./records { Decision, nowhere }

// Each collection has one of these counts of records.
fn weighed(shares: [Size], decision: Decision = :undecided) -> Evidence {
  var species = Records {}, witnesses = Witnesses.new()
  for collection, share in shares {
    for _ in 0..share { species.push(:typed, nowhere, u32(collection)) }
  }

  species.decisions.grow_to(species.size(), decision)
  witnesses.weigh(List.filled_by(species.size(), i => u32(i)), species)
}

test "three collections of 20 are better supported than one of 1,000" {
  (several, one) = (weighed([20, 20, 20]), weighed([1000]))
  expect several.support == 15 and one.support == 10 and several.is_better_than(one)
}

test "where support is equal, more records are better, and a tie isn't" {
  expect weighed([11]).is_better_than(weighed([10]))
  expect not weighed([10]).is_better_than(weighed([10]))
}

test "a lone right record is better supported than any unconfirmed group" (a: u8, b: u8) {
  expect weighed([1], :right).is_better_than(weighed([a, b]))
}

expect weighed([9, 3]).is_one_sided and not weighed([8, 3]).is_one_sided
