import ./helpers { at }
import ./records { nowhere }

fn Decisions.decide(edit self, collection: Str, position: Position, decision: Decision) {
  subject = Subject { species: copy "frog".bytes, collection: copy collection.bytes, position }
  @add(DecidedRow { line: @entries.size + 2, cells: [], decision }, subject)
}

test "a decision applies to every record with its species, collection and position" {
  var decided = Decisions.new(), species = Records {}, reviewed = Reviewed.new()
  decided.decide("A", at(1.0, 2.0), :right)
  decided.decide("B", at(1.0, 2.0), :wrong)
  decided.decide("A", at(1.0, 2.0), :right)
  for collection in [0, 1, 2, 0] { species.push(:typed, at(1.0, 2.0), u32(collection)) }
  species.push(:typed, at(1.0, 2.0000001), 0)

  decided.apply("frog", edit species, edit reviewed)
  expect species.decisions == [:right, :wrong, :undecided, :right, :undecided]
  decided.apply("toad", edit species, edit reviewed)
  expect species.decisions.is_empty()
  expect reviewed.right == 2 and reviewed.wrong == 1
  expect decided.entries.map(entry => reviewed.records_for(entry)) == [2, 1, 2]
}

test "a decision about 0, 0 doesn't apply to a record that has no position" {
  var decided = Decisions.new(), species = Records {}, reviewed = Reviewed.new()
  decided.decide("A", nowhere, :wrong)
  species.push(:typed, nowhere, 0)
  species.push(each(:blank, :not_a_number, :too_large), nowhere, 0)
  decided.apply("frog", edit species, edit reviewed)
  expect species.decisions == [:wrong, :undecided]
}

test "a contradiction names the first entry that it contradicts" {
  var decided = Decisions.new()
  for _ in 0..2 { decided.decide("A", at(1.0, 2.0), :right) }
  expect decided.decide("A", at(1.0, 2.0), :wrong) fails Contradiction { earlier_line: 2 }
}
