import ./helpers { at, header }
import ./layout { layout_of }
import ./names { Names }

with CollectionNames = Names.new()

fn batch_of(text: Str) -> Batch {
  var batch = Batch.new(layout_of(header))
  var tools = Tools.new(layout_of(header))
  batch.parse(edit tools, text, text.size)
  batch
}

test "a name is the same in every batch, however it's quoted or padded" {
  first = batch_of("toad,A,1,2\nfrog \"x\",B,1,2\n\"frog \"\"x\"\"\",A,1,2\n")
  second = batch_of(" toad ,\"B\",1,2\ntoad, A,1,2")
  expect first.runs.map(run => (first.name(run).utf8_lossy(), run.records.size()))
    == [("toad", 1), ("frog \"x\"", 2)]
  expect second.runs.map(run => second.name(run).utf8_lossy()) == ["toad"]
  expect first.records.collections == [0, 1, 0] and second.records.collections == [1, 0]
}

test "a damaged record is kept, with what's wrong with it" {
  records = batch_of("a,A,\"-1.5\",2\na,A,,2\na,A,1,east\na,A,1,200\na,A,1\na,A,1,2,3\n").records
  expect records.places
    == [:typed, :blank, :not_a_number, :too_large, :wrong_cell_count, :wrong_cell_count]
  expect records.positions == [at(-1.5, 2.0)] + List.filled(5, nowhere)
}

test "each record has the line that it starts on" {
  lines = batch_of("a,A,1,2\n\n\"b\nc\",A,1,2\nd\ne").lines
  expect List.filled_by(4, index => lines.of(index)) == [0, 2, 4, 5] and lines.count == 5
}
