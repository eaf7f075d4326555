import ./helpers { at, header }

fn archive_of(first_line: Str, pieces: [Str]) -> Archive {
  var archive = Archive.new()
  for i, piece in pieces {
    archive.append(Batch.parse(piece, 100 * i + 2, Layout.of(first_line)))
  }

  archive
}

fn Archive.quoted(self) -> List<Text> {
  @pages.flat_map(page => List.filled_by(page.size(), i => {
    var out = List<u8>()
    page.quote(page.first + i, edit out)
    out.utf8_lossy()
  }))
}

test "a name has one number in every batch, however it's quoted or padded" {
  archive = archive_of(header, [
    "toad,A,1,2\nfrog \"x\",B,1,2\n",
    "\"frog \"\"x\"\"\",A,1,2\n toad ,\"B\",1,2",
  ])
  expect archive.species.all.map(name => name.utf8_lossy()) == ["toad", "frog \"x\""]
  expect archive.records.map(record => (record.species, record.collection))
    == [(0, 0), (1, 1), (1, 0), (0, 1)]
}

test "a damaged record is kept, with what's wrong with it" {
  text = "a,A,\"-1.5\",2\na,A,,2\na,A,1,east\na,A,1,200\na,A,1\na,A,1,2,3\n"
  expect archive_of(header, [text]).records.map(record => record.place)
    == [:typed, :blank, :not_a_number, :too_large, :wrong_cell_count, :wrong_cell_count]
  expect archive_of(header, [text]).records[0].position == at(-1.5, 2.0)
}

test "originals are quoted as they were written" {
  expect archive_of(header, ["\"a, b\", A ,+01.50,2e0\n\nc,B\n", "d,C,1,2"]).quoted()
    == ["2,,\"a, b\", A ,+01.50,2e0", "4,,c,B,,", "102,,d,C,1,2"]
  expect archive_of("lon\tlat\tid\tcollection\tspecies", ["2\t1\tX-9\t\"A\tRana, 1758"]).quoted()
    == ["2,X-9,\"Rana, 1758\",\"\"\"A\",1,2"]
}
