import system { FakeDisk }

with Fs, Disk, FileInfo, FileControl = FakeDisk.new()

const heading = "species,collection,latitude,longitude,decision\n"

fn entries_in(text: Str) -> List<(Int, Text, Decision)> {
  Fs.files["decided"] = copy text.bytes
  read(io.open("decided"), each(1, 40, 1000)).entries
    .map(entry => (entry.row.line, entry.row.cells.utf8_lossy(), entry.row.decision))
}

test "a decision can be in any case, padded or quoted, and a blank one is skipped" {
  expect entries_in(
    "{heading}a,A,1,2, Right \n\na,A,1,2, \n\"b\nc\",A,1,2,\"WRONG\"\na,A,0,0,\"\"\na,A,0,0,wrong"
  )
    == [
      (2, ",a,A,1,2, Right ", :right),
      (5, ",\"b\nc\",A,1,2,\"WRONG\"", :wrong),
      (8, ",a,A,0,0,wrong", :wrong),
    ]
}

test "a file of decisions can be laid out in any way that an archive can" {
  expect entries_in(
    "\u{feff}DECISION\tlng\tlat\tnotes\tdatasetKey\tscientificName\r\nwrong\t2\t1\t\"\tA\ta, b\r\n"
  ) == [(2, ",\"a, b\",A,1,2,wrong", :wrong)]
}

test "a broken header is refused" {
  (text, fault) = each(
    ("", Fault.header(:missing(:species))),
    ("species,collection,lat,lon\n", Fault.header(:missing(:decision))),
    ("species,collection,lat,lon,decision,Decision\n", Fault.header(:repeated(:decision))),
    ("species,collection,lat,lon,\"decision\n", Fault.quote(:unclosed)),
  )

  expect entries_in(text) fails BadLine { line: 1, fault: found } and found == fault
}

table Bad       | row: Str                  | fault: Fault {
  short         | "a,A,3,4"                 | :wrong_cell_count
  long          | "a,A,3,4,,"               | :wrong_cell_count
  word          | "a,A,3,4,maybe"           | :unknown_word
  quote         | "\"a\"b,A,3,4,"           | :quote(:text_after)
  zeros         | "a,A,0,-0.00000001,right" | :impossible
  beyond_a_pole | "a,A,90.0000001,4,right"  | :impossible
  beyond_180    | "a,A,3,200,right"         | :impossible
  nameless      | ",A,0,0,right"            | :impossible
  opposite      | "\" a\",A ,1.0,2e0,wrong" | :contradiction(2)
}

test "the first bad line is the one that's named, whatever follows it" {
  (first, second) = (each(Bad.all), each(Bad.all))
  expect entries_in("{heading}a,A,1,2,right\n{first.row}\n{second.row}\n") fails BadLine {
    line: 3,
    fault,
  } and fault == first.fault
}

test "rows that can apply to nothing are kept, and contradict nothing" {
  cells = each(",A,1,2", "a,A,,2", "a,A,x,200")
  expect entries_in("{heading}{cells},right\n{cells},wrong\na,A,1,200,wrong\n").size == 3
}
