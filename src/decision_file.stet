// Reads the file of decisions. It may be a whole records report, so only the rows that have a
// decision are kept.
import cores
import io
import ./batch { place_of, with_name }
import ./decisions { DecidedRow, Decisions, Subject }
import ./headers { BadHeader, Header }
import ./layout { Layout }
import ./pieces { Piece, Stream }
import ./records { Decision }
import ./rows { BadQuote, QuoteFault, Row }

pub data BadLine { line: Int, fault: Fault }

pub type Fault =
  | header(BadHeader)
  | quote(QuoteFault)
  | wrong_cell_count
  | unknown_word
  | impossible
  | contradiction(earlier_line: Int)

pub Fault is Shown {
  fn text(self) -> LogLine {
    match self {
      :header(fault) => "{fault}"
      :quote(fault) => "{fault.message}"
      :wrong_cell_count => "the row has the wrong number of cells"
      :unknown_word => "a decision has to be right, wrong or blank"
      :impossible => "a position off the globe or at 0, 0 can't be right"
      :contradiction(earlier_line) => "the decision contradicts line {earlier_line}"
    }
  }
}

// Like an archive, a file that changes meanwhile is read once more, even if it seemed broken.
pub fn read(file: io.File, piece_bytes: Size) -> Decisions {
  for _ in 0..2 {
    before = file.stat()
    if before.kind is not :file { return read_once(file.reader(), piece_bytes) }
    decided = read_once(file.reader(), piece_bytes) catch e {
      if file.stat() == before { fail e }
      continue
    }

    if file.stat() == before { return decided }
  }

  fail file.error(:changed)
}

// An archive's layout, and the column of the decisions.
data Columns { layout: Layout, decision: Size }

fn Columns.of(header: Header) -> Columns {
  Columns { layout: Layout.of(header), decision: header.column(:decision) }
}

fn Columns.read(edit reader: io.Reader) -> Columns {
  Columns.of(Header.read(edit reader)) catch e {
    match e {
      BadHeader(fault) => fail BadLine { line: 1, fault: :header(fault) }
      BadQuote(bad) => fail BadLine { line: bad.line, fault: :quote(bad.fault) }
      io.Error(reason) => fail reason
    }
  }
}

fn read_once(take reader: io.Reader, piece_bytes: Size) -> Decisions {
  columns = Columns.read(edit reader)
  (decided, _) = cores.fold_stream(
    Stream.new(reader, columns.layout, piece_bytes),
    Stream.next,
    :in_order,
    Decisions.new(),
    piece => Excerpt.of(piece, columns),
    add_excerpt,
  )

  decided
}

// A piece's decisions, as far as its first bad line. That has to wait its turn, since one of the
// rows before it may contradict an earlier piece.
data Excerpt { decided_rows: List<(DecidedRow, Subject?)> = [], bad_line: BadLine? = none }

fn Excerpt.of(piece: Piece, columns: Columns) -> Excerpt {
  var excerpt = Excerpt {}
  rows.each_row(
    piece.bytes,
    columns.layout.dialect,
    piece.first_line,
    row => excerpt.add(row, columns),
  ) catch e {
    excerpt.bad_line = match e {
      BadLine(bad) => bad
      BadQuote(bad) => BadLine { line: bad.line, fault: :quote(bad.fault) }
    }
  }

  excerpt
}

fn Excerpt.add(edit self, row: Row, columns: Columns) {
  Layout { dialect, width, species, collection, latitude, longitude, .. } = columns.layout
  line = row.line
  if row.size() != width { fail BadLine { line, fault: :wrong_cell_count } }
  word = dialect.unwrap(row.cell(columns.decision)).trim()
  decision = Decision.all.first_where(known => word.equals_no_case_ascii(known.word))
    else fail BadLine { line, fault: :unknown_word }
  if decision is :undecided { return }

  (place, position) = place_of(row.cell(latitude), row.cell(longitude), dialect)
  is_impossible = place is :too_large or (place is :typed and not position.is_usable())
  if decision is :right and is_impossible { fail BadLine { line, fault: :impossible } }

  var cells = List<u8>()
  for column in [species, collection, latitude, longitude, columns.decision] {
    cells.push(',')
    dialect.copy_cell(row.cell(column), edit cells)
  }

  subject = Subject {
    species: with_name(row.cell(species), dialect, name => copy name),
    collection: with_name(row.cell(collection), dialect, name => copy name),
    position,
  }

  can_apply = place is :typed and not subject.species.is_empty()
  @decided_rows.push((DecidedRow { line, cells, decision }, if can_apply { subject } else { none }))
}

fn add_excerpt(edit decided: Decisions, take excerpt: Excerpt) {
  for (row, subject) in take excerpt.decided_rows {
    line = row.line
    decided.add(row, subject) catch clash {
      fail BadLine { line, fault: :contradiction(clash.earlier_line) }
    }
  }

  if excerpt.bad_line is some(bad) { fail bad }
}
