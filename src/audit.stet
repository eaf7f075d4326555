// Reads an archive and assesses its species, on all cores, and puts together what each core found.
import cores
import io
import ./decisions { Decisions, Reviewed }
import ./desk { Desks, Office, at_desk }
import ./grouped { Scattered, Seams, Stitcher }
import ./headers { Header }
import ./layout { Layout }
import ./ledger { Example, Holder, Ledger, Report, Species }
import ./names { CollectionNames, Names, SpeciesNames }
import ./page { Page, RecordId }
import ./pieces { CannotCut, Cutter, Stream }
import ./roll { Roll }
import ./rows { BadQuote }
import ./shelves { Shelf }
import ./survey { Rules }
import ./tally { Collection, Tally }

pub data Request {
  report: Report,
  rules: Rules,
  piece_bytes: Size,
  decisions: Frozen<Decisions> = Frozen.of(Decisions.new()),
}

// Its lists are in the archive's order, and have as much as a `Ledger` keeps for the report.
pub data Audit {
  layout: Layout,
  pages: List<Page>,
  collection_names: List<List<u8>>,  // by number
  decisions: Frozen<Decisions>,
  reviewed: Reviewed = Reviewed.new(),
  collections: List<(Size, Collection)> = [],
  species: List<Species> = [],
  examples: List<Example> = [],
  population_count: Int = 0,
  repair_count: Int = 0,
  kept_changing: Bool = false,  // the file changed during its last reading too
}

pub fn Audit.total(self) -> Collection {
  var total = Collection {}
  for (_, counts) in @collections { total.add(counts) }
  total
}

pub fn Audit.line(self, id: RecordId) -> Int { @pages[id.page].line(id.index) }

// Reads a stream in order.
pub fn Audit.of_stream(take reader: io.Reader, request: Request) -> Audit {
  layout = Layout.of(Header.read(edit reader))
  with Desks = office(layout, request, is_file: false),
      CollectionNames = copy request.decisions.collections,
      SpeciesNames = Names.new() {
    (read, _) = cores.fold_stream(
      Stream.new(reader, layout, request.piece_bytes),
      Stream.next,
      :in_order,
      Shelved {},
      piece => at_desk((edit desk) => (desk.parse(piece), Shelf.of(edit desk))),
      Shelved.add,
    )

    shelves.assess_all(read.shelves, read.pages, (edit desk) => desk.assess_in_pages(read.pages))
    put_together(layout, read.pages, request.decisions)
  }
}

// If the file changes meanwhile, this starts again. That goes for a broken header or quote too,
// which may only have been half written.
pub fn Audit.of_file(file: io.File, request: Request) -> Audit {
  before = file.stat()
  if before.kind is not :file { return Audit.of_stream(file.reader(), request) }
  audit = read_file(file, request) catch e {
    if file.stat() == before { fail e }
    return read_again(file, request)
  }

  if file.stat() == before { audit } else { read_again(file, request) }
}

// This is the last try, so that a file that keeps growing still gets a report. As a stream, it's
// read just once.
fn read_again(file: io.File, request: Request) -> Audit {
  before = file.stat()
  var audit = Audit.of_stream(file.reader(), request)
  audit.kept_changing = file.stat() != before
  audit
}

// Reads a file on all cores. If it can't be cut or has a broken quote, it's read as a stream.
fn read_file(file: io.File, request: Request) -> Audit {
  var reader = file.reader()
  size = reader.size() else 0
  if size <= request.piece_bytes { return Audit.of_stream(reader, request) }

  layout = Layout.of(Header.read(edit reader))
  cutter = Cutter.new(layout, request.piece_bytes, reader.position(), size)
  (read_grouped(file, cutter, layout, request) catch Scattered(_) {
    read_shelved(file, cutter, layout, request)
  }) catch CannotCut(_) {
    Audit.of_stream(file.reader(), request)
  }
}

fn read_grouped(file: io.File, cutter: Cutter, layout: Layout, request: Request) -> Audit {
  with Desks = office(layout, request, is_file: true),
      CollectionNames = copy request.decisions.collections,
      Seams = Stitcher.new() {
    // In any order, so that the other cores go on while one assesses a common species.
    var (pages, _) = cores.fold_stream(
      cutter,
      (edit rest) => rest.next(file),
      :any_order,
      List<Page>(),
      extent => at_desk((edit desk) => grouped.assess_piece(edit desk, file, extent)),
      (edit so_far, take read) => so_far.push(read),
    )

    pages.sort_by(read => read.number)
    put_together(layout, pages, request.decisions)
  }
}

fn read_shelved(file: io.File, cutter: Cutter, layout: Layout, request: Request) -> Audit {
  with Desks = office(layout, request, is_file: true),
      CollectionNames = copy request.decisions.collections,
      SpeciesNames = Names.new() {
    (read, _) = cores.fold_stream(
      cutter,
      (edit rest) => rest.next(file),
      :in_order,
      Shelved {},
      extent => at_desk((edit desk) => (desk.read(file, extent), Shelf.of(edit desk))),
      Shelved.add,
    )

    shelves.assess_all(read.shelves, read.pages, (edit desk) => desk.assess_in_file(file))
    put_together(layout, read.pages, request.decisions)
  }
}

data Shelved { pages: List<Page> = [], shelves: List<Shelf> = [] }

fn Shelved.add(edit self, take read: (Page, Shelf)) {
  @pages.push(take read.0)
  @shelves.push(take read.1)
}

fn office(layout: Layout, request: Request, is_file: Bool) -> Office {
  Office {
    layout,
    rules: request.rules,
    decisions: request.decisions,
    report: request.report,
    is_file,
  }
}

// Whether no page is missing, and each of their records was assessed once, with its own species.
fn is_all_assessed(pages: [Page], ledgers: [Ledger]) -> Bool {
  var read = Roll {}, assessed = Roll {}
  for ledger in ledgers {
    read.add(ledger.read)
    assessed.add(ledger.assessed)
  }

  assessed == read
    and assessed.records == pages.sum(listed => listed.records)
    and every number in 0..pages.size { pages[number].number == number }
}

fn put_together(layout: Layout, take pages: List<Page>, decided: Frozen<Decisions>) -> Audit {
  claim is_all_assessed returned true

  var ledgers = Desks.close()
  if not is_all_assessed(pages, ledgers) { panic("a record was lost, repeated or misfiled") }
  collection_names = CollectionNames.all()
  var next_line = layout.first_line
  for edit page in pages {
    page.first_line = next_line
    next_line += page.lines.count
  }

  var holders = List.filled(collection_names.size, Holder {}), nameless = Species {}
  var audit = Audit { layout, pages, collection_names, decisions: decided }
  for edit ledger in ledgers {
    for number, holder in ledger.holders {
      if holder.first < holders[number].first { holders[number].first = holder.first }
      holders[number].counts.add(holder.counts)
    }

    for number, edit remarks in ledger.remarks {
      audit.pages[number].remarks.push(replace(edit remarks, page.Remarks {}))
    }

    audit.reviewed.add(ledger.reviewed)
    nameless.add(ledger.nameless)
    audit.species.append(ledger.species.take())
    audit.examples.append(ledger.examples.take())
    audit.population_count += ledger.population_count
    audit.repair_count += ledger.repair_count
  }

  if nameless.tally.records > 0 { audit.species.push(nameless) }
  audit.species.sort_by(species => species.first)
  audit.examples.sort_by(example => example.id)
  audit.collections = List.filled_by(holders.size, number => (Size(number), holders[number].counts))

  // The decisions may name collections that the archive doesn't have.
  audit.collections.retain(((_, counts)) => counts.tally.records > 0)
  audit.collections.sort_by(((number, _)) => holders[number].first)
  audit
}
