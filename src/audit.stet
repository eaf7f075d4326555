// Reads an archive and assesses its species, on all cores, and puts together what each core found.
import cores
import io
import ./desk { Desks, Office, at_desk }
import ./layout { Layout }
import ./ledger { Example, Holder, Ledger, Report, Species }
import ./names { CollectionNames, Names, SpeciesNames }
import ./page { Page, Quotes, RecordId }
import ./pieces { Stream }
import ./rows { BadQuote }
import ./shelves { Shelf }
import ./survey { Rules }
import ./tally { Collection, Tally }

pub data Request { report: Report, rules: Rules, piece_bytes: Size = pieces.default_piece_bytes }

// Its lists are in the archive's order, and have as much as a `Ledger` keeps for the report.
pub data Audit {
  pages: List<Page>,
  collection_names: List<List<u8>>,  // by number
  collections: List<(Size, Collection)> = [],
  species: List<Species> = [],
  examples: List<Example> = [],
  population_count: Int = 0,
  repair_count: Int = 0,
}

pub fn Audit.total(self) -> Collection {
  var total = Collection {}
  for (_, counts) in @collections { total.add(counts) }
  total
}

pub fn Audit.line(self, id: RecordId) -> Int { @pages[id.page].line(id.index) }

pub fn Audit.of(take reader: io.Reader, request: Request) -> Audit {
  header = reader.read_line() else []
  layout = Layout.of(header)
  with Desks = Office.new(layout, request.rules, request.report),
      CollectionNames = Names.new(),
      SpeciesNames = Names.new() {
    ((pages, held), _) = cores.fold_stream(
      Stream.new(reader, layout.dialect, request.piece_bytes),
      Stream.next,
      :in_order,
      (List<Page>(), List<Shelf>()),
      piece => at_desk((edit desk) => {
        desk.batch.parse(piece.bytes) catch bad {
          fail BadQuote { line: piece.first_line + bad.line, fault: bad.fault }
        }

        desk.ledger.count_records(piece.number, desk.batch)
        page = Page {
          number: piece.number,
          records: desk.batch.records.size(),
          lines: desk.batch.lines,
          quotes: if request.report.quotes_records {
            Quotes.of(piece.bytes, layout)
          } else {
            Quotes.none()
          },
        }

        (page, Shelf.of(edit desk))
      }),
      (edit so_far, take read) => {
        so_far.0.push(read.0)
        so_far.1.push(read.1)
      },
    )

    shelves.assess_all(held, pages)
    put_together(pages, Desks.close(), CollectionNames.all())
  }
}

fn put_together(
  take pages: List<Page>,
  take ledgers: List<Ledger>,
  take collection_names: List<List<u8>>,
) -> Audit {
  var next_line = 2
  for edit page in pages {
    page.first_line = next_line
    next_line += page.lines.count
  }

  var holders = List.filled(collection_names.size, Holder {}), nameless = Species {}
  var audit = Audit { pages, collection_names }
  for edit ledger in ledgers {
    for number, holder in ledger.holders {
      if holder.first < holders[number].first { holders[number].first = holder.first }
      holders[number].counts.add(holder.counts)
    }

    for number, edit remarks in ledger.remarks {
      audit.pages[number].remarks.push(replace(edit remarks, page.Remarks {}))
    }

    nameless.add(ledger.nameless)
    audit.species.append(ledger.species.take())
    audit.examples.append(ledger.examples.take())
    audit.population_count += ledger.population_count
    audit.repair_count += ledger.repair_count
  }

  if nameless.tally.records > 0 { audit.species.push(nameless) }
  audit.species.sort_by(species => species.first)
  audit.examples.sort_by(example => example.id)
  audit.collections = List.filled_by(holders.size, number => (Size(number), holders[number].counts))
  audit.collections.sort_by(((number, _)) => holders[number].first)
  audit
}
