// All the records of one species, gathered from wherever they are in the archive.
import xxh
import ./decisions { Decisions, Reviewed }
import ./globe { Position }
import ./page { Page, RecordId }
import ./records { Place, Records }
import ./roll { Roll }
import ./span { Span }

// The sample's records from `start` on were next to each other in one page, from `first` on. If
// that page is in a file, it starts at `page_start`.
data Stretch { start: Size, first: RecordId, page_start: Size }

// For proofs: one record of the archive, and the species that it's taken to be of.
pub spec data Specimen {
  page: Int,
  index: Int,
  species: List<u8>,
  place: Place?,
  position: Position?,
  collection: u32?,
}

pub spec fn specimens_in(page: Int, from: Records, span: Span, species: [u8]) -> [Specimen] {
  range_list(span.start, span.end).map(index => Specimen {
    page,
    index,
    species,
    place: from.places.get(index),
    position: from.positions.get(index),
    collection: from.collections.get(index),
  })
}

pub type Sample {
  pub readonly name: List<u8> = [],
  pub readonly records: Records = Records {},
  stretches: List<Stretch> = [],
  pub readonly specimens: ProofOnly<List<Specimen>> = proof_only([]),
}
  claim @records.is_whole() and @specimens.size == @records.size()
  claim every record, specimen in @specimens {
    specimen.species == @name
      and specimen.place == @records.places[record]
      and specimen.position == @records.positions[record]
      and specimen.collection == @records.collections[record]
  }
  claim lead_to(@stretches, @specimens)

// Whether the stretches are in order, and say where each specimen came from.
spec fn lead_to(stretches: [Stretch], specimens: [Specimen]) -> Bool {
  (stretches.first()?.start else specimens.size) == 0
    and (every later, stretch in stretches {
      stretch.start <= specimens.size
        and every earlier in 0..later { stretches[earlier].start <= stretch.start }
    })
    and every number, stretch in stretches {
      every record, specimen in specimens {
        if stretch.start <= record
            and (number == stretches.size - 1 or record < stretches[number + 1].start) {
          specimen.page == stretch.first.page
            and specimen.index == stretch.first.index + record - stretch.start
        }
      }
    }
}

// If two names have the same one, the file is only taken for a scattered one, which is slower.
pub fn fingerprint(name: [u8]) -> u64 { xxh.xxh64(name) }

// Records with no species leave no fingerprint, since they needn't be assessed together.
pub spec fn Sample.marks(self) -> [u64] {
  if @name.is_empty() { [] } else { [fingerprint(@name)] }
}

pub fn Sample.new() -> Sample {
  claim result.specimens.is_empty() and result.name.is_empty()

  Sample {}
}

pub fn Sample.restart(edit self, name: [u8]) {
  claim @name == name and @specimens.is_empty()

  @name.clear()
  @name.extend(name)
  @records.clear()
  @stretches.clear()
  @specimens = proof_only([])
}

// Adds some of a page's records, which have to come after those that it has.
pub fn Sample.add(edit self, page: Page, from: Records, span: Span) {
  proved require from.is_whole()
  claim @specimens == old @specimens + specimens_in(page.number, from, span, @name)

  first = RecordId { page: page.number, index: u32(span.start) }
  @stretches.push(Stretch {
    start: @records.size(),
    first,
    page_start: page.extent()?.start else 0,
  })

  @records.extend(from, span.start, span.end)
  @specimens = proof_only(@specimens + specimens_in(page.number, from, span, @name))
}

// Adds the records that come next.
pub fn Sample.append(edit self, more: Sample) {
  proved require more.name == @name
  claim @specimens == old @specimens + more.specimens

  for number, stretch in more.stretches {
    invariant @stretches
      == old @stretches + more.stretches[..number].map(earlier => Stretch {
        ..earlier,
        start: min(@records.size() + earlier.start, 1 << 56),
      })

    @stretches.push(Stretch { ..stretch, start: @records.size() + stretch.start })
  }

  @records.append(more.records)
  @specimens = proof_only(@specimens + more.specimens)
}

// Gives the records their decisions, once they've all been added.
pub fn Sample.review(edit self, decided: Decisions, edit reviewed: Reviewed) {
  claim @specimens == old @specimens and @name == old @name
  claim decided.are_applied_to(@name, @records)

  decided.apply(@name, edit @records, edit reviewed)
}

pub fn Sample.call_roll(self, edit roll: Roll) {
  species = fingerprint(@name)
  for number, stretch in @stretches {
    size = (@stretches.get(number + 1)?.start else @records.size()) - stretch.start
    start: Size = stretch.first.index
    roll.call(species, stretch.first.page, Span { start, end: start + size })
  }
}

inline fn Sample.stretch_of(self, record: Size) -> Size {
  @stretches.partition_point(stretch => stretch.start <= record) - 1
}

// Returns where a record's row is in the file. The records need to have their offsets.
pub fn Sample.row(self, record: Size) -> Span {
  number = @stretch_of(record)
  page_start = @stretches[number].page_start
  Span {
    start: page_start + @records.offsets[record + number],
    end: page_start + @records.offsets[record + number + 1],
  }
}

pub spec fn Sample.has_id(self, record: Int, id: RecordId) -> Bool {
  @specimens.get(record) is some(specimen)
    and specimen.page == id.page
    and specimen.index == id.index
}

pub inline fn Sample.id(self, record: Size) -> RecordId {
  claim record >= @records.size() or @has_id(record, result)

  stretch = @stretches[@stretch_of(record)]
  RecordId { page: stretch.first.page, index: stretch.first.index + u32(record - stretch.start) }
}
