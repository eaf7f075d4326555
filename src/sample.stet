// All the records of one species, gathered from wherever they are in the archive.
import ./page { Page, RecordId }
import ./records { Records }
import ./span { Span }

// The sample's records from `start` on were next to each other in one page, from `first` on. If
// that page is in a file, it starts at `page_start`.
data Stretch { start: Size, first: RecordId, page_start: Size }

pub type Sample {
  pub readonly name: List<u8> = [],
  pub readonly records: Records = Records {},
  stretches: List<Stretch> = [],
}

pub fn Sample.new() -> Sample { Sample {} }

pub fn Sample.restart(edit self, name: [u8]) {
  @name.clear()
  @name.extend(name)
  @records.clear()
  @stretches.clear()
}

// Adds some of a page's records, which have to come after those that it has.
pub fn Sample.add(edit self, page: Page, from: Records, span: Span) {
  first = RecordId { page: page.number, index: u32(span.start) }
  @stretches.push(Stretch {
    start: @records.size(),
    first,
    page_start: page.extent()?.start else 0,
  })

  @records.extend(from, span.start, span.end)
}

// Adds the records that come next.
pub fn Sample.append(edit self, more: Sample) {
  for stretch in more.stretches {
    @stretches.push(Stretch { ..stretch, start: @records.size() + stretch.start })
  }

  @records.append(more.records)
}

inline fn Sample.stretch_of(self, record: Size) -> Size {
  @stretches.partition_point(stretch => stretch.start <= record) - 1
}

// Returns where a record's row is in the file. The records need to have their offsets.
pub fn Sample.row(self, record: Size) -> Span {
  number = @stretch_of(record)
  page_start = @stretches[number].page_start
  Span {
    start: page_start + @records.offsets[record + number],
    end: page_start + @records.offsets[record + number + 1],
  }
}

pub inline fn Sample.id(self, record: Size) -> RecordId {
  stretch = @stretches[@stretch_of(record)]
  RecordId { page: stretch.first.page, index: stretch.first.index + u32(record - stretch.start) }
}
