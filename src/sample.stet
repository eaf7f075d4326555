// All the records of one species, gathered from wherever they are in the archive.
import ./page { RecordId }
import ./records { Records }
import ./span { Span }

// The sample's records from `start` on were next to each other in one page, from `first` on.
data Stretch { start: Size, first: RecordId }

pub type Sample {
  pub readonly name: List<u8> = [],
  pub readonly records: Records = Records {},
  stretches: List<Stretch> = [],
}

pub fn Sample.new() -> Sample { Sample {} }

pub fn Sample.restart(edit self, name: [u8]) {
  @name.clear()
  @name.extend(name)
  @records.clear()
  @stretches.clear()
}

// Adds some of a page's records, which have to come after those that it has.
pub fn Sample.add(edit self, page: u32, from: Records, span: Span) {
  first = RecordId { page, index: u32(span.start) }
  @stretches.push(Stretch { start: @records.size(), first })
  @records.extend(from, span.start, span.end)
}

pub inline fn Sample.id(self, record: Size) -> RecordId {
  stretch = @stretches[@stretches.partition_point(stretch => stretch.start <= record) - 1]
  RecordId { page: stretch.first.page, index: stretch.first.index + u32(record - stretch.start) }
}
