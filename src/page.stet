// What's remembered of each piece of an archive, so that reports can cite and quote its records.
import leb128
import ./assess { Verdict }
import ./pieces { Extent }
import ./quoting { Quotes }
import ./range { Repair }
import ./span { Span }

// Ids are in the archive's order.
pub data RecordId { page: u32, index: u32 }
pub RecordId is Ordered

// Most records start on the line after the last one's, so only the others are listed.
pub type Lines { jumps: List<Jump> = [], pub readonly count: Int = 0 }

// From this record on, a record's line is `extra` more than its index.
data Jump { index: Size, extra: Int }

pub fn Lines.new() -> Lines { Lines {} }

pub inline fn Lines.note(edit self, index: Size, line: Int) {
  if line - index != (@jumps.last()?.extra else 0) {
    @jumps.push(Jump { index, extra: line - index })
  }
}

pub fn Lines.end_at(edit self, count: Int) { @count = count }

pub inline fn Lines.of(self, index: Size) -> Int {
  index + (@jumps[..@jumps.partition_point(jump => jump.index <= index)].last()?.extra else 0)
}

// `cells` is a span of its remarks' cells, and `km` is the distance from the population's middle.
pub data Proposal { index: u32, km: u16, repair: Repair, cells: Span }

// What one core found out about some of a page's records, in no particular order. Few verdicts
// have a reason, so `verdicts` has a number of varying length for each of those.
pub data Remarks { verdicts: List<u8> = [], proposals: List<Proposal> = [], cells: List<u8> = [] }

pub inline fn Remarks.add_verdict(edit self, index: u32, verdict: Verdict) {
  leb128.put(edit @verdicts, u64(Int(index) * Verdict.all.size + Int(verdict)))
}

// Where a report can find a page's cells. Reading a file again is quicker than holding them.
pub type Origin = in_file(extent: Extent, checksum: u32) | kept(Quotes) | not_needed

pub data Page {
  number: u32,
  records: Size,
  lines: Lines,
  origin: Origin,
  first_line: Int = 0,
  remarks: List<Remarks> = [],
}

pub fn Page.extent(self) -> Extent? {
  if @origin is :in_file(extent, _) { extent } else { none }
}

pub inline fn Page.line(self, index: Size) -> Int { @first_line + @lines.of(index) }

// Returns a verdict for each record.
pub fn Page.verdicts(self) -> List<Verdict> {
  claim result.size == @records

  var verdicts = List.filled(@records, Verdict.within)
  for remarks in @remarks {
    var at = 0
    while leb128.read(remarks.verdicts, edit at) is some(code) {
      verdicts[Int(code) / Verdict.all.size] = Verdict.all[Int(code) % Verdict.all.size]
    }
  }

  verdicts
}
