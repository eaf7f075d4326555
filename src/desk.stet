// Everything that a core needs for its work. It's passed from job to job, so that no job has to
// allocate it or bring it into the cache.
import crc
import io
import ./assess { Assessor }
import ./batch { Batch, Tools }
import ./decisions { Decisions }
import ./layout { Layout }
import ./ledger { Ledger, Report }
import ./names { Known }
import ./page { Origin, Page }
import ./pieces { CannotCut, Extent, Piece }
import ./quoting { Quotes }
import ./rows { BadQuote }
import ./sample { Sample }
import ./span { Span }
import ./survey { Rules }

// `buffer` starts with the piece of the file that was `last_read`.
pub data Desk {
  layout: Layout,
  tools: Tools,
  batch: Batch,
  species: Known = Known.new(),
  sample: Sample = Sample.new(),
  decisions: Frozen<Decisions>,
  assessor: Assessor,
  ledger: Ledger,
  buffer: List<u8> = [],
  last_read: Span = Span { start: 0, end: 0 },
}

// Parses a piece of a stream into the batch.
pub fn Desk.parse(edit self, piece: Piece) -> Page {
  claim if succeeds { @batch.is_whole() }

  @batch.parse(edit @tools, piece.bytes, piece.bytes.size) catch bad {
    fail BadQuote { line: piece.first_line + bad.line, fault: bad.fault }
  }

  is_quoted = @ledger.report.quotes_records
  @page(
    piece.number,
    if is_quoted {
      :kept(Quotes.of(piece.bytes, @layout, edit @tools.scanner))
    } else {
      :not_needed
    },
  )
}

// Reads a piece of a file, and parses it into the batch.
pub fn Desk.read(edit self, file: io.File, extent: Extent) -> Page {
  claim if succeeds { @batch.is_whole() }

  if not extent.read(file, edit @buffer) { fail CannotCut {} }
  @last_read = Span { start: extent.start, end: extent.start + extent.size }
  @batch.parse(edit @tools, @buffer, extent.size) catch _ { fail CannotCut {} }
  checksum = if @ledger.report is :records { crc.crc32c(0, @buffer[..extent.size]) } else { 0 }
  @page(extent.number, :in_file(extent, checksum))
}

fn Desk.page(edit self, number: u32, take origin: Origin) -> Page {
  proved require @batch.is_whole()

  @ledger.count_records(number, @batch)
  Page { number, records: @batch.records.size(), lines: @batch.lines, origin }
}

fn Desk.judge_sample(edit self) {
  claim @sample.specimens == old @sample.specimens and @sample.name == old @sample.name
  claim @decisions.value.are_applied_to(@sample.name, @sample.records)
  claim @assessor.surveyor.is_survey_of(@sample.records.positions)
  claim @assessor.has_judged(@sample.records, not @sample.name.is_empty())

  @sample.review(@decisions.value, edit @ledger.reviewed)
  @assessor.assess(@sample.records, not @sample.name.is_empty())
}

// Assesses the sample, whose records are in this file.
pub fn Desk.assess_in_file(edit self, file: io.File) {
  claim if succeeds {
    @ledger.entered == old @ledger.entered + @sample.specimens
      and @ledger.entered_species == old @ledger.entered_species + @sample.marks()
  }

  @judge_sample()
  @ledger.enter(@sample, @assessor, (record, edit out) => {
    row = @sample.row(record)
    if @last_read.start <= row.start and row.end <= @last_read.end {
      quote_row(
        @buffer[row.start - @last_read.start..row.end - @last_read.start],
        @layout,
        edit out,
      )
    } else {
      quote_row(file.read_exact(row.start, row.size()) else fail CannotCut {}, @layout, edit out)
    }
  })
}

// It can only fail if the file has changed.
fn quote_row(bytes: [u8], layout: Layout, edit out: List<u8>) {
  rows.each_row(bytes, layout.dialect, 0, row => quoting.quote(row, layout, edit out)) catch _ {
    fail CannotCut {}
  }
}

// Assesses the sample, whose records are in these pages of a stream.
pub fn Desk.assess_in_pages(edit self, pages: [Page]) {
  claim @ledger.entered == old @ledger.entered + @sample.specimens

  @judge_sample()
  @ledger.enter(@sample, @assessor, (record, edit out) => {
    id = @sample.id(record)
    :kept(quotes) = pages[id.page].origin else panic("a stream's cells are kept for its repairs")
    out.extend(quotes.at(id.index))
  })
}

pub data Office {
  layout: Layout,
  rules: Rules,
  decisions: Frozen<Decisions>,
  report: Report,
  is_file: Bool,
  idle: List<Box<Desk>> = [],
}

pub locked port Desks = Office { borrow, give_back, close }

fn Office.borrow(edit self) -> Box<Desk> {
  @idle.pop() else Box.of(Desk {
    layout: @layout,
    tools: Tools.new(@layout),
    batch: Batch.new(@layout, has_offsets: @is_file and @report is :repairs),
    decisions: @decisions,
    assessor: Assessor.new(@rules),
    ledger: Ledger { report: @report },
  })
}

fn Office.give_back(edit self, take desk: Box<Desk>) { @idle.push(desk) }

// Returns every desk's ledger.
fn Office.close(edit self) -> List<Ledger> {
  var ledgers = List<Ledger>()
  while @idle.pop() is some(desk) { ledgers.push(desk.ledger) }
  ledgers
}

pub inline fn at_desk<T: Owned, E>(work: fn(edit Desk) -> T fails E) -> T {
  var desk = Desks.borrow()
  done = work(edit desk.value)
  Desks.give_back(desk)
  done
}
