// The records report, which has a row for every record, in the archive's order.
import cores
import crc
import io
import ./assess { Verdict }
import ./audit { Audit }
import ./layout { Layout }
import ./output { Output }
import ./page { Page }
import ./quoting { Plan, Quotes, stride }
import ./scan { Cell, Scanner, Window }

// Some of the report. `bytes` keeps its length from page to page, so that it's never cleared again.
data Sheet { bytes: List<u8> = [], size: Size = 0 }

inline fn Sheet.add(edit self, text: [u8]) {
  @bytes.grow_to(@size + text.size, 0)
  @bytes[@size..@size + text.size].copy_from(text)
  @size += text.size
}

// What a core needs to read a page again.
data Reading { scanner: Scanner, buffer: List<u8> = [] }

port type Spares<T: Owned> { idle: List<T> = [] }

fn Spares.borrow<T: Owned>(edit self) -> T? { @idle.pop() }

fn Spares.give_back<T: Owned>(edit self, take spare: T) { @idle.push(spare) }

locked port Sheets = Spares<Sheet> { borrow, give_back }
locked port Readings = Spares<Box<Reading>> { borrow, give_back }

pub const headings = "{quoting.headings},status,reason"

// `file` has the archive, unless it was a stream.
pub fn write(audit: Audit, file: read io.File?, edit out: Output) {
  out.add("{headings}\n")
  with Sheets = Spares<Sheet> {}, Readings = Spares<Box<Reading>> {} {
    out = cores.fold(
      audit.pages,
      :in_order,
      out.take(),
      listed => render(listed, audit.layout, file),
      (edit to, take sheet) => {
        to.add(sheet.bytes[..sheet.size])
        Sheets.give_back(sheet)
      },
    )
  }
}

fn render(listed: Page, layout: Layout, file: read io.File?) -> Sheet {
  var sheet = Sheets.borrow() else Sheet {}
  sheet.size = 0
  match listed.origin {
    :kept(quotes) => sheet.add_kept(listed, quotes)
    :in_file(extent, checksum) => {
      source = file else panic("the pages are in a file")
      var reading = Readings.borrow()
        else Box.of(Reading { scanner: Scanner.new(layout.dialect, layout.width) })
      edit buffer = reading.value.buffer
      if not extent.read(source, edit buffer) or crc.crc32c(0, buffer[..extent.size]) != checksum {
        fail source.error(:changed)
      }

      sheet.add_read(listed, layout, edit reading.value, extent.size) catch _ {
        fail source.error(:changed)
      }

      Readings.give_back(reading)
    }
    :not_needed => panic("this report needs the cells")
  }

  sheet
}

// Some text that's short enough to be copied in one stride.
data Short { bytes: [u8; stride], size: u8 }

fn Short.of(text: [u8]) -> Short {
  var short = Short { bytes: [0; stride], size: u8(text.size) }
  short.bytes[..text.size].copy_from(text)
  short
}

inline fn Short.write(self, edit out: [u8], at: Size) -> Size {
  edit to = out[at..at + stride]
  for k in 0..stride { to[k] = @bytes[k] }
  at + @size
}

inline fn Short.text(self) -> [u8] { @bytes[..@size] }

const endings: List<Short> =
  Verdict.all.map(verdict => Short.of(",{verdict.status.name},{verdict.reason}\n"))

fn Sheet.add_kept(edit self, listed: Page, quotes: Quotes) {
  @bytes.clear()
  for index, verdict in listed.verdicts() {
    @bytes.extend_number(listed.line(index), 10)
    @bytes.extend(quotes.at(index))
    @bytes.extend(endings[Int(verdict)].text())
  }

  @size = @bytes.size
}

fn Sheet.add_read(edit self, listed: Page, layout: Layout, edit reading: Reading, size: Size) {
  verdicts = listed.verdicts()
  var index: Size = 0, text = List<u8>()
  _ = reading.scanner.split(reading.buffer, size, part => match part {
    :window(window) => {
      @add_window(
        window,
        Plan.of(window, layout),
        listed.first_line + window.first_line,
        verdicts[index..index + window.rows],
      )
      index += window.rows
    }
    :row(row, _) => {
      text.clear()
      text.extend_number(listed.first_line + row.line, 10)
      quoting.quote(row, layout, edit text)
      text.extend(endings[Int(verdicts[index])].text())
      @add(text)
      index += 1
    }
  })
}

const digit_pairs: List<u16> = List.filled_by(100, n => "{n.zero_pad(2)}".bytes.load_le16(0))

fn Sheet.add_window(edit self, window: Window, plan: Plan, first_line: Int, verdicts: [Verdict]) {
  @bytes.grow_to(@size + quoting.room_for(window) + 2 * stride * window.rows, 0)
  var row: Size = 0
  while row < verdicts.size {
    // Up to the next hundred, only a line's last two digits change.
    line = first_line + row
    digits = Short.of("{line}")
    pairs = digit_pairs[line % 100..min(100, line % 100 + verdicts.size - row)]
    count = if line < 10 {
      0
    } else {
      @add_rows(window, plan, row, digits, pairs, verdicts[row..row + pairs.size])
    }

    row += count
    if count == 0 {
      @size = digits.write(edit @bytes, @size)
      @size = plan.quote_slowly(window, row, edit @bytes, @size)
      @size = endings[Int(verdicts[row])].write(edit @bytes, @size)
      row += 1
    }
  }
}

// Returns how many of the rows it added, since it stops at one that has to be quoted slowly.
simd fn Sheet.add_rows(
  edit self,
  window: Window,
  plan: Plan,
  first_row: Size,
  digits: Short,
  pairs: [u16],
  verdicts: [Verdict],
) -> Size {
  require verdicts.size == pairs.size

  edit out = @bytes[..]
  var at = @size, first: Cell = first_row * window.width
  for step, pair in pairs {
    cells_at = digits.write(edit out, at)
    out.store_le16(cells_at - 2, pair)
    ending_at = plan.quote(window, first, edit out, cells_at) else {
      @size = at
      return step
    }

    at = endings[Int(verdicts[step])].write(edit out, ending_at)
    first += window.width
  }

  @size = at
  pairs.size
}
