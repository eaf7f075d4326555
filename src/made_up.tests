// Generates species and whole archives, favoring what real ones seldom have.
import random { Rng }
import ./batch { place_of, with_name }
import ./degrees
import ./globe { Position }
import ./helpers { at }
import ./layout { layout_of }
import ./records { Decision }
import ./rows

pub fn pick<T: Copy>(edit rng: Rng, choices: [T]) -> T { choices[rng.below(choices.size)] }

// Returns up to three populations that may touch or mirror each other, with typing mistakes.
// Coarse coordinates give ties.
pub fn positions(edit rng: Rng, count: Size) -> List<Position> {
  homes = List.filled_by(
    1 + rng.below(3),
    _ => (
      pick(edit rng, [-40.0, -19.0, -2.0, 0.0, 3.0, 19.0, 88.0]),
      pick(edit rng, [-179.0, -19.0, 0.0, 4.0, 47.0, 100.0, 180.0]),
      pick(edit rng, [0.0, 0.1, 1.0, 2.5, 6.0, 20.0]),
    ),
  )

  places = pick(edit rng, [0, 1, 5, 7])
  slip_percent = pick(edit rng, [0, 3, 30])
  List.filled_by(count, _ => {
    (north, east, width) = pick(edit rng, homes)
    step = width * rng.float() * rng.float()
    turn = 6.28 * rng.float()
    latitude = (north + step * turn.sin()).round_to(places)
    longitude = ((east + step * turn.cos() + 180.0).floor_mod(360.0) - 180.0).round_to(places)
    if rng.below(100) >= slip_percent { return at(latitude, longitude) }
    pick(edit rng, [
      at(latitude.abs(), longitude),
      at(latitude, longitude.abs()),
      at(longitude, latitude),
      at(longitude.abs(), latitude.abs()),
    ])
  })
}

// Right records are rare enough that many groups have none.
pub fn decision(edit rng: Rng) -> Decision {
  match rng.below(20) {
    0 => :right
    1..=3 => :wrong
    else => :undecided
  }
}

const long_name = "Ornithorhynchus anatinus subsp. longissimus (Shaw & Nodder 1799) var."
const names = ["frog", "frogs", "toad", long_name, "{long_name} b", "Rana, 1758", "a \"b\"", "x\ny"]
const odd_numbers = ["", " ", "NA", "0", "200", "+1.5", " 2", "1e1", "-.5", "7.", "1.123456789"]
const odd_notes = ["\"a\nb,c\"", "12°3'4\"S", "a\rb", "\"\"", "\"a \"\"b\"\"\"", long_name]

// Returns an archive of up to four species, with its columns in any order.
pub fn archive(edit rng: Rng, most_records: Size) -> Text {
  is_tsv = rng.below(4) == 0
  (separator, ending) = (if is_tsv { "\t" } else { "," }, pick(edit rng, ["\n", "\r\n"].list()))
  odd_percent = pick(edit rng, [0, 1, 10])
  var columns: List<Int> = [0, 1, 2, 3, 4, 5], species = names.list(), lines = List<Text>()
  rng.shuffle(edit columns)
  rng.shuffle(edit species)
  for name in species[..1 + rng.below(4)] {
    var holder = 0
    for position in positions(edit rng, rng.below(most_records + 1)) {
      if rng.below(8) == 0 { holder = rng.below(names.size) }
      var cells: List<Text> = [
        "{lines.size}",
        as_cell(name, is_tsv),
        as_cell(names[holder], is_tsv),
        degrees.format(position.latitude),
        degrees.format(position.longitude),
        "\"Here, there\"",
      ]

      if rng.below(100) < odd_percent { spoil(edit rng, edit cells) }
      line = columns.map(column => copy cells[column]).join(separator)
      is_broken = rng.below(500) < odd_percent
      lines.push(
        if is_broken { pick(edit rng, ["", "short", "{line}{separator}"].list()) } else { line }
      )
    }
  }

  if rng.below(4) == 0 { rng.shuffle(edit lines) }
  if rng.below(4) == 0 and lines.size > 0 { lines.push(copy lines[0]) }
  headings = [
    pick(edit rng, ["id", "other"].list()),
    "species",
    "collection",
    "lat",
    "lon",
    "notes",
  ]
  header = columns.map(column => headings[column]).join(separator)
  "{header}{ending}{lines.join(ending)}{if rng.below(2) == 0 { ending } else { "" }}"
}

// Returns rows of species, collection, latitude, longitude and decision, with no header. They're
// copied from an archive's, even its damaged ones, and none would be refused.
pub fn decisions(edit rng: Rng, input: Str) -> Text {
  (header, body) = input.cut('\n')
  layout = layout_of(header.trim_suffix("\r"))
  dialect = layout.dialect
  var made = Map<(List<u8>, List<u8>, Position), Decision>(), lines = List<Text>()
  rows.each_row(body else "", dialect, 2, row => {
    (species, north, east) =
      (row.cell(layout.species), row.cell(layout.latitude), row.cell(layout.longitude))
    collection = if rng.below(20) == 0 { "elsewhere".bytes } else { row.cell(layout.collection) }
    position = place_of(north, east, dialect).1
    key = (
      with_name(species, dialect, name => copy name),
      with_name(collection, dialect, name => copy name),
      position,
    )
    chosen = made.get_or_insert(key, decision(edit rng))
    if chosen is :right and not position.is_usable() { return }
    var line = List<u8>()
    for cell in [species, collection, north, east] {
      dialect.copy_cell(cell, edit line)
      line.push(',')
    }

    lines.push("{line.utf8_lossy()}{chosen.word}\n")
  })

  rng.shuffle(edit lines)
  lines.join("")
}

fn as_cell(text: Str, is_tsv: Bool) -> Text {
  if is_tsv { return text.replace("\n", " ") }
  if text.find_in(ascii_set(",\"\n")) is none { text } else { "\"{text.replace("\"", "\"\"")}\"" }
}

fn spoil(edit rng: Rng, edit cells: List<Text>) {
  column = rng.below(cells.size)
  cell = copy cells[column]
  cells[column] = match column {
    1 | 2 if not cell.has('"') => pick(edit rng, ["", " {cell} ", "\"{cell}\""].list())
    3 | 4 if rng.below(4) == 0 => "\"{cell}\""
    3 | 4 => pick(edit rng, odd_numbers)
    0 | 5 => pick(edit rng, odd_notes)
    else => ""
  }
}
