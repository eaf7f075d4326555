// Assesses each species as soon as its last record has been read, and then forgets its records.
// That works only if each species' records are together, as they are in an archive's export.
import io
import xxh
import ./desk { Desk }
import ./page { Page }
import ./pieces { Extent }
import ./sample { Sample }
import ./seen { Seen }

// Some species' records aren't together, so what has been found so far may be wrong.
pub data Scattered {}

// Reads a piece, and assesses the species that end in it.
pub fn assess_piece(edit desk: Desk, file: io.File, extent: Extent) -> Page {
  page = desk.read(file, extent)
  runs = desk.batch.runs.size

  // Records with no species are assessed first, so that they don't split a species in two.
  for number in 0..runs {
    run = desk.batch.runs[number]
    if run.name.size() > 0 { continue }
    desk.sample.restart("")
    desk.sample.add(page, desk.batch.records, run.records)
    desk.assess_in_file(file)
  }

  var edges = List<Sample>(), closed = List<u64>()
  desk.sample.restart("")
  for number in 0..runs {
    run = desk.batch.runs[number]
    if run.name.size() == 0 { continue }
    if desk.batch.name(run) != desk.sample.name {
      if edges.size > 0 {
        closed.push(fingerprint(desk.sample))
        desk.assess_in_file(file)
      } else if not desk.sample.name.is_empty() {
        edges.push(replace(edit desk.sample, Sample.new()))
      }

      desk.sample.restart(desk.batch.name(run))
    }

    desk.sample.add(page, desk.batch.records, run.records)
  }

  if not desk.sample.name.is_empty() { edges.push(replace(edit desk.sample, Sample.new())) }
  for sample in take Seams.sew(extent.number, extent.is_last, edges, closed) {
    assess_whole(edit desk, file, sample)
  }

  page
}

fn assess_whole(edit desk: Desk, file: io.File, take sample: Sample) {
  small = replace(edit desk.sample, sample)
  desk.assess_in_file(file)
  desk.assessor.release_after(desk.sample.records.size())
  desk.sample = small
}

// If two names have the same one, the file is only taken for a scattered one, which is slower.
fn fingerprint(sample: Sample) -> u64 { xxh.xxh64(sample.name) }

// A piece's first and last species may go on into its neighbors, which other cores have. Those are
// its edges, and they're joined here in the order of the pieces.
pub type Stitcher {
  next: u32 = 0,
  last: u32? = none,
  early: Map<u32, List<Sample>> = Map(),
  open: Sample? = none,
  seen: Seen = Seen.new(),
}

pub locked port Seams = Stitcher { sew }

pub fn Stitcher.new() -> Stitcher { Stitcher {} }

// `closed` has a fingerprint of each of the piece's other species. Returns those that are now
// whole.
fn Stitcher.sew(
  edit self,
  piece: u32,
  is_last: Bool,
  take edges: List<Sample>,
  closed: [u64],
) -> List<Sample> fails Scattered {
  for species in closed { @meet(species) }
  if is_last { @last = piece }
  @early.put(piece, edges)
  var whole = List<Sample>()
  while @early.swap_remove(@next) is some(ready) {
    for place, edge in take ready {
      if place == 0 and edit @open is some(open) and open.name == edge.name {
        open.append(edge)
      } else {
        @meet(fingerprint(edge))
        if replace(edit @open, edge) is some(ended) { whole.push(ended) }
      }
    }

    if @last == @next and @open.take() is some(ended) { whole.push(ended) }
    @next += 1
  }

  whole
}

fn Stitcher.meet(edit self, species: u64) {
  if not @seen.add(species) { fail Scattered {} }
}
