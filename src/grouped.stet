// Assesses each species as soon as its last record has been read, and then forgets its records.
// That works only if each species' records are together, as they are in an archive's export.
import io
import ./batch { Batch }
import ./desk { Desk }
import ./page { Page }
import ./pieces { Extent }
import ./sample { Sample, Specimen, fingerprint, specimens_in }
import ./seen { Seen }

// Some species' records aren't together, so what has been found so far may be wrong.
pub data Scattered {}

// Reads a piece, and assesses the species that end in it.
pub fn assess_piece(edit desk: Desk, file: io.File, extent: Extent) -> Page {
  spec earlier = old desk.ledger

  // What's assessed is the piece's records, less those that go to the seams, plus those that come
  // back.
  claim if succeeds {
    any Seams.sew(_, _, edges, _) returned whole {
      every specimen: Specimen {
        desk.ledger.entered.count_of(specimen) + count_in(edges, specimen)
          == earlier.entered.count_of(specimen)
            + count_read(desk.batch, result, desk.batch.runs.size, true, specimen)
            + count_read(desk.batch, result, desk.batch.runs.size, false, specimen)
            + count_in(whole, specimen)
      }
    }
  }

  page = desk.read(file, extent)
  (edges, closed) = assess_inner(edit desk, file, page)
  whole = Seams.sew(extent.number, extent.is_last, edges, closed)
  assess_whole(edit desk, file, whole)

  page
}

spec fn count_in(samples: [Sample], specimen: Specimen) -> Int {
  samples.sum(sample => sample.specimens.count_of(specimen))
}

// Counts a specimen in the batch's first runs, if it has a species or else if it has none.
spec fn count_read(batch: Batch, page: Page, runs: Int, has_name: Bool, specimen: Specimen) -> Int {
  batch.runs[..runs.clamp(0, batch.runs.size)].sum(run => {
    name = batch.name_of(run)
    is_counted = name.is_empty() != has_name
    if is_counted {
      specimens_in(page.number, batch.records, run.records, name).count_of(specimen)
    } else {
      0
    }
  })
}

// Assesses the species that are all within the batch. Returns its edges, and the others'
// fingerprints.
fn assess_inner(edit desk: Desk, file: io.File, page: Page) -> (List<Sample>, List<u64>) {
  spec batch = old desk.batch
  spec earlier = old desk.ledger
  proved require desk.batch.is_whole()

  // Each record is either assessed or kept in an edge, once, and under its own species' name.
  claim if succeeds {
    every specimen: Specimen {
      desk.ledger.entered.count_of(specimen) + count_in(result.0, specimen)
        == earlier.entered.count_of(specimen)
          + count_read(batch, page, batch.runs.size, true, specimen)
          + count_read(batch, page, batch.runs.size, false, specimen)
    }
  }

  claim if succeeds {
    desk.ledger.entered_species == earlier.entered_species + result.1
  }

  assess_nameless(edit desk, file, page)
  spec nameless = desk.ledger
  var edges = List<Sample>(), closed = List<u64>()
  desk.sample.restart("")
  for number in 0..desk.batch.runs.size {
    invariant if desk.sample.name.is_empty() {
      desk.sample.specimens.is_empty() and edges.is_empty()
    }

    invariant desk.ledger.entered_species == earlier.entered_species + closed
    invariant every specimen: Specimen {
      desk.ledger.entered.count_of(specimen)
          + count_in(edges, specimen)
          + desk.sample.specimens.count_of(specimen)
        == nameless.entered.count_of(specimen) + count_read(batch, page, number, true, specimen)
    }

    run = desk.batch.runs[number]
    if desk.batch.name(run).is_empty() { continue }
    if desk.batch.name(run) != desk.sample.name {
      if edges.size > 0 {
        closed.push(fingerprint(desk.sample.name))
        desk.assess_in_file(file)
      } else if not desk.sample.name.is_empty() {
        edges.push(replace(edit desk.sample, Sample.new()))
      }

      desk.sample.restart(desk.batch.name(run))
    }

    desk.sample.add(page, desk.batch.records, run.records)
  }

  if not desk.sample.name.is_empty() { edges.push(replace(edit desk.sample, Sample.new())) }
  (edges, closed)
}

// Records with no species are assessed first, so that they don't split a species in two.
fn assess_nameless(edit desk: Desk, file: io.File, page: Page) {
  spec batch = old desk.batch
  spec earlier = old desk.ledger
  proved require desk.batch.is_whole()
  claim if succeeds { desk.ledger.entered_species == earlier.entered_species }
  claim if succeeds {
    every specimen: Specimen {
      desk.ledger.entered.count_of(specimen)
        == earlier.entered.count_of(specimen)
          + count_read(batch, page, batch.runs.size, false, specimen)
    }
  }

  for number in 0..desk.batch.runs.size {
    invariant every specimen: Specimen {
      desk.ledger.entered.count_of(specimen)
        == earlier.entered.count_of(specimen) + count_read(batch, page, number, false, specimen)
    }

    run = desk.batch.runs[number]
    if not desk.batch.name(run).is_empty() { continue }
    desk.sample.restart("")
    desk.sample.add(page, desk.batch.records, run.records)
    desk.assess_in_file(file)
  }
}

fn assess_whole(edit desk: Desk, file: io.File, take samples: List<Sample>) {
  spec earlier = old desk.ledger
  claim if succeeds {
    every specimen: Specimen {
      desk.ledger.entered.count_of(specimen)
        == earlier.entered.count_of(specimen) + count_in(samples, specimen)
    }
  }

  claim if succeeds {
    desk.ledger.entered_species
      == earlier.entered_species + samples.flat_map(sample => sample.marks())
  }

  for sample in take samples {
    small = replace(edit desk.sample, sample)
    desk.assess_in_file(file)
    desk.assessor.release_after(desk.sample.records.size())
    desk.sample = small
  }
}

// A piece's first and last species may go on into its neighbors, which other cores have. Those are
// its edges, and they're joined here in the order of the pieces.
pub type Stitcher {
  next: u32 = 0,
  last: u32? = none,
  early: Map<u32, List<Sample>> = Map(),
  open: Sample? = none,
  seen: Seen = Seen.new(),
  ended: ProofOnly<List<u64>> = proof_only([]),  // the species that have been taken to be whole
}
  // No species is assessed in two parts.
  claim are_all_new(@ended, @open, @seen)

spec fn are_all_new(ended: [u64], open: Sample?, seen: Seen) -> Bool {
  every species: u64 {
    ended.count_of(species) + Int(open is some(sample) and fingerprint(sample.name) == species)
      <= Int(seen.has(species))
  }
}

spec fn Stitcher.count_held(self, specimen: Specimen) -> Int {
  @early.values().sum(edges => count_in(edges, specimen))
    + if @open is some(open) { open.specimens.count_of(specimen) } else { 0 }
}

pub locked port Seams = Stitcher { sew }

pub fn Stitcher.new() -> Stitcher { Stitcher {} }

// `closed` has a fingerprint of each of the piece's other species. Returns those that are now
// whole.
fn Stitcher.sew(
  edit self,
  piece: u32,
  is_last: Bool,
  take edges: List<Sample>,
  closed: [u64],
) -> List<Sample> fails Scattered {
  claim if succeeds {
    @ended == old @ended + closed + result.map(sample => fingerprint(sample.name))
  }

  // No record is lost, repeated or moved to another species.
  claim if succeeds and not (old @early).has(piece) {
    every specimen: Specimen {
      @count_held(specimen) + count_in(result, specimen)
        == (old self).count_held(specimen) + count_in(edges, specimen)
    }
  }

  // Nothing is held back once its turn has come, or once the last piece has been sewn.
  claim if succeeds {
    not @early.has(@next) and (@next == old @next or @last != @next - 1 or @open is none)
  }

  for done, species in closed {
    invariant are_all_new(@ended, @open, @seen) and @ended == old @ended + closed[..done]

    meet(edit @seen, species)
    @ended = proof_only(@ended + [species])
  }

  if is_last { @last = piece }
  @early.put(piece, edges)
  spec held = self
  var whole = List<Sample>()
  while @early.swap_remove(@next) is some(ready) {
    invariant are_all_new(@ended, @open, @seen)
    invariant @next == old @next or @last != @next - 1 or @open is none
    invariant @ended == held.ended + whole.map(sample => fingerprint(sample.name))
    invariant every specimen: Specimen {
      @count_held(specimen) + count_in(whole, specimen) == held.count_held(specimen)
    }

    spec all = ready
    for place, edge in take ready {
      invariant are_all_new(@ended, @open, @seen)
      invariant @ended == held.ended + whole.map(sample => fingerprint(sample.name))
      invariant every specimen: Specimen {
        @count_held(specimen) + count_in(whole, specimen) + count_in(all[place..], specimen)
          == held.count_held(specimen)
      }

      if place == 0 and edit @open is some(open) and open.name == edge.name {
        open.append(edge)
      } else {
        meet(edit @seen, fingerprint(edge.name))
        @end_open(edit whole)
        @open = edge
      }
    }

    if @last == @next { @end_open(edit whole) }
    @next += 1
  }

  whole
}

inline fn Stitcher.end_open(edit self, edit whole: List<Sample>) {
  ended = @open.take() else return
  @ended = proof_only(@ended + [fingerprint(ended.name)])
  whole.push(ended)
}

fn meet(edit seen: Seen, species: u64) {
  if not seen.add(species) { fail Scattered {} }
}
