// Holds every record until the archive has been read, and then assesses a species at a time. That
// works however the records are ordered.
import cores
import ./desk { Desk, at_desk }
import ./names { SpeciesNames }
import ./page { Page }
import ./records { Records }
import ./sample { Sample, Specimen, specimens_in }
import ./span { Span }

// A page's records. Each run goes on until the next one starts.
pub type Shelf { records: Records, runs: List<Run> }
  claim @records.is_whole()

data Run { start: u32, species: u32 }

// Shelves the batch that the desk has just parsed.
pub fn Shelf.of(edit desk: Desk) -> Shelf {
  proved require desk.batch.is_whole()
  claim result.records == desk.batch.records and result.runs.size == desk.batch.runs.size
  claim every number, run in desk.batch.runs { result.span(number) == run.records }

  runs = desk.batch.runs.map(run => Run {
    start: u32(run.records.start),
    species: desk.species.number(SpeciesNames, desk.batch.name(run)),
  })

  Shelf { records: desk.batch.records, runs }
}

inline fn Shelf.span(self, run: Size) -> Span {
  end: Size = if @runs.get(run + 1) is some(next) { next.start } else { @records.size() }
  Span { start: @runs[run].start, end }
}

data Whereabouts { page: u32, run: u32 }

// A species' runs are `runs[starts[species]..starts[species + 1]]`, in the archive's order.
data Catalog { starts: List<Size>, runs: List<Whereabouts> }

spec fn species_at(shelves: [Shelf], at: Whereabouts) -> Int {
  shelves.get(at.page)?.runs.get(at.run)?.species else -1
}

// Counts a species' runs that come before this one.
spec fn rank(shelves: [Shelf], page: Int, run: Int, species: Int) -> Int {
  runs_of(shelves[..page.clamp(0, shelves.size)], species)
    + if shelves.get(page) is some(shelf) {
      shelf.runs[..run.clamp(0, shelf.runs.size)].count(earlier => earlier.species == species)
    } else {
      0
    }
}

spec fn runs_of(shelves: [Shelf], species: Int) -> Int {
  shelves.sum(shelf => shelf.runs.count(run => run.species == species))
}

// Whether these are all of a species' runs, each just once, and in the archive's order.
spec fn are_runs_of(runs: [Whereabouts], shelves: [Shelf], species: Int) -> Bool {
  runs.size == runs_of(shelves, species) and every place, at in runs {
    species_at(shelves, at) == species and rank(shelves, at.page, at.run, species) == place
  }
}

fn Catalog.of(shelves: [Shelf], species_count: Size) -> Catalog {
  claim result.starts.size == species_count + 1
  claim every species in 0..species_count {
    span = Span { start: result.starts[species], end: result.starts[species + 1] }
    are_runs_of(span.of(result.runs), shelves, species)
  }

  var starts = ends_of(shelves, species_count)
  spec ends = starts
  var runs = List.filled(starts[species_count], Whereabouts { page: 0, run: 0 })
  for page, shelf in reverse shelves {
    invariant is_filled_from(page, 0, runs, starts, ends, shelves)

    for number, run in reverse shelf.runs {
      invariant is_filled_from(page, number, runs, starts, ends, shelves)

      prove every species in 0..ends.size {
        rank(shelves, page, number + 1, species)
          == rank(shelves, page, number, species) + Int(species == run.species)
      }

      prove every species in 0..ends.size {
        0 <= rank(shelves, page, number, species)
          and rank(shelves, page, number + 1, species) <= runs_of(shelves, species)
      }

      starts[run.species] -= 1
      runs[starts[run.species]] = Whereabouts { page: u32(page), run: u32(number) }
    }
  }

  Catalog { starts, runs }
}

// Whether each species' runs from this one on are in their places, which end at `ends`.
spec fn is_filled_from(
  page: Int,
  run: Int,
  runs: [Whereabouts],
  starts: [Size],
  ends: [Size],
  shelves: [Shelf],
) -> Bool {
  starts.size == ends.size and every species, end in ends {
    first = end - runs_of(shelves, species)
    end <= runs.size
      and starts[species] == first + rank(shelves, page, run, species)
      and every place in starts[species]..end {
        species_at(shelves, runs[place]) == species
          and rank(shelves, runs[place].page, runs[place].run, species) == place - first
      }
  }
}

// Returns where each species' runs end in the catalog, and lastly its size.
fn ends_of(shelves: [Shelf], species_count: Size) -> List<Size> {
  claim result.size == species_count + 1
  claim every species, end in result {
    end == (result.get(species - 1) else 0) + runs_of(shelves, species)
  }

  claim every later, end in result {
    every earlier in 0..later { result[earlier] + runs_of(shelves, later) <= end }
  }

  var ends = List<Size>.filled(species_count + 1, 0), total: Size = 0
  for page, shelf in shelves {
    invariant every species, count in ends { count == runs_of(shelves[..page], species) }

    for number, run in shelf.runs {
      invariant every species, count in ends { count == rank(shelves, page, number, species) }

      ends[run.species] += 1
    }
  }

  for species in 0..ends.size {
    invariant total == (ends.get(species - 1) else 0)
      and every earlier in 0..species { ends[earlier] <= total }
    invariant every other, end in ends {
      end == runs_of(shelves, other) + if other < species { ends.get(other - 1) else 0 } else { 0 }
    }

    total += ends[species]
    ends[species] = total
  }

  ends
}

// Refills a sample with the records of these runs.
fn gather(edit sample: Sample, name: [u8], runs: [Whereabouts], shelves: [Shelf], pages: [Page]) {
  claim sample.name == name
  claim sample.specimens == runs.flat_map(at => specimens_at(at, name, shelves, pages))

  sample.restart(name)
  for at in runs {
    sample.add(pages[at.page], shelves[at.page].records, shelves[at.page].span(at.run))
  }
}

spec fn specimens_at(at: Whereabouts, name: [u8], shelves: [Shelf], pages: [Page]) -> [Specimen] {
  if species_at(shelves, at) < 0 or at.page >= pages.size { return [] }
  specimens_in(pages[at.page].number, shelves[at.page].records, shelves[at.page].span(at.run), name)
}

const most_jobs = 1024

// Calls `assess` with each species as a desk's sample. There's a shelf for each page.
pub inline fn assess_all<E: Copy>(
  shelves: [Shelf],
  pages: [Page],
  assess: concurrent fn(edit Desk) fails E,
) {
  species = SpeciesNames.all()
  catalog = Catalog.of(shelves, species.size)
  per_job = species.size / most_jobs + 16
  _ = cores.map(List.filled_by(species.size.ceil_div(per_job), job => job * per_job), first => {
    at_desk(
      (edit desk) => for number in first..min(first + per_job, species.size) {
        runs = catalog.runs[catalog.starts[number]..catalog.starts[number + 1]]
        gather(edit desk.sample, species[number], runs, shelves, pages)
        assess(edit desk)
      }
    )
  })
}
