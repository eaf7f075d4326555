// Holds every record until the archive has been read, and then assesses a species at a time. That
// works however the records are ordered.
import cores
import ./desk { Desk, at_desk }
import ./names { SpeciesNames }
import ./page { Page }
import ./records { Records }
import ./span { Span }

// A page's records. Each run goes on until the next one starts.
pub type Shelf { records: Records, runs: List<Run> }

data Run { start: u32, species: u32 }

// Shelves the batch that the desk has just parsed.
pub fn Shelf.of(edit desk: Desk) -> Shelf {
  runs = desk.batch.runs.map(run => Run {
    start: u32(run.records.start),
    species: desk.species.number(SpeciesNames, desk.batch.name(run)),
  })

  Shelf { records: desk.batch.records, runs }
}

inline fn Shelf.span(self, run: Size) -> Span {
  end: Size = if @runs.get(run + 1) is some(next) { next.start } else { @records.size() }
  Span { start: @runs[run].start, end }
}

data Whereabouts { page: u32, run: u32 }

// A species' runs are `runs[starts[species]..starts[species + 1]]`, in the archive's order.
data Catalog { starts: List<Size>, runs: List<Whereabouts> }

fn Catalog.of(shelves: [Shelf], species_count: Size) -> Catalog {
  var starts = List<Size>.filled(species_count + 1, 0), total: Size = 0
  for shelf in shelves {
    for run in shelf.runs { starts[run.species] += 1 }
  }

  for edit start in starts {
    total += start
    start = total
  }

  var runs = List.filled(total, Whereabouts { page: 0, run: 0 })
  for page, shelf in reverse shelves {
    for number, run in reverse shelf.runs {
      starts[run.species] -= 1
      runs[starts[run.species]] = Whereabouts { page: u32(page), run: u32(number) }
    }
  }

  Catalog { starts, runs }
}

const most_jobs = 1024

// Calls `assess` with each species as a desk's sample. There's a shelf for each page.
pub inline fn assess_all<E: Copy>(
  shelves: [Shelf],
  pages: [Page],
  assess: concurrent fn(edit Desk) fails E,
) {
  species = SpeciesNames.all()
  catalog = Catalog.of(shelves, species.size)
  per_job = species.size / most_jobs + 16
  _ = cores.map(List.filled_by(species.size.ceil_div(per_job), job => job * per_job), first => {
    at_desk(
      (edit desk) => for number in first..min(first + per_job, species.size) {
        desk.sample.restart(species[number])
        for at in catalog.runs[catalog.starts[number]..catalog.starts[number + 1]] {
          desk.sample.add(pages[at.page], shelves[at.page].records, shelves[at.page].span(at.run))
        }

        assess(edit desk)
      }
    )
  })
}
