// What the owner found on the labels, and which records each decision applies to.
import ./globe { Position }
import ./names { Names }
import ./records { Decision, Records }

// A decision applies to every record that has all of these.
pub data Subject { species: List<u8>, collection: List<u8>, position: Position }

// A row that has a decision. `cells` has its five cells as CSV, from the comma after its line.
pub data Entry { line: Int, cells: List<u8>, decision: Decision }

// A subject within its species.
data Spot { collection: u32, position: Position }

// The first entry about a subject stands for any that repeat it. An archive's collections have to
// be numbered on from `collections`.
pub type Decisions {
  pub readonly entries: List<Entry> = [],
  pub readonly firsts: List<Size> = [],  // the index of the entry that stands for each one
  pub readonly collections: Names = Names.new(),
  by_species: Map<List<u8>, Map<Spot, Size>> = Map(),
}
  claim every _, spots in @by_species {
    every _, first in spots { first < @entries.size }
  }

pub fn Decisions.new() -> Decisions { Decisions {} }

// Returns the decision on a subject, whose collection is given by its number.
pub spec fn Decisions.about(self, species: [u8], collection: u32, position: Position) -> Decision {
  spots = @by_species.get(species) else return :undecided
  first = spots.get(Spot { collection, position }) else return :undecided
  @entries.get(first)?.decision else :undecided
}

pub data Contradiction { earlier_line: Int }

// An entry with no subject applies to nothing.
pub fn Decisions.add(edit self, take entry: Entry, subject: Subject?) {
  // Its subject gets its decision, nothing else gets one, and no earlier decision is overturned.
  claim if succeeds {
    every species: List<u8> {
      every collection: u32 {
        every position: Position {
          (now, was) =
            (@about(species, collection, position), (old self).about(species, collection, position))
          is_subject = subject is some(about)
            and about.species == species
            and about.position == position
            and @collections.listed().get(collection) == about.collection
          now == (if is_subject { (old entry).decision } else { was })
            and (was is :undecided or now == was)
        }
      }
    }
  }

  var first = @entries.size
  if subject is some(about) {
    spot = Spot { collection: @collections.number(about.collection), position: about.position }
    first = @by_species.get_or_insert_by(about.species, () => Map()).get_or_insert(spot, first)
  }

  if @entries.get(first) is some(earlier) and earlier.decision != entry.decision {
    fail Contradiction { earlier_line: earlier.line }
  }

  @entries.push(entry)
  @firsts.push(first)
}

// Gives each of a species' records its decision, and counts it for the entry that stands for that.
pub fn Decisions.apply(self, name: [u8], edit species: Records, edit counts: List<Int>) {
  proved require species.is_whole()
  claim identical(species, Records { ..old species, decisions: species.decisions })
  claim @are_applied_to(name, species)

  species.decisions.clear()
  spots = @by_species.get(name) else return
  counts.grow_to(@entries.size, 0)
  species.decisions.grow_to(species.size(), :undecided)
  for record, position in species.positions {
    if species.places[record] is not :typed { continue }
    first = spots.get(Spot { collection: species.collections[record], position }) else continue
    species.decisions[record] = @entries[first].decision
    counts[first] += 1
  }
}

// Whether each record has the decision on its species, collection and position, if it has a
// position.
pub spec fn Decisions.are_applied_to(self, name: [u8], species: Records) -> Bool {
  species.is_whole() and every record, place in species.places {
    species.decision(record)
      == if place is :typed {
        @about(name, species.collections[record], species.positions[record])
      } else {
        :undecided
      }
  }
}
