// What the owner found on the labels, and which records each decision applies to.
import ./globe { Position }
import ./names { Names }
import ./records { Decision, Records }

// A decision applies to every record that has all of these.
pub data Subject { species: List<u8>, collection: List<u8>, position: Position }

// A row that has a decision. `cells` has its five cells as CSV, from the comma after its line.
pub data DecidedRow { line: Int, cells: List<u8>, decision: Decision }

// Rows can repeat a subject, so each subject is known by the index of its `first` entry.
pub type Entry { pub readonly row: DecidedRow, first: Size }

// A subject within its species.
data Spot { collection: u32, position: Position }

// `by_species` leads to the first entry about each subject. An archive's collections have to be
// numbered on from `collections`.
pub type Decisions {
  pub readonly entries: List<Entry> = [],
  pub readonly collections: Names = Names.new(),
  by_species: Map<List<u8>, Map<Spot, Size>> = Map(),
}
  claim every _, spots in @by_species {
    every _, first in spots { first < @entries.size }
  }

pub fn Decisions.new() -> Decisions { Decisions {} }

// Returns the decision on a subject, whose collection is given by its number.
pub spec fn Decisions.about(self, species: [u8], collection: u32, position: Position) -> Decision {
  spots = @by_species.get(species) else return :undecided
  first = spots.get(Spot { collection, position }) else return :undecided
  @entries.get(first)?.row.decision else :undecided
}

pub data Contradiction { earlier_line: Int }

// A row with no subject applies to nothing.
pub fn Decisions.add(edit self, take row: DecidedRow, subject: Subject?) {
  // Its subject gets its decision, nothing else gets one, and no earlier decision is overturned.
  claim if succeeds {
    every species: List<u8> {
      every collection: u32 {
        every position: Position {
          (now, was) =
            (@about(species, collection, position), (old self).about(species, collection, position))
          is_subject = subject is some(about)
            and about.species == species
            and about.position == position
            and @collections.listed().get(collection) == about.collection
          now == (if is_subject { (old row).decision } else { was })
            and (was is :undecided or now == was)
        }
      }
    }
  }

  var first = @entries.size
  if subject is some(about) {
    spot = Spot { collection: @collections.number(about.collection), position: about.position }
    first = @by_species.get_or_insert_by(about.species, () => Map()).get_or_insert(spot, first)
  }

  if @entries.get(first) is some(earlier) and earlier.row.decision != row.decision {
    fail Contradiction { earlier_line: earlier.row.line }
  }

  @entries.push(Entry { row, first })
}

// Counts the records that decisions were applied to. A record counts once in `right` or `wrong`,
// however many rows repeat its decision.
pub type Reviewed {
  pub readonly right: Int = 0,
  pub readonly wrong: Int = 0,
  by_subject: List<Int> = [],  // it's empty until a species has a decision
}

pub fn Reviewed.new() -> Reviewed { Reviewed {} }

// Rows that repeat a subject each apply to all of its records.
pub fn Reviewed.records_for(self, entry: Entry) -> Int { @by_subject.get(entry.first) else 0 }

pub fn Reviewed.add(edit self, more: Reviewed) {
  @right += more.right
  @wrong += more.wrong
  @by_subject.grow_to(more.by_subject.size, 0)
  for first, records in more.by_subject { @by_subject[first] += records }
}

// Gives each of a species' records its decision, and counts those that have one.
pub fn Decisions.apply(self, name: [u8], edit species: Records, edit reviewed: Reviewed) {
  proved require species.is_whole()
  claim identical(species, Records { ..old species, decisions: species.decisions })
  claim @are_applied_to(name, species)

  species.decisions.clear()
  spots = @by_species.get(name) else return
  reviewed.by_subject.grow_to(@entries.size, 0)
  species.decisions.grow_to(species.size(), :undecided)
  for record, position in species.positions {
    if species.places[record] is not :typed { continue }
    first = spots.get(Spot { collection: species.collections[record], position }) else continue
    decision = @entries[first].row.decision
    species.decisions[record] = decision
    reviewed.right += Int(decision is :right)
    reviewed.wrong += Int(decision is :wrong)
    reviewed.by_subject[first] += 1
  }
}

// Whether each record has the decision on its species, collection and position, if it has a
// position.
pub spec fn Decisions.are_applied_to(self, name: [u8], species: Records) -> Bool {
  species.is_whole() and every record, place in species.places {
    species.decision(record)
      == if place is :typed {
        @about(name, species.collections[record], species.positions[record])
      } else {
        :undecided
      }
  }
}
