// Counts verdicts by species and by collection, and finds the mistakes that recur.
import ./assess { Status }
import ./audit { Audit }
import ./mistakes { Mistake }

pub data Tally { accepted: Int = 0, questioned: Int = 0, unassessed: Int = 0 }

pub fn Tally.records(self) -> Int { @accepted + @questioned + @unassessed }

pub fn Tally.assessed(self) -> Int { @accepted + @questioned }

inline fn Tally.add(edit self, status: Status) {
  match status {
    :accepted => @accepted += 1
    :questioned => @questioned += 1
    :unassessed => @unassessed += 1
  }
}

pub fn total(audit: Audit) -> Tally {
  claim result.accepted + result.questioned + result.unassessed == audit.archive.records.size
  claim result.accepted == audit.verdicts.count(verdict => verdict.status is :accepted)
  claim result.questioned == audit.verdicts.count(verdict => verdict.status is :questioned)

  var tally = Tally {}
  for verdict in audit.verdicts { tally.add(verdict.status) }
  tally
}

pub fn by_species(audit: Audit) -> List<Tally> {
  var tallies = List.filled(audit.archive.species.all.size, Tally {})
  for index, record in audit.archive.records {
    tallies[record.species].add(audit.verdicts[index].status)
  }

  tallies
}

// `mistakes` has a count for each of `Mistake.all`.
pub data Collection {
  tally: Tally = Tally {},
  mistakes: [Int; Mistake.all.size] = [0; Mistake.all.size],
}

// A record with several possible repairs counts once, for the simplest.
pub fn by_collection(audit: Audit) -> List<Collection> {
  records = audit.archive.records
  var collections = List.filled(audit.archive.collections.all.size, Collection {})
  for index, record in records {
    collections[record.collection].tally.add(audit.verdicts[index].status)
  }

  for finding in audit.findings {
    simplest = finding.repairs.first() else continue
    collections[records[finding.record].collection].mistakes[Int(simplest.mistake)] += 1
  }

  collections
}

pub type MinRepeats = Int where it >= 2
pub type Percent = Int where 0 <= it <= 100

// When a mistake is a habit. Without the share, every large collection would have every habit.
pub data Threshold { min_repeats: MinRepeats, min_percent: Percent }

pub fn Collection.recurring(self, threshold: Threshold) -> List<Mistake> {
  Mistake.all.filter(mistake => {
    count = @mistakes[Int(mistake)]
    count >= threshold.min_repeats and 100 * count >= threshold.min_percent * @tally.assessed()
  })
}
