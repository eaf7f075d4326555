// Counts verdicts and mistakes, and finds the mistakes that recur.
import ./assess { Status }
import ./mistakes { Mistake }

// A record counts as accepted until it's found not to be.
pub data Tally { records: Int = 0, questioned: Int = 0, unassessed: Int = 0 }

pub fn Tally.accepted(self) -> Int {
  claim result == @count(:accepted)

  @assessed() - @questioned
}

pub spec fn Tally.count(self, status: Status) -> Int {
  match status {
    :accepted => @records - @questioned - @unassessed
    :questioned => @questioned
    :unassessed => @unassessed
  }
}

pub fn Tally.assessed(self) -> Int { @records - @unassessed }

pub inline fn Tally.mark(edit self, status: Status) {
  @questioned += Int(status is :questioned)
  @unassessed += Int(status is :unassessed)
}

pub fn Tally.add(edit self, other: Tally) {
  claim every status: Status {
    @count(status) == (old self).count(status) + other.count(status)
  }

  @records += other.records
  @questioned += other.questioned
  @unassessed += other.unassessed
}

// `mistakes` has a count for each of `Mistake.all`. A record with several possible repairs counts
// once, for the simplest.
pub data Collection {
  tally: Tally = Tally {},
  mistakes: [Int; Mistake.all.size] = [0; Mistake.all.size],
}

pub fn Collection.add(edit self, other: Collection) {
  @tally.add(other.tally)
  for mistake, count in other.mistakes { @mistakes[mistake] += count }
}

pub type MinRepeats = Int where it >= 2
pub type Percent = Int where 0 <= it <= 100

// When a mistake is a habit. Without the share, every large collection would have every habit.
pub data Threshold { min_repeats: MinRepeats, min_percent: Percent }

pub fn Collection.recurring(self, threshold: Threshold) -> List<Mistake> {
  Mistake.all.filter(mistake => {
    count = @mistakes[Int(mistake)]
    count >= threshold.min_repeats and 100 * count >= threshold.min_percent * @tally.assessed()
  })
}
