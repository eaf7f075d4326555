// Everything that a core needs for its work. It's passed from job to job, so that no job has to
// allocate it or bring it into the cache.
import ./assess { Assessor }
import ./batch { Batch }
import ./layout { Layout }
import ./ledger { Ledger, Report }
import ./names { Known }
import ./sample { Sample }
import ./survey { Rules }

pub data Desk { batch: Batch, species: Known, sample: Sample, assessor: Assessor, ledger: Ledger }

pub type Office { layout: Layout, rules: Rules, report: Report, idle: List<Box<Desk>> = [] }

pub locked port Desks = Office { borrow, give_back, close }

pub fn Office.new(layout: Layout, rules: Rules, report: Report) -> Office {
  Office { layout, rules, report }
}

fn Office.borrow(edit self) -> Box<Desk> {
  @idle.pop() else Box.of(Desk {
    batch: Batch.new(@layout),
    species: Known.new(),
    sample: Sample.new(),
    assessor: Assessor.new(@rules),
    ledger: Ledger { report: @report },
  })
}

fn Office.give_back(edit self, take desk: Box<Desk>) { @idle.push(desk) }

// Returns every desk's ledger.
fn Office.close(edit self) -> List<Ledger> {
  var ledgers = List<Ledger>()
  while @idle.pop() is some(desk) { ledgers.push(desk.ledger) }
  ledgers
}

pub inline fn at_desk<T: Owned, E>(work: fn(edit Desk) -> T fails E) -> T {
  var desk = Desks.borrow()
  done = work(edit desk.value)
  Desks.give_back(desk)
  done
}
