// Tells a population from a copy, which is the group that a mistake builds if it's made often
// enough.
import ./cloud { lanes }
import ./evidence { Evidence }
import ./globe { Direction, Position }
import ./grid { Reach }
import ./profile { Profile }
import ./range { Range }

// The groups that count against one collection's copy: the populations, and every small group, even
// one that looks like a copy itself. They're private, so no verdict or repair can come from them.
pub type Rivals { groups: Range }

pub fn Rivals.new(reach: Reach) -> Rivals { Rivals { groups: Range.new(reach) } }

pub fn Rivals.clear(edit self) { @groups.clear() }

pub fn Rivals.add(edit self, group: Profile, stand_ins: [Direction]) {
  @groups.add(group, stand_ins)
}

// A group that's large enough to be a population. `records` has indexes into `positions`.
pub data Suspect { evidence: Evidence, records: [u32], positions: [Position] }

// `populations` and `rivals` have the groups that were ranked before this one.
pub fn Suspect.is_copy(self, populations: Range, rivals: Rivals) -> Bool {
  claim not (result and @evidence.is_confirmed)

  own = @evidence
  (half, two_thirds) = (@records.size.ceil_div(2), (2 * @records.size).ceil_div(3))
  if own.is_confirmed {
    false
  } else if own.is_one_sided {
    // The second test isn't redundant, since the first passes over records within a small group.
    @has_repairable(half, rivals.groups, rival => rival.evidence.is_better_than(own))
      or @has_repairable(two_thirds, populations, rival => rival.evidence.is_better_than(own))
  } else {
    @has_repairable(two_thirds, populations, rival => overrules_shared(rival.evidence, own))
  }
}

// One real population can mirror another. So to overrule a group that several collections share, it
// also takes a right record, or else several collections and twice the records.
fn overrules_shared(rival: Evidence, own: Evidence) -> Bool {
  rival.is_better_than(own)
    and (rival.is_confirmed or (rival.collections > 1 and rival.records >= 2 * own.records))
}

// Whether this many of the suspect's records can be repaired into groups that can overrule it.
fn Suspect.has_repairable(
  self,
  needed: Int,
  groups: Range,
  can_overrule: fn(Profile) -> Bool,
) -> Bool {
  if not groups.may_have(can_overrule) { return false }

  var repairable = 0, unseen = @records.size
  for records in @records.chunks(lanes) {
    var possible = groups.screen(@positions, records)
    while possible != 0 {
      typed = @positions[records[possible.trailing_zeros()]]
      possible &= possible - 1
      repairable += Int(groups.can_repair_into(typed, can_overrule))
    }

    unseen -= records.size
    if repairable >= needed or repairable + unseen < needed { break }
  }

  repairable >= needed
}
