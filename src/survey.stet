// Finds one species' established populations among its records. candidates.stet finds the groups,
// and they're judged here, best supported first.
import ./circle { Circle, pick }
import ./cloud { Cloud }
import ./copies { Rivals, Suspect }
import ./degrees { per_degree }
import ./evidence { Witnesses, has_right }
import ./globe { Direction, Position, Separation }
import ./grid { Kilometers, Reach }
import ./links { Group, Linker, are_in_a_row, end_of, stand_for }
import ./mirrors { Mirror }
import ./profile { Profile }
import ./range { Range }
import ./records { Records }
import ./shuffles
import ./span { Span }
import ./trim { Trimmer }

part candidates, proofs/survey

pub type MinRecords = Int where it >= 2

pub const default_gap_km = 500
pub const default_min_records = 10

pub data Rules {
  gap_km: Kilometers = default_gap_km,  // the longest step between records of one population
  min_records: MinRecords = default_min_records,
}

// Surveys one species after another, and reuses its memory for each.
//
// `order` starts with the indexes of the records that were last linked. From there each goes to
// just one of `strays`, `pending` and `candidates`.
pub type Surveyor {
  pub readonly range: Range,
  pub readonly strays: List<u32> = [],  // the records that helped to establish no population
  pub readonly members: ProofOnly<List<List<u32>>> = proof_only([]),  // the others, by population
  set_aside: ProofOnly<List<u32>> = proof_only([]),  // the strays that are a mirror image
  pub readonly min_records: MinRecords,
  rivals: Rivals,
  spared: Separation,
  linker: Linker,
  trimmer: Trimmer = Trimmer.new(),
  records: Cloud = Cloud.new(),
  selected: Cloud = Cloud.new(),
  order: List<u32> = [],
  pending: List<List<u32>> = [],
  candidates: List<Candidate> = [],
  witnesses: Witnesses = Witnesses.new(),
}
  claim @linker.reach() == @range.reach
  claim every record in @set_aside { @strays.has(record) }
  claim every method {
    @range.reach == old @range.reach and @min_records == old @min_records
  }

pub fn Surveyor.new(rules: Rules) -> Surveyor {
  claim result.follows(rules)

  reach = Reach.new(rules.gap_km)
  Surveyor {
    range: Range.new(reach),
    min_records: rules.min_records,
    rivals: Rivals.new(reach),
    spared: globe.separation_of_km(F64(rules.gap_km) / 2.0),
    linker: Linker.new(reach),
  }
}

pub spec fn Surveyor.follows(self, rules: Rules) -> Bool {
  @min_records == rules.min_records
    and @range.reach.separation == globe.separation_of_km(F64(rules.gap_km))
}

pub spec fn Surveyor.is_survey_of(self, positions: [Position]) -> Bool {
  @accounts_for(positions.size) and @has_established(positions)
}

// Whether each of this many records is either a stray or a member of one population, just once.
pub spec fn Surveyor.accounts_for(self, count: Int) -> Bool {
  count <= 1 << 32 and every record: u32 {
    @strays.count_of(record) + @members.sum(members => members.count_of(record))
      == Int(record < count)
  }
}

// Whether each population is established. It has enough records, they're all within it, and its
// stand-ins and its sum come from them alone.
pub spec fn Surveyor.has_established(self, positions: [Position]) -> Bool {
  @members.size == @range.populations.size and every index, members in @members {
    population = @range.populations[index]
    population.evidence.records == members.size >= @min_records
      and (every member in members {
        member < positions.size and @range.is_within(index, positions[member])
      })
      and (every stand_in in @range.stand_ins[index] {
        any member in members {
          member < positions.size and positions[member].direction() == stand_in
        }
      })
      and population.circle.is_centered_on(
        pick(positions.map(position => position.counted()), members)
      )
  }
}

// Sets `range` to the populations of these records. One that's wrong, or whose position isn't
// usable, is passed over.
pub fn Surveyor.survey(edit self, species: Records) {
  require species.collections.size == species.positions.size
  claim @is_survey_of(species.positions)

  // A wrong record helps to establish no population.
  claim every members in @members {
    every member in members { species.decision(member) is not :wrong }
  }

  // A middle comes from the members alone, so a mirror image that's set aside never moves one.
  claim every record in @set_aside {
    every members in @members { not members.has(record) }
  }

  positions = species.positions
  if positions.size < @min_records { return @pass_over(positions.size) }
  @pass_over(0)
  if species.decisions.is_empty() {
    @records.fill(positions)
  } else {
    @records.fill(species.trusted_positions())
  }

  @find_candidates(species)
  @candidates.sort_by(
    candidate => (candidate.profile.evidence.rank(), candidate.profile.circle.middle)
  )
  @candidates.reverse()
  @rivals.clear()
  while @candidates.pop() is some(candidate) {
    invariant @has_sound_candidates() and @has_sound_populations()
    invariant every record: u32 {
      @strays.count_of(record)
          + @members.sum(members => members.count_of(record))
          + @candidates.sum(other => other.core.count_of(record))
        == Int(record < positions.size)
    }

    stand_ins = @linker.stand_ins[candidate.stand_ins.start..candidate.stand_ins.end]
    suspect = Suspect { evidence: candidate.profile.evidence, records: candidate.core, positions }
    if candidate.core.size < @min_records {
      @rivals.add(candidate.profile, stand_ins)
      @strays.extend(candidate.core)
    } else if suspect.is_copy(@range, @rivals) {
      @strays.extend(candidate.core)
    } else {
      @rivals.add(candidate.profile, stand_ins)
      @range.add(candidate.profile, stand_ins)
      @members = proof_only(@members + [candidate.core])
    }
  }

  prove every members in @members {
    every member in members {
      member < positions.size
        and species.decision(member) is not :wrong
        and @records.direction(member) == positions[member].counted()
    }
  }

  prove every members in @members {
    pick(@records.directions(), members)
      == pick(positions.map(position => position.counted()), members)
  }
}

// Takes this many records to have no populations.
pub fn Surveyor.pass_over(edit self, records: Size) {
  claim @range.populations.is_empty() and @members.is_empty() and @accounts_for(records)

  @range.clear()
  @members = proof_only([])
  @set_aside = proof_only([])
  @strays.clear()
  for record in 0..records { @strays.push(u32(record)) }
}
