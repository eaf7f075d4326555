// Finds one species' established populations among its records.
import ./circle { Circle, pick }
import ./cloud { Cloud }
import ./copies { Rivals, Suspect }
import ./degrees { per_degree }
import ./evidence { Witnesses, has_right }
import ./globe { Direction, Position, Separation }
import ./grid { Kilometers, Reach }
import ./links { Group, Linker, are_in_a_row, end_of, stand_for }
import ./mirrors { Mirror, Sides }
import ./profile { Profile }
import ./range { Range }
import ./records { Records }
import ./shuffles
import ./span { Span }
import ./trim { Edge, Trimmer }

part proofs/survey

pub type MinRecords = Int where it >= 2

pub const default_gap_km = 500
pub const default_min_records = 10

pub data Rules {
  gap_km: Kilometers = default_gap_km,  // the longest step between records of one population
  min_records: MinRecords = default_min_records,
}

// A group of records that's a population unless it's too small, or turns out to be a copy of
// another. `core` has their indexes, and `stand-ins` is a span of the linker's.
data Candidate { profile: Profile, core: List<u32>, stand_ins: Span }

// Surveys one species after another, and reuses its memory for each.
//
// `order` starts with the indexes of the records that were last linked. From there each goes to
// just one of `strays`, `pending` and `candidates`.
pub type Surveyor {
  pub readonly range: Range,
  pub readonly strays: List<u32> = [],  // the records that helped to establish no population
  pub readonly members: ProofOnly<List<List<u32>>> = proof_only([]),  // the others, by population
  set_aside: ProofOnly<List<u32>> = proof_only([]),  // the strays that are a mirror image
  pub readonly min_records: MinRecords,
  rivals: Rivals,
  spared: Separation,
  linker: Linker,
  trimmer: Trimmer = Trimmer.new(),
  records: Cloud = Cloud.new(),
  selected: Cloud = Cloud.new(),
  order: List<u32> = [],
  pending: List<List<u32>> = [],
  candidates: List<Candidate> = [],
  witnesses: Witnesses = Witnesses.new(),
}
  claim @linker.reach() == @range.reach
  claim every record in @set_aside { @strays.has(record) }
  claim every method {
    @range.reach == old @range.reach and @min_records == old @min_records
  }

pub fn Surveyor.new(rules: Rules) -> Surveyor {
  claim result.follows(rules)

  reach = Reach.new(rules.gap_km)
  Surveyor {
    range: Range.new(reach),
    min_records: rules.min_records,
    rivals: Rivals.new(reach),
    spared: globe.separation_of_km(F64(rules.gap_km) / 2.0),
    linker: Linker.new(reach),
  }
}

pub spec fn Surveyor.follows(self, rules: Rules) -> Bool {
  @min_records == rules.min_records
    and @range.reach.separation == globe.separation_of_km(F64(rules.gap_km))
}

pub spec fn Surveyor.is_survey_of(self, positions: [Position]) -> Bool {
  @accounts_for(positions.size) and @has_established(positions)
}

// Whether each of this many records is either a stray or a member of one population, just once.
pub spec fn Surveyor.accounts_for(self, count: Int) -> Bool {
  count <= 1 << 32 and every record: u32 {
    @strays.count_of(record) + @members.sum(members => members.count_of(record))
      == Int(record < count)
  }
}

// Whether each population is established. It has enough records, they're all within it, and its
// stand-ins and its sum come from them alone.
pub spec fn Surveyor.has_established(self, positions: [Position]) -> Bool {
  @members.size == @range.populations.size and every index, members in @members {
    population = @range.populations[index]
    population.evidence.records == members.size >= @min_records
      and (every member in members {
        member < positions.size and @range.is_within(index, positions[member])
      })
      and (every stand_in in @range.stand_ins[index] {
        any member in members {
          member < positions.size and positions[member].direction() == stand_in
        }
      })
      and population.circle.is_centered_on(
        pick(positions.map(position => position.counted()), members)
      )
  }
}

// Sets `range` to the populations of these records. One that's wrong, or whose position isn't
// usable, is passed over.
pub fn Surveyor.survey(edit self, species: Records) {
  require species.collections.size == species.positions.size
  claim @is_survey_of(species.positions)

  // A wrong record helps to establish no population.
  claim every members in @members {
    every member in members { species.decision(member) is not :wrong }
  }

  // A middle comes from the members alone, so a mirror image that's set aside never moves one.
  claim every record in @set_aside {
    every members in @members { not members.has(record) }
  }

  positions = species.positions
  if positions.size < @min_records { return @pass_over(positions.size) }
  @pass_over(0)
  if species.decisions.is_empty() {
    @records.fill(positions)
  } else {
    @records.fill(species.trusted_positions())
  }

  @find_candidates(species)
  @candidates.sort_by(
    candidate => (candidate.profile.evidence.rank(), candidate.profile.circle.middle)
  )
  @candidates.reverse()
  @rivals.clear()
  while @candidates.pop() is some(candidate) {
    invariant @has_sound_candidates() and @has_sound_populations()
    invariant every record: u32 {
      @strays.count_of(record)
          + @members.sum(members => members.count_of(record))
          + @candidates.sum(other => other.core.count_of(record))
        == Int(record < positions.size)
    }

    stand_ins = @linker.stand_ins[candidate.stand_ins.start..candidate.stand_ins.end]
    suspect = Suspect { evidence: candidate.profile.evidence, records: candidate.core, positions }
    if candidate.core.size < @min_records {
      @rivals.add(candidate.profile, stand_ins)
      @strays.extend(candidate.core)
    } else if suspect.is_copy(@range, @rivals) {
      @strays.extend(candidate.core)
    } else {
      @rivals.add(candidate.profile, stand_ins)
      @range.add(candidate.profile, stand_ins)
      @members = proof_only(@members + [candidate.core])
    }
  }

  prove every members in @members {
    every member in members {
      member < positions.size
        and species.decision(member) is not :wrong
        and @records.direction(member) == positions[member].counted()
    }
  }

  prove every members in @members {
    pick(@records.directions(), members)
      == pick(positions.map(position => position.counted()), members)
  }
}

// Takes this many records to have no populations.
pub fn Surveyor.pass_over(edit self, records: Size) {
  claim @range.populations.is_empty() and @members.is_empty() and @accounts_for(records)

  @range.clear()
  @members = proof_only([])
  @set_aside = proof_only([])
  @strays.clear()
  for record in 0..records { @strays.push(u32(record)) }
}

// Links the records into groups and trims each group. What's trimmed away is linked again, since
// it may be a second population, or the thinly sampled country around a busy field station.
fn Surveyor.find_candidates(edit self, species: Records) {
  claim @has_sound_candidates() and @pending.is_empty() and @records.size < 1 << 32
  claim every record: u32 { @placings(record) == Int(record < @records.size) }

  @set_aside = proof_only([])
  @strays.clear()
  @pending.clear()
  @candidates.clear()
  @order.grow_to(@records.size, 0)
  @linker.clear()
  @linker.link(@records, edit @order[..@records.size])
  @trim_groups(@records.size, species)
  while @pending.pop() is some(distant) {
    invariant @has_sound_candidates()
    invariant every record: u32 { @placings(record) == Int(record < @records.size) }

    prove every record: u32 {
      @placings(record) + distant.count_of(record) == Int(record < @records.size)
    }

    @link_again(distant)
    @trim_groups(distant.size, species)
  }
}

fn Surveyor.link_again(edit self, distant: [u32]) {
  proved require @has_sound_candidates() and every record in distant { record < @records.size }
  claim @has_sound_candidates() and @has_linked(distant.size)
  claim every record: u32 {
    @order[..distant.size].count_of(record) == distant.count_of(record)
  }

  @selected.select(@records, distant)
  edit order = @order[..distant.size]
  @linker.link(@selected, edit order)
  spec linked = order
  for edit index in order { index = distant[index] }

  proof shuffles.keeps_counts(linked, distant, order)
  prove every candidate in @candidates {
    candidate.stand_ins.of(@linker.stand_ins) == candidate.stand_ins.of(old @linker.stand_ins)
  }

  prove every group in @linker.groups { @is_group(group, distant.size) } by {
    if group.records.end <= distant.size {
      links.still_stand_for(
        group.stand_ins.of(@linker.stand_ins),
        (group.records.of(linked), @selected),
        (group.records.of(@order), @records),
        @range.reach,
      )
    }
  }
}

// The linker has just filled the first `count` of `order`.
fn Surveyor.trim_groups(edit self, count: Size, species: Records) {
  proved require @has_linked(count) and @has_sound_candidates()
  claim @has_sound_candidates()
  claim every record: u32 {
    @placings(record) == (old self).placings(record) + @order[..count].count_of(record)
  }

  grouped = @linker.groups.last()?.records.end else 0
  @strays.extend(@order[grouped..count])
  for number in 0..@linker.groups.size {
    spec done = end_of(@linker.groups, number)

    invariant @has_linked(count)
      and @has_sound_candidates()
      and @linker.groups == old @linker.groups
    invariant 0 <= done <= count and every record: u32 {
      @placings(record)
        == (old self).placings(record)
          + @order[grouped..count].count_of(record)
          + @order[..done].count_of(record)
    }

    group = @linker.groups[number]
    linked = @order[..count][group.records.start..group.records.end]
    if @can_matter(linked, species) {
      var core = copy linked
      stand_ins = @set_aside_images(edit core, group.stand_ins, species)
      @trim_group(core, stand_ins, species)
    } else {
      @strays.extend(linked)
    }
  }

  prove @order[..count] == @order[..grouped] + @order[grouped..count]
}

// Whether some of these records might be a population, or outweigh one. A record adds at most a
// point of support, and a population has a point for each binary digit of its size, or more.
fn Surveyor.can_matter(self, records: [u32], species: Records) -> Bool {
  records.size >= @min_records
    or records.size > u64(@min_records).bit_width()
    or has_right(records, species)
}

// Returns the stand-ins of what remains.
fn Surveyor.set_aside_images(
  edit self,
  edit core: List<u32>,
  stand_ins: Span,
  species: Records,
) -> Span {
  proved require @has_sound_candidates() and core.size < 1 << 32
  proved require stand_ins.start <= stand_ins.end <= @linker.stand_ins.size
  proved require stand_for(stand_ins.of(@linker.stand_ins), core, @records, @range.reach)
  claim @has_sound_candidates() and core.size < 1 << 32
  claim @linker.groups == old @linker.groups
    and (old @linker.stand_ins).is_prefix_of(@linker.stand_ins)
  claim result.start <= result.end <= @linker.stand_ins.size
  claim stand_for(result.of(@linker.stand_ins), core, @records, @range.reach)
  claim every record: u32 {
    @placings(record) + core.count_of(record)
      == (old self).placings(record) + (old core).count_of(record)
  }

  linked = core.size
  @set_aside_image(:equator, edit core, species)
  @set_aside_image(:prime_meridian, edit core, species)
  if core.size == linked { return stand_ins }
  @selected.select(@records, core)
  @linker.thin(@selected)
}

fn Surveyor.set_aside_image(edit self, mirror: Mirror, edit core: List<u32>, species: Records) {
  proved require core.size < 1 << 32 and every member in core { member < @records.size }
  claim core == old core or @min_records <= core.size < old core.size
  claim every member in core { (old core).has(member) }
  claim every record: u32 {
    @strays.count_of(record) + core.count_of(record)
      == (old @strays).count_of(record) + (old core).count_of(record)
  }

  claim every record in old core { core.has(record) or @set_aside.has(record) }

  // A group that comes within 90 degrees of the date line is never cut into east and west.
  claim if mirror is :prime_meridian and any record in old core {
    species.positions.get(record) is some(typed)
      and not (-90 * per_degree <= typed.longitude <= 90 * per_degree)
  } {
    core == old core
  }

  sides = mirror.split(core, species.positions) else return
  is_image = mirror.is_image(sides, species, @min_records, edit @witnesses, () => {
    Circle.around(sides.signed, @records, edit @selected)
  })

  if not is_image { return }
  @strays.extend(sides.unsigned)
  @set_aside = proof_only(@set_aside + sides.unsigned)
  core = sides.signed
}

fn Surveyor.trim_group(edit self, take core: List<u32>, stand_ins: Span, species: Records) {
  proved require @has_sound_candidates() and core.size < 1 << 32
  proved require stand_ins.start <= stand_ins.end <= @linker.stand_ins.size
  proved require stand_for(stand_ins.of(@linker.stand_ins), core, @records, @range.reach)
  claim @has_sound_candidates() and (old @linker.stand_ins).is_prefix_of(@linker.stand_ins)
  claim @linker.groups == old @linker.groups
  claim every record: u32 {
    @placings(record) == (old self).placings(record) + core.count_of(record)
  }

  circle = Circle.around(core, @records, edit @selected)
  edge = @trimmer.edge(@selected, circle.middle, circle.extent, @spared)
    else return @propose(core, circle, stand_ins, species)

  (near, distant) = split_at(edge, core, @selected)
  if @can_matter(distant, species) { @pending.push(distant) } else { @strays.extend(distant) }
  if not @can_matter(near, species) { return @strays.extend(near) }
  trimmed = Circle.around(near, @records, edit @selected)
  thinned = @linker.thin(@selected)
  prove every candidate in @candidates {
    candidate.stand_ins.of(@linker.stand_ins) == candidate.stand_ins.of(old @linker.stand_ins)
  }

  @propose(near, trimmed, thinned, species)
}

fn Surveyor.propose(
  edit self,
  take core: List<u32>,
  circle: Circle,
  stand_ins: Span,
  species: Records,
) {
  proved require @has_sound_candidates() and circle.is_around(core, @records)
  proved require stand_ins.start <= stand_ins.end <= @linker.stand_ins.size
  proved require stand_for(stand_ins.of(@linker.stand_ins), core, @records, @range.reach)
  claim @has_sound_candidates()
  claim every record: u32 {
    @placings(record) == (old self).placings(record) + core.count_of(record)
  }

  profile = Profile { circle: circle.with_min_extent(), evidence: @witnesses.weigh(core, species) }
  @candidates.push(Candidate { profile, core, stand_ins })
}

// Returns the records that aren't distant, and those that are. Both kinds keep their order.
fn split_at(edge: Edge, records: [u32], directions: Cloud) -> (List<u32>, List<u32>) {
  claim every record: u32 {
    result.0.count_of(record) + result.1.count_of(record) == records.count_of(record)
  }

  claim result.0.size <= records.size and every record in result.0 { records.has(record) }

  var near = List<u32>(), distant = List<u32>()
  near.reserve(records.size)
  for at, record in records {
    if globe.separation(directions.direction(at), edge.middle) > edge.limit {
      distant.push(record)
    } else {
      near.push(record)
    }
  }

  (near, distant)
}
