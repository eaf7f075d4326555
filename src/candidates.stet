// Takes a species' records through linking, setting aside and trimming, and keeps track of where
// each one goes. The rules for those steps are in links.stet, mirrors.stet and trim.stet.
part of survey

// A group of records that's a population unless it's too small, or turns out to be a copy of
// another. `core` has their indexes, and `stand_ins` is a span of the linker's.
data Candidate { profile: Profile, core: List<u32>, stand_ins: Span }

// Links the records into groups and trims each group. What's trimmed away is linked again, since
// it may be a second population, or the thinly sampled country around a busy field station.
fn Surveyor.find_candidates(edit self, species: Records) {
  claim @has_sound_candidates() and @pending.is_empty() and @records.size < 1 << 32
  claim every record: u32 { @placings(record) == Int(record < @records.size) }

  @set_aside = proof_only([])
  @strays.clear()
  @pending.clear()
  @candidates.clear()
  @order.grow_to(@records.size, 0)
  @linker.clear()
  @linker.link(@records, edit @order[..@records.size])
  @trim_groups(@records.size, species)
  while @pending.pop() is some(distant) {
    invariant @has_sound_candidates()
    invariant every record: u32 { @placings(record) == Int(record < @records.size) }

    prove every record: u32 {
      @placings(record) + distant.count_of(record) == Int(record < @records.size)
    }

    @link_again(distant)
    @trim_groups(distant.size, species)
  }
}

fn Surveyor.link_again(edit self, distant: [u32]) {
  proved require @has_sound_candidates() and every record in distant { record < @records.size }
  claim @has_sound_candidates() and @has_linked(distant.size)
  claim every record: u32 {
    @order[..distant.size].count_of(record) == distant.count_of(record)
  }

  @selected.select(@records, distant)
  edit order = @order[..distant.size]
  @linker.link(@selected, edit order)
  spec linked = order
  for edit index in order { index = distant[index] }

  proof shuffles.keeps_counts(linked, distant, order)
  prove every candidate in @candidates {
    candidate.stand_ins.of(@linker.stand_ins) == candidate.stand_ins.of(old @linker.stand_ins)
  }

  prove every group in @linker.groups { @is_group(group, distant.size) } by {
    if group.records.end <= distant.size {
      links.still_stand_for(
        group.stand_ins.of(@linker.stand_ins),
        (group.records.of(linked), @selected),
        (group.records.of(@order), @records),
        @range.reach,
      )
    }
  }
}

// The linker has just filled the first `count` of `order`.
fn Surveyor.trim_groups(edit self, count: Size, species: Records) {
  proved require @has_linked(count) and @has_sound_candidates()
  claim @has_sound_candidates()
  claim every record: u32 {
    @placings(record) == (old self).placings(record) + @order[..count].count_of(record)
  }

  grouped = @linker.groups.last()?.records.end else 0
  @strays.extend(@order[grouped..count])
  for number in 0..@linker.groups.size {
    spec done = end_of(@linker.groups, number)

    invariant @has_linked(count)
      and @has_sound_candidates()
      and @linker.groups == old @linker.groups
    invariant 0 <= done <= count and every record: u32 {
      @placings(record)
        == (old self).placings(record)
          + @order[grouped..count].count_of(record)
          + @order[..done].count_of(record)
    }

    group = @linker.groups[number]
    linked = @order[..count][group.records.start..group.records.end]
    if @can_matter(linked, species) {
      var core = copy linked
      stand_ins = @set_aside_images(edit core, group.stand_ins, species)
      @trim_group(core, stand_ins, species)
    } else {
      @strays.extend(linked)
    }
  }

  prove @order[..count] == @order[..grouped] + @order[grouped..count]
}

// Whether some of these records might be a population, or overrule one. A record adds at most a
// point of support, and a population has a point for each binary digit of its size, or more.
fn Surveyor.can_matter(self, records: [u32], species: Records) -> Bool {
  records.size >= @min_records
    or records.size > u64(@min_records).bit_width()
    or has_right(records, species)
}

// Returns the stand-ins of what remains.
fn Surveyor.set_aside_images(
  edit self,
  edit core: List<u32>,
  stand_ins: Span,
  species: Records,
) -> Span {
  proved require @has_sound_candidates() and core.size < 1 << 32
  proved require stand_ins.start <= stand_ins.end <= @linker.stand_ins.size
  proved require stand_for(stand_ins.of(@linker.stand_ins), core, @records, @range.reach)
  claim @has_sound_candidates() and core.size < 1 << 32
  claim @linker.groups == old @linker.groups
    and (old @linker.stand_ins).is_prefix_of(@linker.stand_ins)
  claim result.start <= result.end <= @linker.stand_ins.size
  claim stand_for(result.of(@linker.stand_ins), core, @records, @range.reach)
  claim every record: u32 {
    @placings(record) + core.count_of(record)
      == (old self).placings(record) + (old core).count_of(record)
  }

  linked = core.size
  @set_aside_image(:equator, edit core, species)
  @set_aside_image(:prime_meridian, edit core, species)
  if core.size == linked { return stand_ins }
  @selected.select(@records, core)
  @linker.thin(@selected)
}

fn Surveyor.set_aside_image(edit self, mirror: Mirror, edit core: List<u32>, species: Records) {
  proved require core.size < 1 << 32 and every member in core { member < @records.size }
  claim core == old core or @min_records <= core.size < old core.size
  claim every member in core { (old core).has(member) }
  claim every record: u32 {
    @strays.count_of(record) + core.count_of(record)
      == (old @strays).count_of(record) + (old core).count_of(record)
  }

  claim every record in old core { core.has(record) or @set_aside.has(record) }

  // A group that comes within 90 degrees of the date line is never cut into east and west.
  claim if mirror is :prime_meridian and any record in old core {
    species.positions.get(record) is some(typed)
      and not (-90 * per_degree <= typed.longitude <= 90 * per_degree)
  } {
    core == old core
  }

  sides = mirror.split(core, species.positions) else return
  is_image = mirror.is_image(sides, species, @min_records, edit @witnesses, () => {
    Circle.around(sides.signed, @records, edit @selected)
  })

  if not is_image { return }
  @strays.extend(sides.unsigned)
  @set_aside = proof_only(@set_aside + sides.unsigned)
  core = sides.signed
}

fn Surveyor.trim_group(edit self, take core: List<u32>, stand_ins: Span, species: Records) {
  proved require @has_sound_candidates() and core.size < 1 << 32
  proved require stand_ins.start <= stand_ins.end <= @linker.stand_ins.size
  proved require stand_for(stand_ins.of(@linker.stand_ins), core, @records, @range.reach)
  claim @has_sound_candidates() and (old @linker.stand_ins).is_prefix_of(@linker.stand_ins)
  claim @linker.groups == old @linker.groups
  claim every record: u32 {
    @placings(record) == (old self).placings(record) + core.count_of(record)
  }

  circle = Circle.around(core, @records, edit @selected)
  edge = @trimmer.edge(@selected, circle.middle, circle.extent, @spared)
    else return @propose(core, circle, stand_ins, species)

  (near, distant) = edge.split(core, @selected)
  if @can_matter(distant, species) { @pending.push(distant) } else { @strays.extend(distant) }
  if not @can_matter(near, species) { return @strays.extend(near) }
  trimmed = Circle.around(near, @records, edit @selected)
  thinned = @linker.thin(@selected)
  prove every candidate in @candidates {
    candidate.stand_ins.of(@linker.stand_ins) == candidate.stand_ins.of(old @linker.stand_ins)
  }

  @propose(near, trimmed, thinned, species)
}

fn Surveyor.propose(
  edit self,
  take core: List<u32>,
  circle: Circle,
  stand_ins: Span,
  species: Records,
) {
  proved require @has_sound_candidates() and circle.is_around(core, @records)
  proved require stand_ins.start <= stand_ins.end <= @linker.stand_ins.size
  proved require stand_for(stand_ins.of(@linker.stand_ins), core, @records, @range.reach)
  claim @has_sound_candidates()
  claim every record: u32 {
    @placings(record) == (old self).placings(record) + core.count_of(record)
  }

  profile = Profile { circle: circle.with_min_extent(), evidence: @witnesses.weigh(core, species) }
  @candidates.push(Candidate { profile, core, stand_ins })
}
