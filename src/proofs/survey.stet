// The lemmas about the survey, and the words that only those and its helpers use.
part of survey

// A record that's not among the strays is within a population.
pub proof fn strays_are_all_that_is_left(surveyor: Surveyor, positions: [Position], record: Int) {
  require surveyor.is_survey_of(positions), 0 <= record < positions.size <= 1 << 32
  claim surveyor.strays.count_of(u32(record)) <= 1
  claim surveyor.strays.count_of(u32(record)) == 1 or surveyor.range.takes_in(positions[record])

  if surveyor.strays.count_of(u32(record)) == 0 {
    prove any members in surveyor.members { members.count_of(u32(record)) > 0 }
  }
}

// What `has_established` says of one population, in terms of the cloud.
spec fn is_sound(
  profile: Profile,
  core: [u32],
  stand_ins: [Direction],
  records: Cloud,
  reach: Reach,
) -> Bool {
  profile.evidence.records == core.size
    and stand_for(stand_ins, core, records, reach)
    and profile.circle.is_around(core, records)
}

spec fn Surveyor.has_sound_populations(self) -> Bool {
  @members.size == @range.populations.size and every index, members in @members {
    members.size >= @min_records
      and is_sound(
        @range.populations[index],
        members,
        @range.stand_ins[index],
        @records,
        @range.reach,
      )
  }
}

spec fn Surveyor.has_sound_candidates(self) -> Bool {
  every candidate in @candidates { @is_sound_candidate(candidate) }
}

spec fn Surveyor.is_sound_candidate(self, candidate: Candidate) -> Bool {
  candidate.stand_ins.start <= candidate.stand_ins.end <= @linker.stand_ins.size
    and is_sound(
      candidate.profile,
      candidate.core,
      candidate.stand_ins.of(@linker.stand_ins),
      @records,
      @range.reach,
    )
}

// Returns how many times a record is among the strays, what's pending and the candidates.
spec fn Surveyor.placings(self, record: u32) -> Int {
  @strays.count_of(record)
    + @pending.sum(distant => distant.count_of(record))
    + @candidates.sum(candidate => candidate.core.count_of(record))
}

// Whether the linker's groups are spans of the first `count` records in `order`.
spec fn Surveyor.has_linked(self, count: Int) -> Bool {
  0 <= count <= @order.size
    and count < 1 << 32
    and are_in_a_row(@linker.groups)
    and every group in @linker.groups { @is_group(group, count) }
}

spec fn Surveyor.is_group(self, group: Group, count: Int) -> Bool {
  group.stand_ins.start <= group.stand_ins.end <= @linker.stand_ins.size
    and if group.records.end <= count {
      stand_for(
        group.stand_ins.of(@linker.stand_ins),
        group.records.of(@order),
        @records,
        @range.reach,
      )
    }
}
