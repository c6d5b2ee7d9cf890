// What a report promises of its warnings, and why they hide nothing. None of this runs.
part of reports

// It has one warning for each of these records that speaks of its trait, in order, and no others.
spec fn TraitReport.warns_of_just(self, colors: [Color], records: [Record]) -> Bool {
  wanted = records.filter(record => facts.speaks_of(colors, record, @trait_id))
  @warnings.size == wanted.size and every i, record in wanted {
    @warnings[i].dog_id == record.dog_id and @warnings[i].record_ids == [record.id]
  }
}

spec fn TraitReport.warns_of(self, record: Record) -> Bool {
  any warning in @warnings { warning.record_ids == [record.id] }
}

// This doesn't ask which records are disputed. A report that doesn't warn of a record lists no
// state that it rules out for its own dog. Nor could the dog be clear if the record says that a
// parent or a puppy is affected, unless the link between them is shown as set aside.
spec fn TraitReport.hides_nothing(
  self,
  colors: [Color],
  records: [Record],
  set_aside: [Record],
  dog_id: Int,
) -> Bool {
  every record in records {
    is_against_own = record.dog_id == dog_id
      and any state in @could_be { not facts.allows(colors, record, @trait_id, state) }
    is_against_kin = @could_be.has(:clear)
      and facts.says_affected(colors, record, @trait_id)
      and facts.are_parent_and_puppy(records, dog_id, record.dog_id)
      and not facts.are_parent_and_puppy(set_aside, dog_id, record.dog_id)
    if is_against_own or is_against_kin { @warns_of(record) }
  }
}

spec fn TraitReport.warns_of_each(self, colors: [Color], records: [Record]) -> Bool {
  every record in records {
    if facts.speaks_of(colors, record, @trait_id) { @warns_of(record) }
  }
}

proof fn self_parents_and_puppies_are_warned_of(
  told: TraitReport,
  relatives: Family,
  disputed: Set<Int>,
  dog_id: Int,
) {
  spec rows = relatives.rows
  spec wanted = to_warn_of(relatives, disputed, dog_id, told.trait_id)

  require told.warns_of_just(rows.colors, wanted)

  claim told.warns_of_each(rows.colors, of_self_parents_and_puppies(rows.records, disputed, dog_id))

  prove told.warns_of_each(rows.colors, wanted)
}

proof fn warned_report_hides_nothing(
  told: TraitReport,
  colors: [Color],
  records: [Record],
  disputed: Set<Int>,
  set_aside: [Record],
  dog_id: Int,
) {
  require told.follows_from(colors, facts.without(records, disputed), dog_id)
  require told.warns_of_each(colors, of_self_parents_and_puppies(records, disputed, dog_id))
  require has_own_links(set_aside, records, disputed, dog_id)

  claim told.hides_nothing(colors, records, set_aside, dog_id)
}
