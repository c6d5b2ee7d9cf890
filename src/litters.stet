// Why a plan agrees with the report on a puppy of that mating. None of this runs.
part of matings

// A new puppy's only records, which name its parents.
spec data Birth { puppy_id: Int, sire: Record, dam: Record }

spec fn Birth.comes_of(self, mating: Mating) -> Bool {
  (@sire.kind == :sire and @sire.dog_id == @puppy_id and @sire.parent_id == mating.sire_id)
    and (@dam.kind == :dam and @dam.dog_id == @puppy_id and @dam.parent_id == mating.dam_id)
    and @puppy_id != mating.sire_id
    and @puppy_id != mating.dam_id
}

spec fn Birth.turns(self, before: [Record], after: [Record]) -> Bool {
  (every record in before { record.dog_id != @puppy_id and record.parent_id != @puppy_id })
    and every record: Record {
      after.has(record) == (before.has(record) or record == @sire or record == @dam)
    }
}

proof fn puppy_could_be_what_a_pair_can_have(
  colors: [Color],
  before: [Record],
  after: [Record],
  trait_id: Int,
  mating: Mating,
  birth: Birth,
  state: State,
) {
  require birth.comes_of(mating), birth.turns(before, after)

  claim facts.is_possible(colors, after, trait_id, birth.puppy_id, state) == any pair: Pair {
    facts.is_possible_pair(colors, before, trait_id, mating.sire_id, mating.dam_id, pair)
      and odds.can_have(pair, state)
  }

  prove every genes: Genes {
    pair = Pair { sire: genes.of(mating.sire_id), dam: genes.of(mating.dam_id) }
    if facts.fit(colors, after, trait_id, genes) and genes.of(birth.puppy_id) == state {
      facts.is_possible_pair(colors, before, trait_id, mating.sire_id, mating.dam_id, pair)
        and odds.can_have(pair, state)
    }
  }

  // No earlier record is about the puppy, so it can be given any state that it could inherit.
  prove every genes: Genes {
    if facts.fit(colors, before, trait_id, genes)
        and can_inherit(state, genes.of(mating.sire_id), genes.of(mating.dam_id)) {
      facts.is_possible(colors, after, trait_id, birth.puppy_id, state)
    }
  } by {
    born = Genes { states: genes.states.with_entry(birth.puppy_id, state) }
    prove facts.fit(colors, after, trait_id, born)
  }
}

// A new puppy with only these two parents on record could be in exactly the states whose `most` is
// above 0. This takes it as given that recording them changes nothing about what's in dispute.
pub proof fn plan_agrees_with_litter(
  before: Family,
  after: Family,
  mating: Mating,
  birth: Birth,
  nth_trait: Size,
  state: State,
) {
  require after.rows.colors == before.rows.colors, after.rows.traits == before.rows.traits
  require birth.comes_of(mating), birth.turns(before.rows.records, after.rows.records)
  require nth_trait < before.rows.traits.size

  claim if plan_for(before, mating) returns plan
      and reports.report_on(after, birth.puppy_id) returns report {
    disputed = before.disputed_records()
    if after.disputed_records() == disputed
        and not disputed.has(birth.sire.id)
        and not disputed.has(birth.dam.id) {
      report.traits[nth_trait].could_be.has(state)
        == (plan.traits[nth_trait].chances.of(state).most > 0)
    }
  }

  if plan_for(before, mating) returns plan
      and reports.report_on(after, birth.puppy_id) returns report
      and before.disputed_records() returns disputed
      and after.disputed_records() returns still_disputed
      and still_disputed == disputed
      and not disputed.has(birth.sire.id)
      and not disputed.has(birth.dam.id) {
    (colors, trait_id) = (before.rows.colors, before.rows.traits[nth_trait].id.value)
    trusted = facts.without(before.rows.records, disputed)
    with_puppy = facts.without(after.rows.records, still_disputed)
    (planned, told) = (plan.traits[nth_trait], report.traits[nth_trait])
    puppy_could_be_what_a_pair_can_have(colors, trusted, with_puppy, trait_id, mating, birth, state)
    prove planned.trait_id == trait_id and planned.follows_from(colors, trusted, mating)
    prove (planned.chances.of(state).most > 0)
      == any pair in planned.pairs { odds.can_have(pair, state) }
  }
}
