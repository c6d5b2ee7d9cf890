// Why setting some records aside ends every contradiction. None of this runs.
//
// A carrier can pass on either copy, so it can't be at odds with a puppy. And only a record that
// makes a dog pure can keep it from being a carrier. So it's enough to set aside whatever makes a
// contradicted dog pure, and then to suppose that it's a carrier.
import ./deduction { Evidence, Link }
import ./genetics { Range, State, can_inherit }
import ./hearsay { Said, Survey, inherited, is_said, is_survey_of }

pub spec fn state_unless(set_aside: Set<Int>, link: Link?, world: [State]) -> State? {
  known = try link
  if set_aside.has(known.record) { none } else { world.get(known.parent) }
}

pub spec fn fits_dog_without(
  evidence: Evidence,
  set_aside: Set<Int>,
  world: [State],
  dog: Int,
) -> Bool {
  state = world.get(dog) else return false
  parents = evidence.parents.get(dog) else return false
  findings = evidence.findings.get(dog) else return false
  can_inherit(
    state,
    state_unless(set_aside, parents.sire, world),
    state_unless(set_aside, parents.dam, world),
  ) and every finding in findings { set_aside.has(finding.record) or finding.range.allows(state) }
}

pub spec fn fits_without(evidence: Evidence, set_aside: Set<Int>, world: [State]) -> Bool {
  world.size == evidence.parents.size
    and every dog in 0..world.size { fits_dog_without(evidence, set_aside, world, dog) }
}

// Neither the dog's own findings nor its descent make it `pure`, once these records are set aside.
pub spec fn is_in_doubt(
  evidence: Evidence,
  said: [Said],
  set_aside: Set<Int>,
  dog: Int,
  pure: Range,
) -> Bool {
  parents = evidence.parents.get(dog) else return false
  findings = evidence.findings.get(dog) else return false
  (every finding in findings { set_aside.has(finding.record) or finding.range != pure })
    and if pure.is_pure() and inherited(said, parents, pure) == pure {
      parents.sire is some(sire) and set_aside.has(sire.record)
    }
}

spec fn disagree(one: Range, other: Range) -> Bool {
  every state: State { not (one.allows(state) and other.allows(state)) }
}

// Each of the dog's findings is set aside if it disagrees with another, or with its parents.
pub spec fn settles_findings(
  evidence: Evidence,
  said: [Said],
  set_aside: Set<Int>,
  dog: Int,
) -> Bool {
  parents = evidence.parents.get(dog) else return false
  findings = evidence.findings.get(dog) else return false
  every finding in findings {
    set_aside.has(finding.record)
      or not (disagree(finding.range, inherited(said, parents, :clear))
        or disagree(finding.range, inherited(said, parents, :affected))
        or any other in findings { disagree(finding.range, other.range) })
  }
}

spec fn doubts_parent(
  evidence: Evidence,
  said: [Said],
  set_aside: Set<Int>,
  link: Link?,
  pure: Range,
) -> Bool {
  known = link else return true
  if is_said(said, known.parent, pure) {
    set_aside.has(known.record) and is_in_doubt(evidence, said, set_aside, known.parent, pure)
  }
}

// If a finding disagrees with the dog's parents who are said to be `pure`, then they're in doubt,
// and so is their being its parents.
pub spec fn settles_parents(
  evidence: Evidence,
  said: [Said],
  set_aside: Set<Int>,
  dog: Int,
  pure: Range,
) -> Bool {
  parents = evidence.parents.get(dog) else return false
  findings = evidence.findings.get(dog) else return false
  if any finding in findings { disagree(finding.range, inherited(said, parents, pure)) } {
    doubts_parent(evidence, said, set_aside, parents.sire, pure)
      and doubts_parent(evidence, said, set_aside, parents.dam, pure)
  }
}

// Enough is set aside for any contradiction at this dog.
pub spec fn settles(evidence: Evidence, said: [Said], set_aside: Set<Int>, dog: Int) -> Bool {
  settles_findings(evidence, said, set_aside, dog)
    and settles_parents(evidence, said, set_aside, dog, :clear)
    and settles_parents(evidence, said, set_aside, dog, :affected)
}

pub spec fn is_clear_in(world: [State], link: Link?) -> Bool {
  link is some(known) and world.get(known.parent) == :clear
}

// Every finding about the dog, even one that's set aside, agrees with which of it and its parents
// are clear in this world.
pub spec fn heeds_findings(evidence: Evidence, world: [State], dog: Int) -> Bool {
  parents = evidence.parents.get(dog) else return false
  findings = evidence.findings.get(dog) else return false
  (is_sire_clear, is_dam_clear) =
    (is_clear_in(world, parents.sire), is_clear_in(world, parents.dam))
  every finding in findings {
    (if world.get(dog) == :clear or (is_sire_clear and is_dam_clear) {
      finding.range.allows(:clear)
    }) and (if is_sire_clear or is_dam_clear { finding.range != :affected })
  }
}

// No finding says that a parent of this dog is affected, if the dog is clear in this world.
pub spec fn heeds_parents(evidence: Evidence, world: [State], dog: Int) -> Bool {
  parents = evidence.parents.get(dog) else return false
  if world.get(dog) == :clear {
    not is_found_affected(evidence, parents.sire) and not is_found_affected(evidence, parents.dam)
  }
}

spec fn is_found_affected(evidence: Evidence, link: Link?) -> Bool {
  known = link else return false
  findings = evidence.findings.get(known.parent) else return false
  any finding in findings { finding.range == :affected }
}

spec fn wary_state(evidence: Evidence, said: [Said], set_aside: Set<Int>, dog: Int) -> State {
  parents = evidence.parents.get(dog) else return :carrier
  if not is_in_doubt(evidence, said, set_aside, dog, :clear)
      and inherited(said, parents, :affected) == :anything {
    return :clear
  }

  if not is_in_doubt(evidence, said, set_aside, dog, :affected)
      and inherited(said, parents, :clear) == :anything {
    return :affected
  }

  :carrier
}

// A dog is a carrier, unless it's still clear or affected, with no parent said to be the opposite.
pub spec fn wary_world(evidence: Evidence, said: [Said], set_aside: Set<Int>) -> [State] {
  range_list(0, said.size).map(dog => wary_state(evidence, said, set_aside, dog))
}

// What it takes for a dog to be clear, or affected, in the wary world.
proof fn wary_state_is_undisputed(
  evidence: Evidence,
  survey: Survey,
  set_aside: Set<Int>,
  dog: Size,
) {
  require is_survey_of(evidence, survey), dog < evidence.parents.size
  require if survey.contradicted.has(dog) { settles(evidence, survey.said, set_aside, dog) }

  spec state = wary_state(evidence, survey.said, set_aside, dog)
  claim settles(evidence, survey.said, set_aside, dog)
  claim every finding in evidence.findings[dog] {
    finding.range.allows(state) or (state == :carrier and set_aside.has(finding.record))
  }

  claim if state == :clear {
    survey.said[dog] == Said { is_clear: true, is_affected: false }
  }

  claim if state == :affected {
    survey.said[dog] == Said { is_clear: false, is_affected: true }
  }
}

proof fn wary_dog_fits(evidence: Evidence, survey: Survey, set_aside: Set<Int>, dog: Size) {
  require is_survey_of(evidence, survey), dog < evidence.parents.size
  require every each in survey.contradicted { settles(evidence, survey.said, set_aside, each) }

  spec world = wary_world(evidence, survey.said, set_aside)
  claim fits_dog_without(evidence, set_aside, world, dog)
  claim heeds_findings(evidence, world, dog) and heeds_parents(evidence, world, dog)

  wary_state_is_undisputed(evidence, survey, set_aside, dog)
  if evidence.parents[dog].sire is some(sire) {
    wary_state_is_undisputed(evidence, survey, set_aside, sire.parent)
  }

  if evidence.parents[dog].dam is some(dam) {
    wary_state_is_undisputed(evidence, survey, set_aside, dam.parent)
  }
}

pub proof fn wary_world_fits(evidence: Evidence, survey: Survey, set_aside: Set<Int>) {
  require is_survey_of(evidence, survey)
  require every dog in survey.contradicted { settles(evidence, survey.said, set_aside, dog) }

  spec world = wary_world(evidence, survey.said, set_aside)
  claim fits_without(evidence, set_aside, world)
  claim every dog in 0..world.size {
    heeds_findings(evidence, world, dog) and heeds_parents(evidence, world, dog)
  }

  prove every dog in 0..world.size {
    fits_dog_without(evidence, set_aside, world, dog)
      and heeds_findings(evidence, world, dog)
      and heeds_parents(evidence, world, dog)
  } by {
    wary_dog_fits(evidence, survey, set_aside, dog)
  }
}
