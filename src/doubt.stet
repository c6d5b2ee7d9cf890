// Why setting some records aside ends every contradiction. None of this runs.
//
// A carrier can pass on either copy, so it can't be at odds with a puppy. And only a record that
// makes a dog pure can keep it from being a carrier. So it's enough to set aside whatever makes a
// contradicted dog pure, and then to suppose that it's a carrier.
import ./deduction { Evidence, Link, Parents, Pass, from_parents, is_pass_of }
import ./genetics { Range, State, can_inherit }

pub spec fn state_unless(set_aside: Set<Int>, link: Link?, world: [State]) -> State? {
  known = try link
  if set_aside.has(known.record) { none } else { world.get(known.parent) }
}

pub spec fn fits_dog_without(
  evidence: Evidence,
  set_aside: Set<Int>,
  world: [State],
  dog: Int,
) -> Bool {
  state = world.get(dog) else return false
  parents = evidence.parents.get(dog) else return false
  findings = evidence.findings.get(dog) else return false
  can_inherit(
    state,
    state_unless(set_aside, parents.sire, world),
    state_unless(set_aside, parents.dam, world),
  ) and every finding in findings { set_aside.has(finding.record) or finding.range.allows(state) }
}

pub spec fn fits_without(evidence: Evidence, set_aside: Set<Int>, world: [State]) -> Bool {
  world.size == evidence.parents.size
    and every dog in 0..world.size { fits_dog_without(evidence, set_aside, world, dog) }
}

// Neither the dog's own findings nor its descent make it pure, once these records are set aside.
pub spec fn is_in_doubt(
  evidence: Evidence,
  ranges: [Range],
  set_aside: Set<Int>,
  dog: Int,
) -> Bool {
  parents = evidence.parents.get(dog) else return false
  findings = evidence.findings.get(dog) else return false
  (every finding in findings { set_aside.has(finding.record) or not finding.range.is_pure() })
    and if from_parents(parents, ranges).is_pure() {
      parents.sire is some(sire) and set_aside.has(sire.record)
    }
}

// A finding of this puppy's couldn't be true if its parents who seem clear really were.
pub spec fn belies_clear_parents(evidence: Evidence, ranges: [Range], puppy: Int) -> Bool {
  parents = evidence.parents.get(puppy) else return false
  findings = evidence.findings.get(puppy) else return false
  any finding in findings {
    finding.range == :affected
      or (from_parents(parents, ranges) == :clear and not finding.range.allows(:clear))
  }
}

pub spec fn doubts_if_clear(
  evidence: Evidence,
  ranges: [Range],
  set_aside: Set<Int>,
  link: Link?,
) -> Bool {
  known = link else return true
  ranges.get(known.parent) != :clear or is_in_doubt(evidence, ranges, set_aside, known.parent)
}

// Enough is set aside for the contradiction at this dog.
pub spec fn settles(evidence: Evidence, ranges: [Range], set_aside: Set<Int>, dog: Int) -> Bool {
  parents = evidence.parents.get(dog) else return false
  is_in_doubt(evidence, ranges, set_aside, dog)
    and if belies_clear_parents(evidence, ranges, dog) {
      doubts_if_clear(evidence, ranges, set_aside, parents.sire)
        and doubts_if_clear(evidence, ranges, set_aside, parents.dam)
    }
}

pub spec fn is_clear_in(world: [State], link: Link?) -> Bool {
  link is some(known) and world.get(known.parent) == :clear
}

// Every finding about the dog, even one that's set aside, agrees with which of it and its parents
// are clear in this world.
pub spec fn heeds_findings(evidence: Evidence, world: [State], dog: Int) -> Bool {
  parents = evidence.parents.get(dog) else return false
  findings = evidence.findings.get(dog) else return false
  (is_sire_clear, is_dam_clear) =
    (is_clear_in(world, parents.sire), is_clear_in(world, parents.dam))
  every finding in findings {
    (if world.get(dog) == :clear or (is_sire_clear and is_dam_clear) {
      finding.range.allows(:clear)
    }) and (if is_sire_clear or is_dam_clear { finding.range != :affected })
  }
}

spec fn wary_state(evidence: Evidence, ranges: [Range], set_aside: Set<Int>, dog: Int) -> State {
  if is_in_doubt(evidence, ranges, set_aside, dog) { return :carrier }
  (ranges.get(dog) else :anything).most_mixed()
}

// Each dog that's in doubt is a carrier, and the others are in their most mixed states.
pub spec fn wary_world(evidence: Evidence, ranges: [Range], set_aside: Set<Int>) -> [State] {
  range_list(0, ranges.size).map(dog => wary_state(evidence, ranges, set_aside, dog))
}

pub proof fn wary_world_fits(evidence: Evidence, pass: Pass, set_aside: Set<Int>) {
  require is_pass_of(evidence, pass)
  require every dog in pass.contradicted { settles(evidence, pass.ranges, set_aside, dog) }

  spec world = wary_world(evidence, pass.ranges, set_aside)
  claim fits_without(evidence, set_aside, world)
  claim every dog in 0..world.size { heeds_findings(evidence, world, dog) }
}
