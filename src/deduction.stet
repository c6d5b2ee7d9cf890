// Decides which states the evidence about one trait leaves open for a dog.
//
// A pass down the pedigree narrows each dog's range by its parents' and by its own findings. If no
// dog is left with nothing, then all of them can be in their most mixed states at once, so the
// pass finds every contradiction, even in an inbred family. To reason upward, from puppies and
// mates, we suppose that the dog is in some state, and see whether the pass contradicts that. To
// find what two dogs could be together, we suppose a state for each.
import json { Json }
import ./genetics { Pair, Range, State, can_inherit }

// Here a dog is its position in the pedigree, and `record` is the id of the record that says so.
pub data Link { parent: Size, record: Int }
pub data Parents { sire: Link? = none, dam: Link? = none }
pub data Finding { range: Range, record: Int }

pub fn Parents.links(self) -> List<Link> {
  claim match (@sire, @dam) {
    (some(sire), some(dam)) => result == [sire, dam]
    (some(link), none) | (none, some(link)) => result == [link]
    (none, none) => result.is_empty()
  }

  [@sire, @dam].filter_map(link => link)
}

pub fn Parents.come_before(self, dog: Int) -> Bool {
  (@sire is none or (@sire is some(sire) and sire.parent < dog))
    and (@dam is none or (@dam is some(dam) and dam.parent < dog))
}

// Each list has an item for each dog, and parents come before their puppies.
pub data Evidence { parents: [Parents], findings: [List<Finding>] }
  where findings.size == parents.size
    and every dog in 0..parents.size { parents[dog].come_before(dog) }

// ## What it means to fit the evidence
// A world gives each dog its true state.

spec fn state_of(link: Link?, world: [State]) -> State? { world.get((try link).parent) }

spec fn fits_dog(evidence: Evidence, world: [State], dog: Int) -> Bool {
  state = world.get(dog) else return false
  parents = evidence.parents.get(dog) else return false
  findings = evidence.findings.get(dog) else return false
  can_inherit(state, state_of(parents.sire, world), state_of(parents.dam, world))
    and every finding in findings { finding.range.allows(state) }
}

pub spec fn fits(evidence: Evidence, world: [State]) -> Bool {
  world.size == evidence.parents.size
    and every dog in 0..world.size { fits_dog(evidence, world, dog) }
}

// ## Passing deductions down

fn range_of(link: Link?, ranges: [Range]) -> Range {
  if link is some(known) { ranges[known.parent] } else { :anything }
}

// What a dog's parents and its own findings leave, or none if they contradict each other.
pub fn narrow(inherited: Range, findings: [Finding]) -> Range? {
  claim every state: State {
    (result is some(range) and range.allows(state))
      == (inherited.allows(state) and every finding in findings { finding.range.allows(state) })
  }

  var range = inherited
  for at, finding in findings {
    invariant every state: State {
      range.allows(state)
        == (inherited.allows(state) and every done in findings[..at] { done.range.allows(state) })
    }

    range = try range.meet(finding.range)
  }

  range
}

pub data Supposition { dog: Size, state: State }

// A contradicted dog's range is `anything`, so below it there may be more than `contradicted` has.
// hearsay.stet finds them all.
pub data Pass { ranges: List<Range>, contradicted: List<Size> }

spec fn holds(supposed: [Supposition], world: [State]) -> Bool {
  every it in supposed { world.get(it.dog) == it.state }
}

// What's left of a dog's range by the states that it's supposed to be in.
fn suppose(known: Range?, supposed: [Supposition], dog: Size) -> Range? {
  claim every state: State {
    (result is some(range) and range.allows(state))
      == (known is some(before)
        and before.allows(state)
        and every it in supposed { it.dog != dog or it.state == state })
  }

  var range = try known
  for it in supposed {
    if it.dog == dog { range = try range.meet(genetics.exactly(it.state)) }
  }

  range
}

// If the dog is clear, then a finding says so, or else both of its parents are known and clear.
spec fn is_clear_for_a_reason(evidence: Evidence, ranges: [Range], dog: Int) -> Bool {
  parents = evidence.parents.get(dog) else return false
  findings = evidence.findings.get(dog) else return false
  ranges.get(dog) != :clear
    or (any finding in findings { finding.range == :clear })
    or (parents.sire is some(sire)
      and ranges.get(sire.parent) == :clear
      and parents.dam is some(dam)
      and ranges.get(dam.parent) == :clear)
}

pub fn pass_down(evidence: Evidence, supposed: [Supposition] = []) -> Pass {
  require every it in supposed { it.dog < evidence.parents.size }

  claim result.ranges.size == evidence.parents.size

  // A contradiction is never imagined...
  claim every world: List<State> {
    if fits(evidence, world) and holds(supposed, world) { result.contradicted.is_empty() }
  }

  // ...and never missed.
  claim if result.contradicted.is_empty() {
    world = result.ranges.map(range => range.most_mixed())
    fits(evidence, world) and holds(supposed, world)
  }

  claim if supposed.is_empty() {
    every dog in 0..result.ranges.size { is_clear_for_a_reason(evidence, result.ranges, dog) }
  }

  var ranges = List<Range>(), contradicted = List<Size>()
  for dog, parents in evidence.parents {
    invariant ranges.size == dog

    // The ranges so far rule out nothing that could be true.
    invariant every world: List<State> {
      if fits(evidence, world) and holds(supposed, world) {
        contradicted.is_empty() and every done in 0..dog { ranges[done].allows(world[done]) }
      }
    }

    // The dogs so far can all be in their most mixed states at once.
    invariant if contradicted.is_empty() {
      world = ranges.map(range => range.most_mixed())
      (every done in 0..dog { fits_dog(evidence, world, done) })
        and every it in supposed { it.dog >= dog or world[it.dog] == it.state }
    }

    inherited = genetics.of_puppy(range_of(parents.sire, ranges), range_of(parents.dam, ranges))
    range = suppose(narrow(inherited, evidence.findings[dog]), supposed, dog)
    if range is none { contradicted.push(dog) }
    ranges.push(range else :anything)
  }

  Pass { ranges, contradicted }
}

// ## Verdicts

pub spec fn is_possible(evidence: Evidence, dog: Int, state: State) -> Bool {
  any world: List<State> { fits(evidence, world) and world.get(dog) == state }
}

fn could_be(evidence: Evidence, dog: Size, state: State) -> Bool {
  claim result == is_possible(evidence, dog, state)

  pass_down(evidence, [Supposition { dog, state }]).contradicted.is_empty()
}

pub type Verdict = clear | carrier | affected | undetermined
pub Verdict is Json

pub data Conclusion { verdict: Verdict, could_be: List<State> }

pub fn conclude(evidence: Evidence, dog: Size) -> Conclusion {
  claim every state: State {
    result.could_be.has(state) == is_possible(evidence, dog, state)
  }

  claim (result.verdict == :clear) == is_certain(evidence, dog, :clear)
  claim (result.verdict == :carrier) == is_certain(evidence, dog, :carrier)
  claim (result.verdict == :affected) == is_certain(evidence, dog, :affected)

  states = State.all.filter(state => could_be(evidence, dog, state))
  verdict: Verdict = match states {
    [:clear] => :clear
    [:carrier] => :carrier
    [:affected] => :affected
    else => :undetermined
  }

  Conclusion { verdict, could_be: states }
}

// The evidence allows this state, and rules out both of the others.
pub spec fn is_certain(evidence: Evidence, dog: Int, state: State) -> Bool {
  every other: State { is_possible(evidence, dog, other) == (other == state) }
}

// ## Why a dog isn't known to be clear

// What keeps a dog from being clear by its descent, on one side.
pub type Gap =
  | unknown_parent
  | maybe_clear(parent: Size)
  // It can't be clear. It could be a carrier, since the dog could have had a normal copy from it.
  | carrying(parent: Size, could_be_affected: Bool)

// A side has none if that parent is clear.
pub data Gaps { sire: Gap? = none, dam: Gap? = none }

// The sire comes first.
pub fn Gaps.carrying_parents(self) -> List<Size> {
  [@sire, @dam].filter_map(gap => if gap is some(:carrying(parent, _)) { parent } else { none })
}

fn gap_at(evidence: Evidence, ranges: [Range], link: Link?) -> Gap? {
  parent = link?.parent else return :unknown_parent
  if not could_be(evidence, parent, :clear) {
    return :carrying(parent, could_be(evidence, parent, :affected))
  }

  if ranges[parent] == :clear { none } else { :maybe_clear(parent) }
}

// There are none unless the dog's `states` leave it open whether it's clear. `ranges` is from a
// pass down that supposes nothing.
pub fn gaps_in_descent(evidence: Evidence, ranges: [Range], dog: Size, states: [State]) -> Gaps {
  claim every parent: Size {
    result.carrying_parents().has(parent)
      == (states.has(:clear)
        and states.size > 1
        and (any link in evidence.parents[dog].links() { link.parent == parent })
        and not is_possible(evidence, parent, :clear))
  }

  if not states.has(:clear) or states.size == 1 { return Gaps {} }

  parents = evidence.parents[dog]
  Gaps { sire: gap_at(evidence, ranges, parents.sire), dam: gap_at(evidence, ranges, parents.dam) }
}

// ## Two dogs together

pub data Mates { sire: Size, dam: Size }

pub fn Mates.supposing(self, pair: Pair) -> [Supposition; 2] {
  [Supposition { dog: @sire, state: pair.sire }, Supposition { dog: @dam, state: pair.dam }]
}

pub spec fn is_possible_pair(evidence: Evidence, mates: Mates, pair: Pair) -> Bool {
  any world: List<State> {
    fits(evidence, world)
      and world.get(mates.sire) == pair.sire
      and world.get(mates.dam) == pair.dam
  }
}

fn could_both_be(evidence: Evidence, mates: Mates, pair: Pair) -> Bool {
  claim result == is_possible_pair(evidence, mates, pair)

  pass_down(evidence, mates.supposing(pair)).contradicted.is_empty()
}

pub fn pairs_left(evidence: Evidence, mates: Mates) -> List<Pair> {
  claim every pair: Pair { result.has(pair) == is_possible_pair(evidence, mates, pair) }

  genetics.all_pairs().filter(pair => could_both_be(evidence, mates, pair))
}

// ## The harm that must never happen

// A family is never promised a clear puppy on the strength of a parent whom nobody knows.
pub proof fn unknown_parent_never_clears(evidence: Evidence, dog: Size) {
  require dog < evidence.parents.size
  require evidence.parents[dog].sire is none or evidence.parents[dog].dam is none
  require every finding in evidence.findings[dog] { finding.range != :clear }

  claim not is_certain(evidence, dog, :clear)

  if pass_down(evidence) returns pass {
    world = pass.ranges.map(range => range.most_mixed())
    prove if pass.contradicted.is_empty() { fits(evidence, world) and world[dog] != :clear }
  }
}
