// Finds why two dogs can't be in some pair of states, though each could be in its own. Either one
// of them descends from the other, or some dog that descends from both has a copy to account for.
part of reasoning

// In each case, `lines` has the links on every way up to the dogs that a copy could have come from.
pub type Exclusion =
  // They aren't both in this pure state, since the descendant has the other kind of copy.
  | descendant(state: State, descendant: Size, lines: List<Link>)
  // The elder's pure state would be passed down to the younger's parents. It takes both of them to
  // rule out a carrier, and one to rule out the opposite state. `lines` begins with their links.
  | descent(younger: Supposition, elder: Supposition, lines: List<Link>)

pub fn Exclusion.records(self) -> List<Int> {
  match self {
    :descendant(_, _, lines) | :descent(_, _, lines) => lines.map(link => link.record)
  }
}

// `ranges` is from a pass down that supposes nothing.
fn Trail.exclude(edit self, ranges: [Range], mates: Mates, pair: Pair) -> Exclusion {
  [his, hers] = mates.supposing(pair)
  (elder, younger) = if his.dog < hers.dog { (his, hers) } else { (hers, his) }
  supposed = deduction.pass_down(@evidence, [elder, younger])
  witness = supposed.contradicted.first() else panic("the pair is ruled out")
  pure = genetics.exactly(elder.state)

  // Only like states add up, as when two clear parents make a clear puppy. So the two are the same.
  if witness != younger.dog {
    both = [elder.dog, younger.dog]
    holder = @trace_copy(ranges, supposed, both, elder.state)
    return :descendant(elder.state, holder, @explain_lines(ranges, holder, both, pure))
  }

  if younger.state == :carrier {
    return :descent(younger, elder, @explain_lines(ranges, younger.dog, [elder.dog], pure))
  }

  // Either parent would do, and the earlier is the elder itself, if that's one of them.
  link = @evidence.parents[younger.dog].links()
      .filter(link => supposed.ranges[link.parent] == pure)
      .min_by(link => link.parent)
    else panic("the supposition reached it through a parent")
  :descent(younger, elder, [link] + @explain_lines(ranges, link.parent, [elder.dog], pure))
}

// The exclusions come last, since they need some of the steps.
pub data Grounds { steps: List<Step>, exclusions: List<Exclusion> }

// Rules out every pair but these, which are from `pairs_left`. It begins with each dog's own steps.
pub fn explain_pairs(evidence: Evidence, mates: Mates, pairs: [Pair]) -> Grounds {
  proved require any world: List<State> { deduction.fits(evidence, world) }

  his_states = State.all.filter(state => pairs.any(pair => pair.sire == state))
  her_states = State.all.filter(state => pairs.any(pair => pair.dam == state))
  only_together = genetics.all_pairs()
    .filter(pair => his_states.has(pair.sire) and her_states.has(pair.dam) and not pairs.has(pair))

  ranges = deduction.pass_down(evidence).ranges
  var trail = Trail { evidence }
  exclusions = only_together.map(pair => trail.exclude(ranges, mates, pair))
  his = explain(evidence, mates.sire, his_states).steps
  hers = explain(evidence, mates.dam, her_states).steps
  Grounds { steps: Set.of(his + hers + trail.steps).keys(), exclusions }
}
