// Finds the steps that lead from records to what deduction.stet concludes.
part contradictions, exclusions

import ./deduction { Evidence, Gaps, Link, Mates, Pass, Supposition }
import ./doubt { is_in_doubt, settles, settles_findings, settles_parents }
import ./genetics { Pair, Range, State }
import ./hearsay { Said, Survey, is_said }

pub type Reason =
  | recorded(record: Int)
  | parent(Link)  // That parent has only one kind of copy to give.
  | parents(sire: Link, dam: Link)
  | puppy(puppy: Size, link: Link)  // That puppy has only one kind, so both parents had it.
  | puppy_and_mate(puppy: Size, link: Link, mate: Link)  // The mate couldn't have given the copy.
  // Every line it could come by ends here.
  | inbred_descendant(descendant: Size, links: List<Link>)

pub data Step { dog: Size, range: Range, reason: Reason }

spec fn Step.cites_only(self, ids: Set<Int>) -> Bool {
  match @reason {
    :recorded(record) => ids.has(record)
    :parent(link) | :puppy(_, link) => ids.has(link.record)
    :parents(first, second) | :puppy_and_mate(_, first, second) =>
      ids.has(first.record) and ids.has(second.record)
    :inbred_descendant(_, links) => every link in links { ids.has(link.record) }
  }
}

pub spec fn cite_only(steps: [Step], ids: Set<Int>) -> Bool {
  every step in steps { step.cites_only(ids) }
}

// The records that this step adds to the earlier ones.
pub fn Step.records(self) -> List<Int> {
  claim every ids: Set<Int> {
    if every id in result { ids.has(id) } { @cites_only(ids) }
  }

  match @reason {
    :recorded(record) => [record]
    :parent(link) | :puppy(_, link) => [link.record]
    :parents(first, second) | :puppy_and_mate(_, first, second) => [first.record, second.record]
    :inbred_descendant(_, links) => links.map(link => link.record)
  }
}

pub fn records_cited(steps: [Step]) -> Set<Int> {
  claim cite_only(steps, result)
  claim if steps.is_empty() { result.is_empty() }

  Set.of(steps.flat_map(step => step.records()))
}

// Steps that are being collected, each after those that it needs.
type Trail { evidence: Evidence, explained: Set<(Size, Range)> = Set(), steps: List<Step> = [] }

fn both_links(evidence: Evidence, dog: Size) -> (Link, Link) {
  claim evidence.parents[dog].sire == result.0

  [sire, dam] = evidence.parents[dog].links() else panic("it's pure by descent from two parents")
  (sire, dam)
}

fn is_recorded(evidence: Evidence, dog: Size, range: Range) -> Bool {
  evidence.findings[dog].any(finding => finding.range == range)
}

// The dog's findings that make it `pure` are among these records, or if it has none, its descent
// is.
spec fn is_explained(evidence: Evidence, ids: Set<Int>, dog: Int, pure: Range) -> Bool {
  parents = evidence.parents.get(dog) else return false
  findings = evidence.findings.get(dog) else return false
  (every finding in findings { finding.range != pure or ids.has(finding.record) })
    and ((any finding in findings { finding.range == pure })
      or (parents.sire is some(sire) and ids.has(sire.record)))
}

spec fn Trail.has_explained(self) -> Bool {
  every ids: Set<Int> {
    if cite_only(@steps, ids) {
      every each in @explained { is_explained(@evidence, ids, each.0, each.1) }
    }
  }
}

spec fn Trail.continues(self, earlier: Trail) -> Bool {
  @evidence == earlier.evidence
    and (every ids: Set<Int> {
      if cite_only(@steps, ids) { cite_only(earlier.steps, ids) }
    })
    and if earlier.has_explained() { @has_explained() }
}

// Says why a dog is clear, or affected, going back only as far as the nearest records that say so.
fn Trail.explain_pure(edit self, dog: Size, pure: Range) {
  claim @continues(old self) and @explained.has((dog, pure))

  var needed = List<Size>(), waiting: List<Size> = [dog]
  while waiting.pop() is some(next) {
    invariant @explained.has((dog, pure)) or waiting.has(dog)
    invariant every each in @explained {
      (old @explained).has(each) or (needed.has(each.0) and each.1 == pure)
    }

    if @explained.has((next, pure)) { continue }
    @explained.add((next, pure))
    needed.push(next)
    if not is_recorded(@evidence, next, pure) {
      (sire, dam) = both_links(@evidence, next)
      waiting.extend([sire.parent, dam.parent])
    }
  }

  needed.sort()
  for at, each in needed {
    invariant every ids: Set<Int> {
      if cite_only(@steps, ids) {
        cite_only(old @steps, ids)
          and every done in needed[..at] { is_explained(@evidence, ids, done, pure) }
      }
    }

    add_own_steps(edit @steps, @evidence, each, pure)
  }
}

fn add_own_steps(edit steps: List<Step>, evidence: Evidence, dog: Size, range: Range) {
  claim every ids: Set<Int> {
    if cite_only(steps, ids) {
      cite_only(old steps, ids) and is_explained(evidence, ids, dog, range)
    }
  }

  for finding in evidence.findings[dog] {
    if finding.range == range {
      steps.push(Step { dog, range, reason: :recorded(finding.record) })
    }
  }

  if not is_recorded(evidence, dog, range) {
    (sire, dam) = both_links(evidence, dog)
    steps.push(Step { dog, range, reason: :parents(sire, dam) })
  }
}

// Says why a dog can't be in a pure state, if its own records or a parent are enough for that.
fn Trail.rule_out_directly(edit self, ranges: [Range], dog: Size, state: State) {
  if @evidence.findings[dog].first_where(finding => not finding.range.allows(state))
      is some(finding) {
    @steps.push_unique(Step { dog, range: finding.range, reason: :recorded(finding.record) })
    return
  }

  link = @evidence.parents[dog].links()
      .first_where(link => not genetics.gift_of(ranges[link.parent]).allows(state))
    else panic("a finding or a parent rules it out")
  @explain_pure(link.parent, ranges[link.parent])
  @steps.push(Step { dog, range: genetics.gift_of(ranges[link.parent]), reason: :parent(link) })
}

// Says why a dog can't be in a pure state, if it can't. `ranges` is from a pass down.
fn Trail.rule_out(edit self, ranges: [Range], dog: Size, state: State) {
  supposed = deduction.pass_down(@evidence, [Supposition { dog, state }])
  witness = supposed.contradicted.first() else return
  if witness == dog { return @rule_out_directly(ranges, dog, state) }

  holder = @trace_copy(ranges, supposed, [dog], state)
  if holder != dog {
    links = @explain_lines(ranges, holder, [dog], genetics.exactly(state))
    @steps.push(Step { dog, range: all_but(state), reason: :inbred_descendant(holder, links) })
  }
}

fn all_but(pure: State) -> Range {
  if pure == :clear { :not_clear } else { :not_affected }
}

// Supposing that these ancestors are in a pure state led down to some dog whose records disagree.
// This traces the copy that it has back up, and returns the last dog that's sure to have it. That's
// one of the ancestors, or a dog that could have had it from either parent.
fn Trail.trace_copy(
  edit self,
  ranges: [Range],
  supposed: Pass,
  ancestors: [Size],
  state: State,
) -> Size {
  (witness, pure, range) = (supposed.contradicted[0], genetics.exactly(state), all_but(state))
  var holder = witness
  if ranges[witness].is_pure() {
    link = @evidence.parents[witness].links()
        .first_where(link => supposed.ranges[link.parent] == pure)
      else panic("the supposition reached it through a parent")
    @explain_pure(witness, ranges[witness])
    @steps.push(Step { dog: link.parent, range, reason: :puppy(witness, link) })
    holder = link.parent
  } else {
    @rule_out_directly(ranges, witness, state)
  }

  while not ancestors.has(holder) {
    (sire, dam) = both_links(@evidence, holder)
    (link, mate) = if ranges[dam.parent] == pure { (sire, dam) } else { (dam, sire) }
    if ranges[mate.parent] != pure { break }

    @explain_pure(mate.parent, pure)
    @steps.push(Step { dog: link.parent, range, reason: :puppy_and_mate(holder, link, mate) })
    holder = link.parent
  }

  holder
}

// Follows every line up from a dog until it ends at one of these ancestors or at a pure dog, which
// it explains. Returns the links on the way.
fn Trail.explain_lines(
  edit self,
  ranges: [Range],
  dog: Size,
  ancestors: [Size],
  pure: Range,
) -> List<Link> {
  var links = List<Link>(), seen = Set.of(ancestors), waiting: List<Size> = [dog]
  while waiting.pop() is some(next) {
    if seen.has(next) { continue }
    seen.add(next)
    if ranges[next] == pure {
      @explain_pure(next, pure)
    } else {
      (sire, dam) = both_links(@evidence, next)
      links.extend([sire, dam])
      waiting.extend([sire.parent, dam.parent])
    }
  }

  links
}

// The steps that rule out each state that the dog can't be in. `ranges` is from a pass down.
pub fn own_steps(evidence: Evidence, ranges: [Range], dog: Size) -> List<Step> {
  proved require any world: List<State> { deduction.fits(evidence, world) }

  var trail = Trail { evidence }
  if ranges[dog].is_pure() {
    trail.explain_pure(dog, ranges[dog])
  } else {
    trail.rule_out(ranges, dog, :clear)
    trail.rule_out(ranges, dog, :affected)
  }

  take trail.steps
}

// `steps` has the dog's own, and then those of each carrying parent in `gaps`, without repeats.
pub data Explanation { steps: List<Step>, gaps: Gaps }

// The reasoning in the report on a dog that could be in just these states.
pub fn explain(evidence: Evidence, dog: Size, states: [State]) -> Explanation {
  proved require any world: List<State> { deduction.fits(evidence, world) }

  pass = deduction.pass_down(evidence)
  if not pass.contradicted.is_empty() { panic("contradicted records are set aside first") }

  own = own_steps(evidence, pass.ranges, dog)
  gaps = deduction.gaps_in_descent(evidence, pass.ranges, dog, states)
  theirs = gaps.carrying_parents().flat_map(parent => own_steps(evidence, pass.ranges, parent))
  Explanation { steps: if theirs.is_empty() { own } else { Set.of(own + theirs).keys() }, gaps }
}
