// Finds which records are behind a contradiction. Each one shows at some dog, whose own records
// disagree with each other, or with what its parents are said to be.
part of reasoning

// The step from those of a dog's parents that are said to be `pure`, if either is.
fn step_from_parents(evidence: Evidence, said: [Said], dog: Size, pure: Range) -> Step? {
  spec parents = evidence.parents[dog]
  claim (result?.range else :anything) == hearsay.inherited(said, parents, pure)
  claim every link: Link {
    (result is some(step) and step.is_from(link))
      == (parents.links().has(link) and is_said(said, link.parent, pure))
  }

  match evidence.parents[dog].links().filter(link => is_said(said, link.parent, pure)) {
    [sire, dam] => Step { dog, range: pure, reason: :parents(sire, dam) }
    [link] => Step { dog, range: genetics.gift_of(pure), reason: :parent(link) }
    else => none
  }
}

spec fn Step.is_from(self, link: Link) -> Bool {
  @reason == :parent(link) or (@reason is :parents(sire, dam) and (link == sire or link == dam))
}

// Gives both a parent's own records and its descent. If either were left standing, a dog could
// still be called clear with an affected puppy on record.
fn Trail.explain_disputed_parent(edit self, said: [Said], parent: Size, pure: Range) {
  claim @continues(old self)
  claim if (old self).has_explained() {
    every ids: Set<Int> {
      if cite_only(@steps, ids) { is_in_doubt(@evidence, said, ids, parent, pure) }
    }
  }

  @explain_pure(parent, pure)
  if is_recorded(@evidence, parent, pure)
      and step_from_parents(@evidence, said, parent, pure) is some(step)
      and step.reason is :parents(sire, dam) {
    @explain_pure(sire.parent, pure)
    @explain_pure(dam.parent, pure)
    @steps.push(step)
  }
}

// Adds a step from parents who are said to be `pure`, after the steps that say that they are.
fn Trail.blame_parents(edit self, said: [Said], step: Step, pure: Range) {
  claim @continues(old self)
  claim every ids: Set<Int>, link: Link {
    if (old self).has_explained() and cite_only(@steps, ids) and step.is_from(link) {
      ids.has(link.record) and is_in_doubt(@evidence, said, ids, link.parent, pure)
    }
  }

  if step.reason is :parent(link) { @explain_disputed_parent(said, link.parent, pure) }
  if step.reason is :parents(sire, dam) {
    @explain_disputed_parent(said, sire.parent, pure)
    @explain_disputed_parent(said, dam.parent, pure)
  }

  @steps.push(step)
}

// Explains what the dog's parents who are said to be `pure` leave it, if a finding disagrees.
fn Trail.dispute_parents(edit self, said: [Said], dog: Size, pure: Range) {
  claim @continues(old self)
  claim every ids: Set<Int> {
    if (old self).has_explained() and cite_only(@steps, ids) {
      settles_parents(@evidence, said, ids, dog, pure)
    }
  }

  step = step_from_parents(@evidence, said, dog, pure) else return
  if @evidence.findings[dog].any(finding => finding.range.meet(step.range) is none) {
    @blame_parents(said, step, pure)
  }
}

// A step for each of the dog's findings that disagrees with another, or with its parents.
fn disputed_findings(evidence: Evidence, said: [Said], dog: Size) -> List<Step> {
  claim every ids: Set<Int> {
    if cite_only(result, ids) { settles_findings(evidence, said, ids, dog) }
  }

  (parents, findings) = (evidence.parents[dog], evidence.findings[dog])
  var ranges = Set.of(findings.map(finding => finding.range))
  ranges.add(hearsay.inherited(said, parents, :clear))
  ranges.add(hearsay.inherited(said, parents, :affected))
  findings
    .filter(finding => ranges.any(other => finding.range.meet(other) is none))
    .map(finding => Step { dog, range: finding.range, reason: :recorded(finding.record) })
}

fn Trail.explain_contradiction(edit self, said: [Said], dog: Size) {
  claim @continues(old self)
  claim every ids: Set<Int> {
    if (old self).has_explained() and cite_only(@steps, ids) { settles(@evidence, said, ids, dog) }
  }

  @dispute_parents(said, dog, :clear)
  @dispute_parents(said, dog, :affected)
  @steps.extend(disputed_findings(@evidence, said, dog))
}

// The steps that disagree about these dogs, which are among those that `survey` found contradicted.
// Without the records that they cite for all of those dogs, the rest of the evidence agrees.
pub fn explain_contradictions(evidence: Evidence, survey: Survey, dogs: [Size]) -> List<Step> {
  claim if dogs.is_empty() { result.is_empty() }
  claim every ids: Set<Int> {
    if cite_only(result, ids) {
      every dog in dogs { settles(evidence, survey.said, ids, dog) }
    }
  }

  var trail = Trail { evidence }
  for dog in dogs {
    invariant trail.evidence == evidence and trail.has_explained()

    trail.explain_contradiction(survey.said, dog)
  }

  take trail.steps
}

// Which of these dogs is the first whose contradiction cites a wanted record. They share a trail,
// so the ancestors that they have in common are only looked at once.
pub fn find_contradiction_citing(
  evidence: Evidence,
  survey: Survey,
  dogs: [Size],
  is_wanted: fn(Int) -> Bool,
) -> Size? {
  var trail = Trail { evidence }
  for at, dog in dogs {
    trail.explain_contradiction(survey.said, dog)
    if trail.steps.any(step => step.records().any(id => is_wanted(id))) { return at }
    trail.steps.clear()
  }

  none
}
