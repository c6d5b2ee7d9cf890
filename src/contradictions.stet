// Finds which records are behind a contradiction. Each one shows at some dog, whose own records
// disagree with each other, or with what its parents could have given it.
part of reasoning

fn Trail.pure_parents(self, dog: Size) -> List<Link> {
  @evidence.parents[dog].links().filter(link => @ranges[link.parent].is_pure())
}

// The step from a dog's two parents, if both have only the same kind of copy.
fn Trail.step_from_both_parents(self, dog: Size) -> Step? {
  [sire, dam] = @pure_parents(dog) else return none
  range = @ranges[sire.parent]
  if @ranges[dam.parent] != range { return none }
  Step { dog, range, reason: :parents(sire, dam) }
}

// All that a dog's parents and its own records say about it.
fn Trail.grounds(self, dog: Size) -> List<Step> {
  inherited: List<Step> = if @step_from_both_parents(dog) is some(step) {
    [step]
  } else {
    @pure_parents(dog).map(link => Step {
      dog,
      range: genetics.gift_of(@ranges[link.parent]),
      reason: :parent(link),
    })
  }

  inherited + @evidence.findings[dog].map(finding => Step {
    dog,
    range: finding.range,
    reason: :recorded(finding.record),
  })
}

// Gives both a parent's own records and its descent. If either were left standing, a dog could
// still be called clear with an affected puppy on record.
fn Trail.explain_disputed_parent(edit self, parent: Size) {
  @explain_pure(parent)
  if @is_recorded_pure(parent) and @step_from_both_parents(parent) is some(step) {
    for link in @pure_parents(parent) { @explain_pure(link.parent) }
    @steps.push(step)
  }
}

fn Trail.explain_contradiction(edit self, dog: Size) {
  grounds = @grounds(dog)
  said = Set.of(grounds.map(ground => ground.range))
  for ground in grounds {
    if said.all(other => ground.range.meet(other) is not none) { continue }

    if ground.reason is :parent(link) { @explain_disputed_parent(link.parent) }
    if ground.reason is :parents(sire, dam) {
      @explain_disputed_parent(sire.parent)
      @explain_disputed_parent(dam.parent)
    }

    @steps.push(ground)
  }
}

// The steps that disagree about these dogs, which are among those that `pass` found contradicted.
// Without the records that they cite for all of those dogs, the rest of the evidence agrees.
pub fn explain_contradictions(
  evidence: Evidence,
  pass: deduction.Pass,
  dogs: [Size],
) -> List<Step> {
  var trail = Trail { evidence, ranges: pass.ranges }
  for dog in dogs { trail.explain_contradiction(dog) }

  take trail.steps
}

// Which of these dogs is the first whose contradiction cites a wanted record. They share a trail,
// so the ancestors that they have in common are only looked at once.
pub fn find_contradiction_citing(
  evidence: Evidence,
  pass: deduction.Pass,
  dogs: [Size],
  is_wanted: fn(Int) -> Bool,
) -> Size? {
  var trail = Trail { evidence, ranges: pass.ranges }
  for at, dog in dogs {
    trail.explain_contradiction(dog)
    if trail.steps.any(step => step.records().any(id => is_wanted(id))) { return at }
    trail.steps.clear()
  }

  none
}
