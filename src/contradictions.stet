// Finds which records are behind a contradiction. Each one shows at some dog, whose own records
// disagree with each other, or with what its parents could have given it.
part of reasoning

fn Trail.pure_parents(self, dog: Size) -> List<Link> {
  @evidence.parents[dog].links().filter(link => @ranges[link.parent].is_pure())
}

// The step from a dog's two parents, if both have only the same kind of copy.
fn Trail.step_from_both_parents(self, dog: Size) -> Step? {
  spec parents = @evidence.parents[dog]
  spec inherited = deduction.from_parents(parents, @ranges)
  claim (result is not none) == inherited.is_pure()
  claim if result is some(step) {
    step.range == inherited
      and step.reason is :parents(sire, dam)
      and parents.sire == sire
      and parents.dam == dam
  }

  [sire, dam] = @pure_parents(dog) else return none
  range = @ranges[sire.parent]
  if @ranges[dam.parent] != range { return none }
  Step { dog, range, reason: :parents(sire, dam) }
}

// All that a dog's parents and its own records say about it.
fn Trail.grounds(self, dog: Size) -> List<Step> {
  spec parents = @evidence.parents[dog]
  spec inherited_range = deduction.from_parents(parents, @ranges)
  claim every state: State {
    if every ground in result { ground.range.allows(state) } {
      deduction.is_left(@evidence, @ranges, dog, state)
    }
  }

  claim every finding in @evidence.findings[dog] {
    any ground in result {
      ground.range == finding.range and ground.reason == :recorded(finding.record)
    }
  }

  claim if inherited_range.is_pure() {
    any ground in result {
      ground.range == inherited_range
        and ground.reason is :parents(sire, dam)
        and parents.sire == sire
        and parents.dam == dam
    }
  }

  claim every link: Link {
    if (parents.sire == link or parents.dam == link)
        and @ranges[link.parent] == :clear
        and not inherited_range.is_pure() {
      any ground in result {
        ground.range == :not_affected and ground.reason == :parent(link)
      }
    }
  }

  inherited: List<Step> = if @step_from_both_parents(dog) is some(step) {
    [step]
  } else {
    @pure_parents(dog).map(link => Step {
      dog,
      range: genetics.gift_of(@ranges[link.parent]),
      reason: :parent(link),
    })
  }

  inherited + @evidence.findings[dog].map(finding => Step {
    dog,
    range: finding.range,
    reason: :recorded(finding.record),
  })
}

spec fn is_clear(evidence: Evidence, ranges: [Range], dog: Int) -> Bool {
  ranges.get(dog) == :clear and deduction.is_left(evidence, ranges, dog, :clear)
}

// Gives both a parent's own records and its descent. If either were left standing, a dog could
// still be called clear with an affected puppy on record.
fn Trail.explain_disputed_parent(edit self, parent: Size) {
  claim @continues(old self)
  claim if (old self).has_explained() and is_clear(@evidence, @ranges, parent) {
    every ids: Set<Int> {
      if cite_only(@steps, ids) { is_in_doubt(@evidence, @ranges, ids, parent) }
    }
  }

  @explain_pure(parent)
  spec explained = self
  if is_recorded_pure(@evidence, parent) and @step_from_both_parents(parent) is some(step) {
    for link in @pure_parents(parent) {
      invariant @continues(explained)

      @explain_pure(link.parent)
    }

    @steps.push(step)
  }
}

// These records include the ground's, and enough to put any clear parent that it names in doubt.
spec fn is_blamed(evidence: Evidence, ranges: [Range], ids: Set<Int>, ground: Step) -> Bool {
  ground.cites_only(ids) and every link: Link {
    if ground.reason == :parent(link)
        or (ground.reason is :parents(sire, dam) and (link == sire or link == dam)) {
      if is_clear(evidence, ranges, link.parent) { is_in_doubt(evidence, ranges, ids, link.parent) }
    }
  }
}

fn Trail.blame(edit self, ground: Step) {
  claim @continues(old self)
  claim if (old self).has_explained() {
    every ids: Set<Int> {
      if cite_only(@steps, ids) { is_blamed(@evidence, @ranges, ids, ground) }
    }
  }

  if ground.reason is :parent(link) { @explain_disputed_parent(link.parent) }
  if ground.reason is :parents(sire, dam) {
    @explain_disputed_parent(sire.parent)
    @explain_disputed_parent(dam.parent)
  }

  @steps.push(ground)
}

spec fn disagrees(range: Range, grounds: [Step]) -> Bool {
  any other in grounds {
    every state: State { not (range.allows(state) and other.range.allows(state)) }
  }
}

fn Trail.explain_contradiction(edit self, dog: Size) {
  claim @continues(old self)
  claim every pass: deduction.Pass, ids: Set<Int> {
    if (old self).has_explained()
        and deduction.is_pass_of(@evidence, pass)
        and pass.ranges == @ranges
        and pass.contradicted.has(dog) {
      if cite_only(@steps, ids) { settles(@evidence, @ranges, ids, dog) }
    }
  }

  grounds = @grounds(dog)
  said = Set.of(grounds.map(ground => ground.range))
  for at, ground in grounds {
    invariant @continues(old self)
    invariant every ids: Set<Int> {
      if (old self).has_explained() and cite_only(@steps, ids) {
        every done in grounds[..at] {
          if disagrees(done.range, grounds) { is_blamed(@evidence, @ranges, ids, done) }
        }
      }
    }

    if said.any(other => ground.range.meet(other) is none) { @blame(ground) }
  }
}

// The steps that disagree about these dogs, which are among those that `pass` found contradicted.
// Without the records that they cite for all of those dogs, the rest of the evidence agrees.
pub fn explain_contradictions(
  evidence: Evidence,
  pass: deduction.Pass,
  dogs: [Size],
) -> List<Step> {
  claim if dogs.is_empty() { result.is_empty() }
  claim every ids: Set<Int> {
    if deduction.is_pass_of(evidence, pass) and cite_only(result, ids) {
      every dog in dogs {
        if pass.contradicted.has(dog) { settles(evidence, pass.ranges, ids, dog) }
      }
    }
  }

  var trail = Trail { evidence, ranges: pass.ranges }
  for dog in dogs {
    invariant trail.evidence == evidence and trail.ranges == pass.ranges and trail.has_explained()

    trail.explain_contradiction(dog)
  }

  take trail.steps
}

// Which of these dogs is the first whose contradiction cites a wanted record. They share a trail,
// so the ancestors that they have in common are only looked at once.
pub fn find_contradiction_citing(
  evidence: Evidence,
  pass: deduction.Pass,
  dogs: [Size],
  is_wanted: fn(Int) -> Bool,
) -> Size? {
  var trail = Trail { evidence, ranges: pass.ranges }
  for at, dog in dogs {
    trail.explain_contradiction(dog)
    if trail.steps.any(step => step.records().any(id => is_wanted(id))) { return at }
    trail.steps.clear()
  }

  none
}
