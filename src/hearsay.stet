// Finds the dogs whose findings disagree with each other, or with what's said of their parents.
// Each record is taken at its word, even if it's contradicted itself, since it may be the true one.
// So one contradiction never hides another.
import ./deduction { Evidence, Link, Parents, fits }
import ./doubt
import ./genetics { Range, State }

// A dog is said to be clear, or affected, if one of its findings says so or both of its parents are
// said to be. It can be said to be both.
pub data Said { is_clear: Bool, is_affected: Bool }

// Whether this dog is said to be `pure`, which is clear or affected. Claims ask this of any
// position, so it has an answer for one that's out of range.
pub fn is_said(said: [Said], dog: Int, pure: Range) -> Bool {
  it = said.get(dog) else return false
  (pure == :clear and it.is_clear) or (pure == :affected and it.is_affected)
}

fn range_said(said: [Said], link: Link?, pure: Range) -> Range {
  if link is some(known) and is_said(said, known.parent, pure) { pure } else { :anything }
}

// What's left for a puppy by those of its parents that are said to be `pure`.
pub fn inherited(said: [Said], parents: Parents, pure: Range) -> Range {
  genetics.of_puppy(range_said(said, parents.sire, pure), range_said(said, parents.dam, pure))
}

pub data Survey { said: List<Said>, contradicted: List<Size> }

spec fn is_surveyed(evidence: Evidence, said: [Said], contradicted: [Size], dog: Size) -> Bool {
  parents = evidence.parents.get(dog) else return false
  findings = evidence.findings.get(dog) else return false
  every pure: Range {
    from_parents = inherited(said, parents, pure)
    is_said(said, dog, pure)
        == (pure.is_pure()
          and (from_parents == pure or any finding in findings { finding.range == pure }))
      and (contradicted.has(dog) or any state: State {
        from_parents.allows(state) and every finding in findings { finding.range.allows(state) }
      })
  }
}

pub spec fn is_survey_of(evidence: Evidence, found: Survey) -> Bool {
  found.said.size == evidence.parents.size and every dog in 0..found.said.size {
    is_surveyed(evidence, found.said, found.contradicted, dog)
  }
}

pub fn survey(evidence: Evidence) -> Survey {
  claim is_survey_of(evidence, result)

  // A contradiction is never imagined...
  claim every world: List<State> {
    if fits(evidence, world) { result.contradicted.is_empty() }
  }

  // ...and if none is found, there is none.
  claim if result.contradicted.is_empty() {
    fits(evidence, doubt.wary_world(evidence, result.said, Set()))
  } by {
    doubt.wary_world_fits(evidence, result, Set())
  }

  var said = List<Said>(), contradicted = List<Size>()
  for dog, parents in evidence.parents {
    invariant said.size == dog
    invariant every done in 0..dog { is_surveyed(evidence, said, contradicted, done) }

    // What's said so far is true, if the evidence is.
    invariant every world: List<State> {
      if fits(evidence, world) {
        contradicted.is_empty() and every done in 0..dog {
          (if said[done].is_clear { world[done] == :clear })
            and (if said[done].is_affected { world[done] == :affected })
        }
      }
    }

    findings = evidence.findings[dog]
    (by_clear, by_affected) =
      (inherited(said, parents, :clear), inherited(said, parents, :affected))
    if deduction.narrow(by_clear, findings) is none
        or deduction.narrow(by_affected, findings) is none {
      contradicted.push(dog)
    }

    said.push(Said {
      is_clear: by_clear == :clear or findings.any(finding => finding.range == :clear),
      is_affected: by_affected == :affected or findings.any(finding => finding.range == :affected),
    })
  }

  Survey { said, contradicted }
}
