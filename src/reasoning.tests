import random
import ./sketches { Dog, founder, puppy, sketch, sketch_with }

fn steps_for(evidence: Evidence, dog: Size) -> List<Step> {
  own_steps(evidence, deduction.pass_down(evidence).ranges, dog)
}

// Each step as its dog, what it concludes and the records that it cites.
fn outline(dogs: [Dog], dog: Size) -> Text {
  steps = steps_for(sketch(dogs).evidence(), dog)
  steps.map(step => "{step.dog} {step.range.name} {step.records()}").join("; ")
}

test "a clear dog is traced to the nearest tests" {
  dogs = [founder([:clear]), founder([:clear]), puppy(0, 1, [:clear]), puppy(2, 1)]
  expect outline(dogs, 3) == "1 clear [13]; 2 clear [23]; 3 clear [31, 32]"
}

test "a copy is traced up past each clear mate" {
  dogs = [founder(), founder([:clear]), puppy(0, 1), founder(), puppy(2, 3, [:affected])]
  expect outline(dogs, 0) == "4 affected [43]; 2 not_clear [41]; 1 clear [13]; 0 not_clear [21, 22]"
}

test "an inbred puppy's copy is traced along both of its lines" {
  dogs = [founder(), founder([:clear]), puppy(0, 1), puppy(0, 1), puppy(2, 3, [:carrier])]
  expect outline(dogs, 0) == "4 carrier [43]; 1 clear [13]; 0 not_clear [41, 42, 31, 32, 21, 22]"
}

test "a carrier test is cited once, and nothing is cited if nothing follows" {
  dogs = [founder([:carrier]), founder([:carrier]), puppy(0, 1)]
  expect outline(dogs, 0) == "0 carrier [3]"
  expect outline(dogs, 2) == ""
}

fn states_left(evidence: Evidence, dog: Size) -> List<State> {
  deduction.conclude(evidence, dog).could_be
}

test "each step follows from the records cited so far, and together they reach the conclusion" {
  var rng = random.new(1), inbred_steps = 0
  for _ in 0..3_000 {
    dogs = sketches.random_family(edit rng, 9, wrong_percent: 0)
    whole = sketch(dogs)
    for dog in 0..dogs.size {
      var cited = Set<Int>()
      for step in steps_for(whole.evidence(), dog) {
        cited.extend(step.records())
        so_far = sketch_with(dogs, record => cited.has(record))
        expect states_left(so_far.evidence(), step.dog).all(state => step.range.allows(state))
        if step.reason is :inbred_descendant(..) { inbred_steps += 1 }
      }

      only_cited = sketch_with(dogs, record => cited.has(record))
      expect states_left(only_cited.evidence(), dog) == states_left(whole.evidence(), dog)
    }
  }

  expect inbred_steps >= 10
}

// ## Two dogs together

fn grounds_for(evidence: Evidence, mates: Mates) -> Grounds {
  explain_pairs(evidence, mates, deduction.pairs_left(evidence, mates))
}

// The pair that it rules out.
fn Exclusion.pair(self, mates: Mates) -> Pair {
  match self {
    :descendant(state, _, _) => Pair { sire: state, dam: state }
    :descent(younger, elder, _) => {
      (sire, dam) = if younger.dog == mates.sire { (younger, elder) } else { (elder, younger) }
      expect sire.dog == mates.sire and dam.dog == mates.dam
      Pair { sire: sire.state, dam: dam.state }
    }
  }
}

// Where a family has few findings, more of its pairs are ruled out only together.
fn thinly_tested_family(edit rng: random.Rng) -> List<Dog> {
  var dogs = sketches.random_family(edit rng, 6 + rng.below(9), wrong_percent: 0)
  for edit dog in dogs {
    if rng.below(3) == 0 { dog.found.clear() }
  }

  dogs
}

test "each pair that's ruled out only together is explained, by records that are enough for it" {
  set_time_limit(2m)
  var rng = random.new(7), shapes = Map<Text, Int>()
  for _ in 0..2_000 {
    dogs = thinly_tested_family(edit rng)
    whole = sketch(dogs)
    for sire in 0..dogs.size by 2 {
      for dam in 1..dogs.size by 2 {
        mates = Mates { sire, dam }
        pairs = deduction.pairs_left(whole.evidence(), mates)
        grounds = grounds_for(whole.evidence(), mates)
        (his, hers) = (states_left(whole.evidence(), sire), states_left(whole.evidence(), dam))
        expect grounds.exclusions.map(each => each.pair(mates)) == genetics.all_pairs()
          .filter(pair => his.has(pair.sire) and hers.has(pair.dam) and not pairs.has(pair))
        if grounds.exclusions.is_empty() { continue }

        var cited = Set<Int>()
        for step in grounds.steps {
          cited.extend(step.records())
          so_far = sketch_with(dogs, record => cited.has(record))
          expect states_left(so_far.evidence(), step.dog).all(state => step.range.allows(state))
        }

        for each in grounds.exclusions {
          its_own = sketch_with(dogs, record => cited.has(record) or each.records().has(record))
          expect not deduction.pairs_left(its_own.evidence(), mates).has(each.pair(mates))
          shapes.increment(match each {
            :descendant(_, _, lines) => "descendant {lines.size > 2}"
            :descent(younger, _, lines) if younger.state == :carrier => "parents {lines.size > 2}"
            :descent(_, _, lines) => "parent {lines.size > 1}"
          })
        }

        cited.extend(grounds.exclusions.flat_map(each => each.records()))
        only_cited = sketch_with(dogs, record => cited.has(record))
        expect deduction.pairs_left(only_cited.evidence(), mates) == pairs
      }
    }
  }

  expect shapes.size == 6 and shapes.all((_, count) => count >= 20)
}

// ## Contradictions

fn contradictions(dogs: [Dog]) -> List<List<Int>> {
  whole = sketch(dogs)
  survey = hearsay.survey(whole.evidence())
  survey.contradicted.map(
    dog => records_cited(explain_contradictions(whole.evidence(), survey, [dog])).keys().sorted()
  )
}

test "a contradiction names only the records that disagree" {
  expect "{contradictions([founder([:clear, :not_affected, :carrier])])}" == "[[3, 5]]"
  expect "{contradictions([founder([:clear]), founder([:carrier]), puppy(0, 1, [:affected])])}"
    == "[[3, 21, 23]]"
}

test "every test that's contradicted is named, however many agree with it" {
  expect "{contradictions([founder([:clear, :clear, :affected])])}" == "[[3, 4, 5]]"
}

test "a puppy is held against each thing that's said of a contradicted parent" {
  parents = [founder([:clear, :affected]), founder([:clear])]
  expect "{contradictions(parents + [puppy(0, 1, [:not_affected])])}" == "[[3, 4]]"
  expect "{contradictions(parents + [puppy(0, 1, [:clear])])}" == "[[3, 4], [4, 21, 23]]"
  expect "{contradictions(parents + [puppy(0, 1, [:carrier])])}" == "[[3, 4], [3, 13, 21, 22, 23]]"
}

test "each contradiction is real, and setting them all aside leaves nothing that's disputed" {
  var rng = random.new(2), found = 0
  for _ in 0..5_000 {
    dogs = sketches.random_family(edit rng, 9, wrong_percent: 25)
    var disputed = Set<Int>()
    for records in contradictions(dogs) {
      alone = sketch_with(dogs, record => records.has(record))
      expect states_left(alone.evidence(), 0).is_empty()
      disputed.extend(records)
      found += 1
    }

    whole = sketch(dogs)
    survey = hearsay.survey(whole.evidence())
    expect records_cited(explain_contradictions(whole.evidence(), survey, survey.contradicted))
      == disputed

    for wanted in disputed {
      expect find_contradiction_citing(
        whole.evidence(),
        survey,
        survey.contradicted,
        id => id == wanted,
      ) == contradictions(dogs).find_where(records => records.has(wanted))
    }

    rest = sketch_with(dogs, record => not disputed.has(record))
    for at, dog in dogs {
      states = states_left(rest.evidence(), at)
      expect not states.is_empty()

      // Whichever of the dog's findings is the true one, its report has left that open.
      expect dog.found.all(range => states.any(state => range.allows(state)))

      // Even a record that's been set aside keeps a dog from being called clear.
      if states == [:clear] {
        expect dog.found.all(range => range.allows(:clear))
        puppies = dogs.filter(other => other.sire == at or other.dam == at)
        expect puppies.all(other => not other.found.has(:affected))
      }
    }
  }

  expect found >= 1_000
}

// For each contradiction, the records that it names about the dog that it's listed at.
fn own_records_in_dispute(evidence: Evidence) -> List<Int> {
  survey = hearsay.survey(evidence)
  survey.contradicted.flat_map(dog => {
    records_cited(explain_contradictions(evidence, survey, [dog]))
      .keys()
      .filter(id => id / 10 == dog)
  })
}

test "adding records never hides a contradiction" {
  var rng = random.new(5), found = 0
  for _ in 0..5_000 {
    dogs = sketches.random_family(edit rng, 9, wrong_percent: 50)
    is_earlier = List.filled_by(dogs.size * 10, _ => rng.below(4) > 0)
    before = own_records_in_dispute(sketch_with(dogs, id => is_earlier[id]).evidence())
    after = own_records_in_dispute(sketch(dogs).evidence())
    expect before.all(id => after.has(id))
    found += before.size
  }

  expect found >= 1_000
}

// For each subset of these records, by the bits of its position, whether it can't all be true.
fn disagreeing_subsets(dogs: [Dog], records: [Int]) -> List<Bool> {
  List.filled_by(1 << records.size, bits => {
    subset = sketch_with(dogs, id => records.find(id) is some(at) and ((bits >> at) & 1) == 1)
    not deduction.pass_down(subset.evidence()).contradicted.is_empty()
  })
}

// This asks only the proved pass, and knows nothing of how the records were chosen.
test "no record that a contradiction names is innocent" {
  var rng = random.new(3), long_ones = 0
  for _ in 0..5_000 {
    dogs = sketches.random_family(edit rng, 9, wrong_percent: 25)
    for records in contradictions(dogs) {
      disagrees = disagreeing_subsets(dogs, records)
      for at in 0..records.size {
        // Some of the others agree with each other, and don't once this one is added.
        expect any bits in 0..disagrees.size { not disagrees[bits] and disagrees[bits | (1 << at)] }
      }

      if records.size >= 7 { long_ones += 1 }
    }
  }

  expect long_ones >= 20
}
