// Small pedigrees for tests, written out or drawn at random.
import random
import ./deduction { Evidence, Finding, Link, Parents }
import ./genetics { Range, State }

pub data Dog { sire: Size? = none, dam: Size? = none, found: List<Range> = [] }

pub fn founder(found: [Range] = []) -> Dog { Dog { found } }
pub fn puppy(sire: Size, dam: Size, found: [Range] = []) -> Dog { Dog { sire, dam, found } }

pub data Sketch { parents: List<Parents>, findings: List<List<Finding>> }

// Dog 3's sire is record 31, its dam is record 32, and its findings are records 33 and on. Only the
// records that `keeps` accepts are in the sketch.
pub fn sketch_with(dogs: [Dog], keeps: fn(Int) -> Bool) -> Sketch {
  var drawn = Sketch { parents: [], findings: [] }
  for at, dog in dogs {
    var parents = Parents {}, findings = List<Finding>()
    if dog.sire is some(parent) and keeps(at * 10 + 1) {
      parents.sire = Link { parent, record: at * 10 + 1 }
    }

    if dog.dam is some(parent) and keeps(at * 10 + 2) {
      parents.dam = Link { parent, record: at * 10 + 2 }
    }

    for nth, range in dog.found {
      if keeps(at * 10 + 3 + nth) { findings.push(Finding { range, record: at * 10 + 3 + nth }) }
    }

    drawn.parents.push(parents)
    drawn.findings.push(findings)
  }

  drawn
}

pub fn sketch(dogs: [Dog]) -> Sketch { sketch_with(dogs, _ => true) }

pub fn Sketch.evidence(self) -> Evidence { Evidence { parents: @parents, findings: @findings } }

// A closely bred family whose records are true, apart from about `wrong_percent` of its findings.
// Even dogs are male, and odd ones female.
pub fn random_family(edit rng: random.Rng, size: Int, wrong_percent: Int) -> List<Dog> {
  var dogs = List<Dog>(), genes = List<[Int; 2]>()
  for at in 0..size {
    var dog = Dog {}, gene = [rng.below(2), rng.below(2)]
    if at >= 2 and rng.below(4) > 0 {
      (sire, dam) = (rng.below((at + 1) / 2) * 2, rng.below(at / 2) * 2 + 1)
      gene = [genes[sire][rng.below(2)], genes[dam][rng.below(2)]]
      if rng.below(10) > 0 { dog.sire = sire }
      if rng.below(10) > 0 { dog.dam = dam }
    }

    while dog.found.size < 3 and rng.below(5) < 2 {
      state = State.all[if rng.below(100) < wrong_percent { rng.below(3) } else { gene.sum() }]
      dog.found.push(
        if rng.below(3) > 0 {
          genetics.exactly(state)
        } else {
          genetics.by_sight(state == :affected)
        }
      )
    }

    dogs.push(dog)
    genes.push(gene)
  }

  dogs
}
