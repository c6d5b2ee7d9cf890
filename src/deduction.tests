// Each dog is its sire, its dam, and what's been found about it.
type Row = (Size?, Size?, Range)

fn states_left(dogs: [Row], dog: Size) -> List<State> {
  parents = dogs.map(((sire, dam, _)) => Parents {
    sire: sire.map(parent => Link { parent, record: 0 }),
    dam: dam.map(parent => Link { parent, record: 0 }),
  })

  findings: List<List<Finding>> = dogs.map(((_, _, range)) => [Finding { range, record: 0 }])
  conclude(Evidence { parents, findings }, dog).could_be
}

fn founder(range: Range) -> Row { (none, none, range) }
fn puppy(sire: Size, dam: Size, range: Range = :anything) -> Row { (sire, dam, range) }

test "two clear parents make a clear puppy, and one doesn't" {
  expect states_left([founder(:clear), founder(:clear), puppy(0, 1)], 2) == [:clear]
  expect states_left([founder(:clear), founder(:not_affected), puppy(0, 1)], 2)
    == [:clear, :carrier]
  expect states_left([founder(:clear), (0, none, :anything)], 1) == [:clear, :carrier]
}

test "an affected puppy makes a carrier of a parent who doesn't show the trait" {
  expect states_left([founder(:not_affected), founder(:anything), puppy(0, 1, :affected)], 0)
    == [:carrier]
}

test "a carrier puppy's copy came from its sire only if its dam is clear" {
  expect states_left([founder(:anything), founder(:clear), puppy(0, 1, :carrier)], 0)
    == [:carrier, :affected]
  expect states_left([founder(:anything), founder(:anything), puppy(0, 1, :carrier)], 0)
    == [:clear, :carrier, :affected]
}

// Neither half-sibling is sure to have a copy, so no rule about two parents and a puppy finds this.
test "an inbred puppy's copy is traced to the ancestor on both of its sides" {
  dogs = [
    founder(:not_affected),
    founder(:clear),
    founder(:clear),
    puppy(0, 1),
    puppy(0, 2),
    puppy(3, 4, :carrier),
  ]
  expect states_left(dogs, 0) == [:carrier]
  expect states_left(dogs, 3) == [:clear, :carrier]
}

test "evidence that contradicts itself leaves no state" {
  expect states_left([founder(:clear), founder(:clear), puppy(0, 1, :carrier)], 2).is_empty()
}
