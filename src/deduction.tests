import ./sketches { Dog, founder, puppy, sketch }

fn states_left(dogs: [Dog], dog: Size) -> List<State> {
  conclude(sketch(dogs).evidence(), dog).could_be
}

test "two clear parents make a clear puppy, and one doesn't" {
  expect states_left([founder([:clear]), founder([:clear]), puppy(0, 1)], 2) == [:clear]
  expect states_left([founder([:clear]), founder([:not_affected]), puppy(0, 1)], 2)
    == [:clear, :carrier]
  expect states_left([founder([:clear]), Dog { sire: 0 }], 1) == [:clear, :carrier]
}

test "an affected puppy makes a carrier of a parent who doesn't show the trait" {
  expect states_left([founder([:not_affected]), founder(), puppy(0, 1, [:affected])], 0)
    == [:carrier]
}

test "a carrier puppy's copy came from its sire only if its dam is clear" {
  expect states_left([founder(), founder([:clear]), puppy(0, 1, [:carrier])], 0)
    == [:carrier, :affected]
  expect states_left([founder(), founder(), puppy(0, 1, [:carrier])], 0)
    == [:clear, :carrier, :affected]
}

// Neither half-sibling is sure to have a copy, so no rule about two parents and a puppy finds this.
test "an inbred puppy's copy is traced to the ancestor on both of its sides" {
  dogs = [
    founder([:not_affected]),
    founder([:clear]),
    founder([:clear]),
    puppy(0, 1),
    puppy(0, 2),
    puppy(3, 4, [:carrier]),
  ]
  expect states_left(dogs, 0) == [:carrier]
  expect states_left(dogs, 3) == [:clear, :carrier]
}

test "evidence that contradicts itself leaves no state" {
  expect states_left([founder([:clear]), founder([:clear]), puppy(0, 1, [:carrier])], 2).is_empty()
}

fn pairs_of(dogs: [Dog], sire: Size, dam: Size) -> Text {
  pairs = pairs_left(sketch(dogs).evidence(), Mates { sire, dam })
  pairs.map(pair => "{pair.sire}/{pair.dam}").join(" ")
}

test "unrelated dogs could be in any pair of their own states" {
  expect pairs_of([founder([:not_affected]), founder([:not_affected])], 0, 1)
    == "clear/clear clear/carrier carrier/clear carrier/carrier"
}

test "the parents of a carrier can't both be clear, or both be affected" {
  expect pairs_of([founder(), founder(), puppy(0, 1, [:carrier])], 0, 1)
    == "clear/carrier clear/affected carrier/clear carrier/carrier carrier/affected "
      + "affected/clear affected/carrier"
}

test "a daughter's state goes with her sire's" {
  expect pairs_of([founder(), founder([:clear]), puppy(0, 1)], 0, 2)
    == "clear/clear carrier/clear carrier/carrier affected/carrier"
}
