// Reads pairs that are written as "clear/carrier carrier/carrier".
fn pairs_in(text: Str) -> List<Pair> {
  genetics.all_pairs().filter(pair => text.words().has("{pair.sire}/{pair.dam}"))
}

fn advice(pairs: [Pair]) -> Text {
  all = chances(pairs)
  spans = [all.clear, all.carrier, all.affected].map(chance => "{chance.least}-{chance.most}")
  (spans + ["{outlook(pairs)}"] + test_next(pairs).map(mate => "{mate}")).join(" ")
}

fn advice_on(pairs: Str) -> Text { advice(pairs_in(pairs)) }

test advice_on {
  "clear/clear"       => "100-100 0-0 0-0 safe"
  "clear/carrier"     => "50-50 50-50 0-0 safe"
  "affected/clear"    => "0-0 100-100 0-0 safe"
  "carrier/carrier"   => "25-25 50-50 25-25 at_risk"
  "carrier/affected"  => "0-0 50-50 50-50 at_risk"
  "affected/affected" => "0-0 0-0 100-100 at_risk"
}

test "an outlook that's known needs no test, even if a dog's state is open" {
  expect advice_on("clear/clear clear/carrier clear/affected") == "0-100 0-100 0-0 safe"
  expect advice_on("carrier/carrier affected/carrier") == "0-25 50-50 25-50 at_risk"
}

test "the dog to test is the one whose state would settle the outlook" {
  expect advice_on("affected/clear affected/carrier") == "0-0 50-100 0-50 unknown dam"
  expect advice_on("clear/carrier carrier/carrier") == "25-50 50-50 0-25 unknown sire"
  expect advice_on("clear/clear carrier/clear carrier/carrier affected/carrier")
    == "0-100 0-50 0-50 unknown dam"
}

test "both are named if either would settle the outlook, or if neither would" {
  expect advice_on("clear/clear carrier/carrier") == "25-100 0-50 0-25 unknown sire dam"
  expect advice(genetics.all_pairs()) == "0-100 0-100 0-100 unknown sire dam"
}
