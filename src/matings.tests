import keys
import random
import server/scenarios { Reply, anonymous }
import ./genetics { State }
import ./family { Rows }
import ./kennels
import ./model { Entry, Gene, dog_count }
import ./scenes {
  brown, ids, notice, open_registry, pra, report, texts, trait_report, with_server, yellow,
}

with scenarios
with keys.Keys, keys.KeyChecks = scenes.secrets()

// These read a plan as `get_report`, `report` and `trait_report` do a report.
fn get_plan(sire: Int, dam: Int, more_query: Str = "") -> Reply {
  anonymous().get("/matings?sire_id={sire}&dam_id={dam}{more_query}")
}

fn plan(sire: Int, dam: Int, more_query: Str = "") -> Plan {
  json.decode<Plan>(get_plan(sire, dam, more_query).body)
}

fn trait_plan(sire: Int, dam: Int, trait_id: Int = pra) -> TraitPlan {
  plan(sire, dam).traits[trait_id - 1]
}

fn TraitPlan.pair_names(self) -> Text { @pairs.map(pair => "{pair.sire}/{pair.dam}").join(" ") }

fn TraitPlan.spans(self) -> Text {
  [@chances.clear, @chances.carrier, @chances.affected]
    .map(chance => "{chance.least}-{chance.most}")
    .join(" ")
}

fn TraitPlan.cited(self) -> List<Int> {
  Set.of(@reasoning.flat_map(sentence => sentence.record_ids)).keys().sorted()
}

test "two tested carriers are at risk, and two untested dogs are unknown" {
  with_server(() => {
    registry = open_registry()
    (rex, bea) = (registry.add("Rex", :male, :carrier), registry.add("Bea", :female, :carrier))
    reply = get_plan(rex, bea)
    expect reply.json_at("sire") == anonymous().get("/dogs/{rex}").body
    expect reply.json_at("dam") == anonymous().get("/dogs/{bea}").body
    expect reply.int_at("traits.0.trait_id") == 1 and reply.text_at("traits.0.name") == "PRA"
    expect reply.json_at("traits.0.pairs") == `[{"sire":"carrier","dam":"carrier"}]`
    expect reply.json_at("traits.0.chances")
      == `{"clear":{"least":25,"most":25},"carrier":{"least":50,"most":50},"affected":{"least":25,"most":25}}`
    expect reply.text_at("traits.0.outlook") == "at_risk"
    expect reply.json_at("traits.0.test_next") == "[]"
    expect reply.text_at("traits.0.summary")
      == "Each puppy of Rex and Bea has a 25% chance of being affected."
    expect texts(trait_plan(rex, bea).reasoning) == [
      "Rex is a carrier, since a test by Genelab says so.",
      "Bea is a carrier, since a test by Genelab says so.",
    ]

    untested = trait_plan(rex, bea, brown)
    expect untested.reasoning.is_empty()
    expect untested.pairs.size == 9 and untested.spans() == "0-100 0-100 0-100"
    expect untested.summary
      == "Each puppy of Rex and Bea has a 0% to 100% chance of being affected. Test Rex or Bea next."

    expect anonymous().get("/dogs").int_at("items.size") == 2
    expect anonymous().get("/records/2").status() == 200
    expect anonymous().get("/records/3").status() == 404
  })
}

test "one clear parent makes a mating safe, whatever the other is" {
  with_server(() => {
    registry = open_registry()
    (rex, bea) = (registry.add("Rex", :male, :carrier), registry.add("Bea", :female, :carrier))
    (max, zoe) = (registry.add("Max", :male, :clear), registry.add("Zoe", :female))

    with_bea = trait_plan(max, bea)
    expect with_bea.outlook == :safe and with_bea.spans() == "50-50 50-50 0-0"
    expect with_bea.summary == "No puppy of Max and Bea can be affected."

    with_zoe = trait_plan(max, zoe)
    expect with_zoe.outlook == :safe and with_zoe.test_next.is_empty()
    expect with_zoe.pairs.size == 3 and with_zoe.spans() == "0-100 0-100 0-0"

    open = trait_plan(rex, zoe)
    expect open.outlook == :unknown and open.spans() == "0-50 50-50 0-50"
    expect open.summary
      == "Each puppy of Rex and Zoe has a 0% to 50% chance of being affected. Test Zoe next."
  })
}

test "a carrier puppy rules out two pairs for its parents, until its test is withdrawn" {
  with_server(() => {
    registry = open_registry()
    (sam, ivy, pip) =
      (registry.add("Sam", :male), registry.add("Ivy", :female), registry.add("Pip", :male))
    links = registry.name_parents(pip, sam, ivy)
    tested = registry.tested(pip, :carrier)
    for dog in [sam, ivy] { expect trait_report(dog).could_be.size == 3 }

    told = trait_plan(sam, ivy)
    expect told.pair_names()
      == "clear/carrier clear/affected carrier/clear carrier/carrier carrier/affected "
        + "affected/clear affected/carrier"
    expect told.spans() == "0-50 50-100 0-50"
    expect told.outlook == :unknown and told.test_next == [sam, ivy]
    expect told.cited() == links + [tested]
    expect texts(told.reasoning) == [
      "Pip is a carrier, since a test by Genelab says so.",
      "Sam and Ivy can't both be clear, since their puppy Pip has a copy of the trait, which must have come from one of them.",
      "Sam and Ivy can't both be affected, since their puppy Pip has a normal copy, which must have come from one of them.",
    ]

    expect registry.lab.delete("/records/{tested}").status() == 204
    reopened = trait_plan(sam, ivy)
    expect reopened.reasoning.is_empty()
    expect reopened.pairs.size == 9 and reopened.spans() == "0-100 0-100 0-100"
  })
}

test "testing a daughter settles her mating with her sire, and testing him may not" {
  with_server(() => {
    registry = open_registry()
    (tom, una, joy) = (
      registry.add("Tom", :male),
      registry.add("Una", :female, :clear),
      registry.add("Joy", :female),
    )
    links = registry.name_parents(joy, tom, una)

    told = trait_plan(tom, joy)
    expect told.pair_names() == "clear/clear carrier/clear carrier/carrier affected/carrier"
    expect told.spans() == "0-100 0-50 0-50"
    expect told.outlook == :unknown and told.test_next == [joy]
    expect told.cited() == [1] + links
    expect texts(told.reasoning) == [
      "Una is clear, since a test by Genelab says so.",
      "Joy isn't affected, since her dam Una is clear, and can only pass on a normal copy.",
      "Joy can't be a carrier if Tom is clear, since her sire Tom and her dam Una would then both be clear.",
      "Joy can't be clear if Tom is affected, since her sire Tom could then only pass on a copy of the trait.",
    ]
  })
}

test "a breeder is told how a dam's state reaches her grandson" {
  with_server(() => {
    registry = open_registry()
    (max, ivy) = (registry.add("Max", :male, :clear), registry.add("Ivy", :female))
    (kit, tot) = (registry.add("Kit", :female), registry.add("Tot", :male))
    _ = registry.name_parents(kit, max, ivy)
    _ = registry.name_parents(tot, max, kit)
    expect texts(trait_plan(tot, ivy).reasoning)[2..] == [
      "Tot can't be a carrier if Ivy is clear, since he would have a copy of the trait, and every line that it could have come by leads back to Ivy.",
    ]

    _ = registry.coated(max, registry.colors.chocolate)
    (sam, pip) = (registry.add("Sam", :male), registry.add("Pip", :male))
    _ = registry.name_parents(pip, sam, kit)
    expect texts(trait_plan(pip, ivy).reasoning).last()
      == "Pip can't be affected if Ivy is clear, since he would have a copy of the trait from his dam Kit, and every line that it could have come by leads back to Ivy."
    expect texts(trait_plan(pip, ivy, brown).reasoning).last()
      == "Pip can't be clear if Ivy is affected, since he would have a normal copy from his dam Kit, and every line that it could have come by leads back to Ivy."
  })
}

test "a breeder is told of a grandpuppy whose copy came from one of the two" {
  with_server(() => {
    registry = open_registry()
    (sam, ivy) = (registry.add("Sam", :male), registry.add("Ivy", :female))
    (pip, kit, tot) = (
      registry.add("Pip", :male),
      registry.add("Kit", :female),
      registry.add("Tot", :male, :carrier),
    )
    for puppy in [pip, kit] { _ = registry.name_parents(puppy, sam, ivy) }
    _ = registry.name_parents(tot, pip, kit)

    told = trait_plan(sam, ivy)
    expect told.cited().size == 7
    expect told.reasoning[1].text
      == "Sam and Ivy can't both be clear, since their descendant Tot has a copy of the trait, and every line that it could have come by leads back to one of them."
  })
}

test "a sentence that both dogs' reports have is given once, but namesakes each keep theirs" {
  with_server(() => {
    registry = open_registry()
    (max, rex, bea) =
      (registry.add("Max", :male, :clear), registry.add("Rex", :male), registry.add("Bea", :female))
    for puppy in [rex, bea] { _ = registry.name_sire(puppy, max) }

    expect trait_plan(rex, bea).reasoning.map(sentence => sentence.dog_id) == [max, rex, bea]

    namesake = registry.add("Max", :female, :clear)
    expect trait_plan(max, namesake).reasoning.map(sentence => sentence.dog_id) == [max, namesake]
  })
}

test "each clear result is cited, but only the first carrier result that stands" {
  with_server(() => {
    registry = open_registry()
    (rex, bea) = (registry.add("Rex", :male), registry.add("Bea", :female))
    (first, second) = (registry.tested(rex, :carrier), registry.tested(rex, :carrier))
    clear_tests = [registry.tested(bea, :clear), registry.tested(bea, :clear)]

    (his, hers) = (trait_report(rex).reasoning, trait_report(bea).reasoning)
    expect his.size == 1 and his[0].record_ids == [first]
    expect hers.size == 2 and hers.flat_map(sentence => sentence.record_ids) == clear_tests
    expect trait_plan(rex, bea).reasoning == his + hers

    expect registry.lab.delete("/records/{first}").status() == 204
    expect trait_report(rex).verdict == :carrier
    expect trait_report(rex).reasoning.flat_map(sentence => sentence.record_ids) == [second]
  })
}

test "a dog's own reasoning tells of her carrier dam, in her report and in a mating" {
  with_server(() => {
    registry = open_registry()
    (max, ivy) = (registry.add("Max", :male, :clear), registry.add("Ivy", :female, :carrier))
    (rex, joy) = (registry.add("Rex", :male, :carrier), registry.add("Joy", :female))
    _ = registry.name_parents(joy, max, ivy)

    hers = trait_report(joy)
    expect hers.summary == "Joy could be clear or a carrier. The dam, Ivy, is a carrier."
    expect texts(hers.reasoning) == [
      "Max is clear, since a test by Genelab says so.",
      "Joy isn't affected, since her sire Max is clear, and can only pass on a normal copy.",
      "Ivy is a carrier, since a test by Genelab says so.",
    ]

    told = trait_plan(rex, joy)
    expect texts(told.reasoning)
      == ["Rex is a carrier, since a test by Genelab says so."] + texts(hers.reasoning)
    expect told.summary
      == "Each puppy of Rex and Joy has a 0% to 25% chance of being affected. Test Joy next."
  })
}

test "coats narrow a litter's chances" {
  with_server(() => {
    registry = open_registry()
    (rex, bea) = (registry.add("Rex", :male, :carrier), registry.add("Bea", :female, :carrier))
    _ = registry.coated(rex, registry.colors.chocolate)
    _ = registry.coated(bea, registry.colors.black)

    of_brown = trait_plan(rex, bea, brown)
    expect of_brown.pair_names() == "affected/clear affected/carrier"
    expect of_brown.spans() == "0-0 50-100 0-50" and of_brown.test_next == [bea]

    of_yellow = trait_plan(rex, bea, yellow)
    expect of_yellow.pairs.size == 4 and of_yellow.spans() == "25-100 0-50 0-25"
    expect of_yellow.summary
      == "Each puppy of Rex and Bea has a 0% to 25% chance of being affected. Test Rex or Bea next."
  })
}

test "a mating is no longer safe once the sire's clear test is in dispute" {
  with_server(() => {
    registry = open_registry()
    (bea, max, tot) = (
      registry.add("Bea", :female, :carrier),
      registry.add("Max", :male),
      registry.add("Tot", :male),
    )
    tested = registry.tested(max, :clear)
    link = registry.name_sire(tot, max)
    _ = registry.tested(tot, :affected)

    told = trait_plan(max, bea)
    expect told.outlook == :unknown
    expect told.pair_names() == "clear/carrier carrier/carrier affected/carrier"
    of_max = "In dispute: Max is clear, since a test by Genelab says so."
    expect texts(told.warnings)
      == [of_max, "In dispute: Max's puppy Tot is affected, since a test by Genelab says so."]
    expect told.summary
      == "Each puppy of Max and Bea has a 0% to 50% chance of being affected. Test Max next. "
        + "A new test of Max may not count until the wrong record is withdrawn. {notice} {of_max}"
    expect ids(plan(max, bea).set_aside) == [tested, link]

    of_brown = trait_plan(max, bea, brown)
    expect of_brown.warnings.is_empty() and of_brown.summary.ends_with(notice)
  })
}

test "a breeder is told that a new test may not count while the dog's own records disagree" {
  with_server(() => {
    registry = open_registry()
    (rex, max) = (registry.add("Rex", :male, :carrier), registry.add("Max", :male, :clear))
    zoe = registry.add("Zoe", :female)
    (clear, _) = (registry.tested(zoe, :clear), registry.tested(zoe, :carrier))
    ending = "{notice} In dispute: Zoe is clear, since a test by Genelab says so. "
      + "In dispute: Zoe is a carrier, since a test by Genelab says so."

    told = trait_plan(rex, zoe)
    expect told.outlook == :unknown and told.test_next == [zoe]
    expect told.summary
      == "Each puppy of Rex and Zoe has a 0% to 50% chance of being affected. Test Zoe next. "
        + "A new test of Zoe may not count until the wrong record is withdrawn. {ending}"

    with_max = trait_plan(max, zoe)
    expect with_max.outlook == :safe
    expect with_max.summary == "No puppy of Max and Zoe can be affected. {ending}"

    expect registry.lab.delete("/records/{clear}").status() == 204
    expect trait_plan(rex, zoe).summary
      == "Each puppy of Rex and Zoe has a 25% chance of being affected."
  })
}

test "a dispute about a sire's earlier mate reopens his states, with no warning" {
  with_server(() => {
    registry = open_registry()
    (max, una) = (registry.add("Max", :male), registry.add("Una", :female, :clear))
    _ = registry.name_parents(registry.add("Pip", :male, :carrier), max, una)
    ivy = registry.add("Ivy", :female, :carrier)
    expect trait_report(max).could_be == [State.carrier, :affected]
    expect trait_plan(max, ivy).outlook == :at_risk

    _ = registry.tested(una, :carrier)
    expect trait_report(max).could_be == State.all and trait_report(max).warnings.is_empty()
    expect report(max).set_aside.is_empty()
    expect trait_plan(max, ivy).summary
      == "Each puppy of Max and Ivy has a 0% to 50% chance of being affected. Test Max next."
  })
}

test "a record that both dogs' reports warn of is warned of once, in the sire's words" {
  with_server(() => {
    registry = open_registry()
    (tom, joy) = (registry.add("Tom", :male), registry.add("Joy", :female))
    records = [
      registry.tested(joy, :affected),
      registry.name_sire(joy, tom),
      registry.tested(tom, :clear),
    ]

    warnings: List<Text> = [
      "In dispute: Tom's puppy Joy is affected, since a test by Genelab says so.",
      "In dispute: Tom is clear, since a test by Genelab says so.",
    ]
    told = trait_plan(tom, joy)
    expect texts(told.warnings) == warnings
    expect told.summary.ends_with("{notice} {warnings.join(" ")}")
    expect ids(plan(tom, joy).set_aside) == records
  })
}

test "a breeder is told of the affected grandpuppy that puts a stud's own test in dispute" {
  with_server(() => {
    registry = open_registry()
    (abe, fay) = (registry.add("Abe", :male, :clear), registry.add("Fay", :female, :clear))
    (tom, eve) = (registry.add("Tom", :male, :clear), registry.add("Eve", :female, :clear))
    (ned, tot) = (registry.add("Ned", :male), registry.add("Tot", :male))
    _ = registry.name_parents(tom, abe, fay)
    _ = registry.name_parents(ned, tom, eve)
    _ = registry.name_sire(tot, ned)
    tested = registry.tested(tot, :affected)

    his = trait_report(tom)
    of_tom = "In dispute: Tom is clear, since a test by Genelab says so."
    of_tot = "In dispute: Tom's descendant Tot is affected, since a test by Genelab says so."
    expect his.verdict == :clear and texts(his.warnings) == [of_tom, of_tot]
    expect his.warnings[1].dog_id == tot and his.warnings[1].record_ids == [tested]
    expect his.summary
      == "Tom is clear: the evidence rules out both other states. {notice} {of_tom}"

    told = trait_plan(tom, registry.add("Ivy", :female, :carrier))
    expect told.outlook == :safe and told.warnings == his.warnings
    expect told.summary == "No puppy of Tom and Ivy can be affected. {notice} {of_tom}"
    expect texts(trait_report(abe).warnings)
      == ["In dispute: Abe's puppy Tom is clear, since a test by Genelab says so."]

    expect registry.lab.delete("/records/{tested}").status() == 204
    expect trait_report(tom).warnings.is_empty()
  })
}

test "a mating is refused for a bad id, then for an unknown dog, and then for a wrong sex" {
  with_server(() => {
    registry = open_registry()
    (rex, bea) = (registry.add("Rex", :male), registry.add("Bea", :female))
    malformed: List<(Text, Text)> = [
      ("sire_id={rex}", "dam_id"),
      ("dam_id={bea}", "sire_id"),
      ("sire_id=x&dam_id={bea}", "sire_id"),
      ("sire_id=&dam_id={bea}", "sire_id"),
      ("sire_id=99&dam_id=1.5", "dam_id"),
      ("sire_id={bea}&dam_id=99999999999999999999", "dam_id"),
      ("", "sire_id"),
    ]
    for (query, field) in malformed {
      reply = anonymous().get("/matings?{query}")
      expect reply.status() == 400 and reply.text_at("field") == field
    }

    for (sire, dam) in [(bea, 99), (99, rex), (rex, 0), (-1, bea), (rex, Int.max_value())] {
      reply = get_plan(sire, dam)
      expect reply.status() == 422 and reply.text_at("code") == "unknown_parent"
    }

    for (sire, dam) in [(bea, rex), (rex, rex), (bea, bea)] {
      reply = get_plan(sire, dam)
      expect reply.status() == 422 and reply.text_at("code") == "wrong_sex"
    }
  })
}

// ## One trait

// All but `set_aside` has to be as it is in the whole plan.
fn plan_only(sire: Int, dam: Int, trait_id: Int) -> Plan {
  one = plan(sire, dam, "&trait_id={trait_id}")
  whole = plan(sire, dam)
  expect one == Plan { ..whole, traits: [whole.traits[trait_id - 1]], set_aside: one.set_aside }
  one
}

test "a breeder can ask about one trait, and isn't shown the disputed tests of another" {
  with_server(() => {
    registry = open_registry()
    (max, zoe) = (registry.add("Max", :male, :carrier), registry.add("Zoe", :female, :carrier))
    before = plan_only(max, zoe, pra)
    expect before.traits[0].outlook == :at_risk
    expect before.traits[0].summary
      == "Each puppy of Max and Zoe has a 25% chance of being affected."
    expect plan_only(registry.add("Rex", :male, :clear), zoe, pra).traits[0].outlook == :safe

    tests = [State.clear, :carrier].map(found => registry.tested(zoe, found, brown))
    expect plan_only(max, zoe, pra) == before and before.set_aside.is_empty()

    of_brown = plan_only(max, zoe, brown)
    expect ids(of_brown.set_aside) == tests
    expect of_brown.traits[0].warnings.size == 2 and ids(plan(max, zoe).set_aside) == tests
  })
}

test "a mating isn't called safe for one trait by a descent that another trait puts in doubt" {
  with_server(() => {
    registry = open_registry()
    (rex, bea) = (registry.add("Rex", :male, :clear), registry.add("Bea", :female, :clear))
    (pip, zoe) = (registry.add("Pip", :male), registry.add("Zoe", :female, :carrier))
    links = registry.name_parents(pip, rex, bea)
    expect plan_only(pip, zoe, pra).traits[0].outlook == :safe

    _ = registry.tested(rex, :clear, brown)
    _ = registry.coated(pip, registry.colors.chocolate)
    of_pra = plan_only(pip, zoe, pra)
    expect of_pra.traits[0].outlook == :unknown and of_pra.traits[0].summary.ends_with(notice)
    expect ids(of_pra.set_aside) == [links[0]]
  })
}

test "a malformed trait_id is refused before a mating's dogs are, and an unknown one after" {
  with_server(() => {
    registry = open_registry()
    (rex, bea) = (registry.add("Rex", :male), registry.add("Bea", :female))
    refusals: List<(Int, Int, Text)> = [
      (rex, bea, "unknown_trait"),
      (rex, 99, "unknown_parent"),
      (bea, rex, "wrong_sex"),
    ]
    for (sire, dam, code) in refusals {
      for query in scenes.malformed_trait_ids {
        reply = get_plan(sire, dam, "&{query}")
        expect reply.status() == 400 and reply.text_at("field") == "trait_id"
      }

      reply = get_plan(sire, dam, "&trait_id=0")
      expect reply.status() == 422 and reply.text_at("code") == code
    }

    for query in ["trait_id=0", "trait_id=x"] {
      expect anonymous().get("/matings?{query}&sire_id={rex}").text_at("field") == "dam_id"
    }
  })
}

// ## Random families
// The model's dogs count up from 0, and their ids from 1.

fn plan_among(rows: Rows, sire: Int, dam: Int) -> Plan {
  plan_for(Family(rows), Mating { sire_id: sire + 1, dam_id: dam + 1 })
}

test "each plan agrees with the model, and with the report on a new puppy" {
  set_time_limit(2m)
  var rng = random.new(6), linked = 0, warned = 0, cautioned = [0, 0, 0]
  for _ in 0..600 {
    // Some have few findings, which leaves more to be ruled out only together.
    is_thin = rng.below(2) == 0
    entries = kennels.random_entries(edit rng)
      .filter(entry => not is_thin or entry.fact is :parent(_) or entry.id % 4 == 0)
    (sire, dam, trusted) = (rng.below(3) * 2, rng.below(2) * 2 + 1, model.undisputed(entries))
    links =
      [sire, dam].map(parent => Entry { id: 100 + parent, dog: dog_count, fact: :parent(parent) })
    with_puppy = kennels.rows_of(entries + links.sorted_by(link => link.id), dog_count + 1)
    puppy = reports.report_on(Family(with_puppy), dog_count + 1)

    for nth, told in plan_among(kennels.rows_of(entries), sire, dam).traits {
      gene = Gene.all[nth]
      worlds = model.worlds(trusted, gene)
      pairs = model.pairs_of(sire, dam, worlds)
      expect told.pairs.map(pair => (Int(pair.sire), Int(pair.dam))) == pairs

      chances = [told.chances.clear, told.chances.carrier, told.chances.affected]
      for copies, chance in chances {
        expect (chance.least, chance.most) == model.chance_of(copies, pairs)
      }

      expect puppy.traits[nth].could_be == State.all.filter(state => chances[Int(state)].most > 0)
      expect told.outlook.name == model.outlook_of(pairs)
      expect told.test_next == model.to_test(sire, dam, worlds).map(dog => dog + 1)
      expect told.summary == model.mating_summary(entries, sire, dam, gene)
      expect told.warnings
        == model.mating_warnings(entries, sire, dam, gene)
          .map(((entry, text)) => Sentence { dog_id: entry.dog + 1, text, record_ids: [entry.id] })

      grounds = trusted.filter(entry => told.cited().has(entry.id))
      expect grounds.size == told.cited().size
      expect model.pairs_of(sire, dam, model.worlds(grounds, gene)) == pairs

      if pairs.size < model.states_of(sire, worlds).size * model.states_of(dam, worlds).size {
        linked += 1
      }

      if not told.warnings.is_empty() { warned += 1 }
      if told.outlook == :unknown { cautioned[told.summary.count("A new test of")] += 1 }
    }
  }

  expect linked >= 50 and warned >= 50 and cautioned.all(count => count >= 20)
}

// Which of two families the dog is in. Their ids are mixed together.
fn side_of(dog: Int) -> Int { dog / 2 % 2 }

fn two_families(edit rng: random.Rng, size: Size) -> List<Entry> {
  var entries = List<Entry>()
  for id in 1..=size * 8 {
    dog = rng.below(size)
    fact: model.Fact = match rng.below(16) {
      0 => :tested(:brown, 0)
      1 => kennels.random_fact(edit rng)
      else => :parent(rng.below(size))
    }

    is_across = fact is :parent(parent) and side_of(parent) != side_of(dog)
    if not is_across and model.accepts(entries, dog, fact) { entries.push(Entry { id, dog, fact }) }
  }

  entries
}

// A dog's own report reads only its own family, and its steps follow the order that the family is
// put in. So this fails if reading a second family beside it ever changes that order.
test "a plan's reasoning begins with each dog's own, even if they're in separate families" {
  set_time_limit(2m)
  var rng = random.new(8), long_ones = 0
  for _ in 0..1_000 {
    size = 24
    rows = kennels.rows_of(two_families(edit rng, size), size)
    (sire, dam) = (rng.below(size / 2) * 2, rng.below(size / 2) * 2 + 1)
    [his, hers] = [sire, dam].map(dog => {
      own = Rows {
        ..rows,
        dogs: rows.dogs.filter(other => side_of(other.id.value - 1) == side_of(dog)),
        records: rows.records.filter(record => side_of(record.dog_id - 1) == side_of(dog)),
      }

      reports.report_on(Family(own), dog + 1)
    }) else panic("there are two")

    for nth, told in plan_among(rows, sire, dam).traits {
      var own = List<Sentence>()
      for sentence in his.traits[nth].reasoning + hers.traits[nth].reasoning {
        own.push_unique(sentence)
      }

      expect told.reasoning.first_items(own.size) == own
      expect Set.of(told.reasoning).size == told.reasoning.size
      if side_of(sire) != side_of(dam) {
        expect told.reasoning == own
        if own.size >= 5 { long_ones += 1 }
      }
    }
  }

  expect long_ones >= 20
}
