import keys
import random
import server/scenarios { Reply, anonymous }
import ./kennels
import ./model
import ./scenes { brown, created_id, observe, open_registry, pra, with_server, yellow }

with scenarios
with keys.Keys, keys.KeyChecks = scenes.secrets()

fn report(dog: Int) -> Reply { anonymous().get("/dogs/{dog}/traits") }

fn verdict(dog: Int, nth_trait: Int = 0) -> Text {
  report(dog).text_at("traits.{nth_trait}.verdict")
}

fn set_aside(dog: Int) -> List<Int> {
  reply = report(dog)
  List.filled_by(reply.int_at("set_aside.size"), i => reply.int_at("set_aside.{i}.id"))
}

test "a puppy is clear by its ancestry only once both parents are" {
  with_server(() => {
    registry = open_registry()
    (rex, bea, pip) = registry.add_litter()
    expect report(pip).json_at("traits.0.could_be") == `["clear","carrier","affected"]`
    _ = registry.tested(rex, :clear)
    expect verdict(pip) == "undetermined"
    expect report(pip).json_at("traits.0.could_be") == `["clear","carrier"]`
    _ = registry.tested(bea, :clear)
    expect verdict(pip) == "clear"
    expect report(99).status() == 404
  })
}

test "withdrawing a test removes what rested on it alone, and nothing else" {
  with_server(() => {
    registry = open_registry()
    (rex, bea, pip) = registry.add_litter()
    (first, second) = (registry.tested(rex, :clear), registry.tested(rex, :clear))
    _ = registry.tested(bea, :clear)
    expect registry.lab.delete("/records/{first}").status() == 204
    expect verdict(pip) == "clear"
    expect registry.lab.delete("/records/{second}").status() == 204
    expect verdict(pip) == "undetermined" and verdict(rex) == "undetermined"
    expect verdict(bea) == "clear"
  })
}

test "a chocolate puppy makes its black sire a carrier, but its yellow dam may be brown underneath" {
  with_server(() => {
    registry = open_registry()
    (rex, bea, pip) = registry.add_litter()
    _ = registry.coated(rex, registry.colors.black)
    _ = registry.coated(bea, registry.colors.yellow)
    _ = registry.coated(pip, registry.colors.chocolate)
    expect verdict(rex, 1) == "carrier"
    expect report(bea).json_at("traits.1.could_be") == `["carrier","affected"]`
    expect verdict(pip, 2) == "carrier"
  })
}

test "a puppy whose coat puts its parents in doubt isn't clear of anything by them" {
  with_server(() => {
    registry = open_registry()
    (rex, bea, pip) = registry.add_litter()
    for parent in [rex, bea] { _ = registry.tested(parent, :clear) }
    rex_coat = registry.coated(rex, registry.colors.yellow)
    bea_coat = registry.coated(bea, registry.colors.yellow)
    coat = registry.coated(pip, registry.colors.black)
    expect verdict(pip) == "undetermined" and verdict(rex) == "clear"

    (sire_link, dam_link) = (1, 2)
    expect set_aside(pip) == [sire_link, dam_link, rex_coat, bea_coat, coat]
    expect set_aside(rex) == [sire_link, rex_coat]

    expect registry.ann.delete("/records/{coat}").status() == 204
    expect verdict(pip) == "clear" and set_aside(pip).is_empty()
  })
}

// ## Wording

fn told(dog: Int, nth_trait: Int = 0) -> List<Text> {
  (reply, path) = (report(dog), "traits.{nth_trait}")
  steps = List.filled_by(
    reply.int_at("{path}.reasoning.size"),
    i => reply.text_at("{path}.reasoning.{i}.text"),
  )
  steps + [reply.text_at("{path}.summary")]
}

test "a family is told why a puppy is clear, or what's missing" {
  with_server(() => {
    registry = open_registry()
    (rex, bea, pip) = registry.add_litter()
    _ = registry.tested(rex, :clear)
    expect told(pip) == [
      "Rex is clear, since a test by Genelab says so.",
      "Pip isn't affected, since his sire Rex is clear, and can only pass on a normal copy.",
      "Pip could be clear or a carrier. The dam, Bea, isn't known to be clear.",
    ]
    expect told(bea)[0].contains("no undisputed sire on record")

    _ = registry.tested(bea, :clear)
    expect told(pip)[2..] == [
      "Pip is clear, since his sire Rex and his dam Bea are both clear.",
      "Pip is clear: the evidence rules out both other states.",
    ]
    expect report(pip).json_at("traits.0.reasoning.2.record_ids") == "[1,2]"
  })
}

test "a family is told what follows from a puppy's looks" {
  with_server(() => {
    registry = open_registry()
    (_, bea, pip) = registry.add_litter()
    _ = registry.coated(pip, registry.colors.yellow)
    _ = observe(registry.ann, bea, yellow, shows: false)
    expect told(bea, 2) == [
      "Pip is affected, since Ann recorded his coat as yellow.",
      "Bea isn't clear, since her puppy Pip is affected, and so took a copy of the trait from each parent.",
      "Bea isn't affected, since Ann saw that Bea doesn't show the trait.",
      "Bea is a carrier: the evidence rules out both other states.",
    ]
  })
}

test "a family is told what follows from a mate, and from inbreeding" {
  with_server(() => {
    registry = open_registry()
    (rex, bea, pip) = registry.add_litter()
    (sis, tot) = (registry.add("Sis", :female), registry.add("Tot", :male))
    for (dog, sire, dam) in [(sis, rex, bea), (tot, pip, sis)] {
      _ = registry.name_parents(dog, sire, dam)
    }

    _ = registry.tested(bea, :clear)
    _ = registry.tested(tot, :carrier)
    expect told(rex)[2..] == [
      "Rex isn't clear, since his descendant Tot has a copy of the trait, and every line that it could have come by leads back to Rex.",
      "Rex could be a carrier or affected.",
    ]

    _ = registry.tested(sis, :carrier)
    expect told(rex)[2]
      == "Rex isn't clear, since his puppy Sis has a copy of the trait, which can't have come from Bea, who is clear."
  })
}

test "a family is told that a puppy's parents are carriers, until a test is withdrawn" {
  with_server(() => {
    registry = open_registry()
    (rex, bea, pip) = registry.add_litter()
    (_, bea_test) = (registry.tested(rex, :carrier), registry.tested(bea, :carrier))
    expect verdict(pip) == "undetermined"
    expect told(pip) == [
      "Rex is a carrier, since a test by Genelab says so.",
      "Bea is a carrier, since a test by Genelab says so.",
      "Pip could be clear or a carrier or affected. The sire, Rex, is a carrier. The dam, Bea, is a carrier.",
    ]

    expect registry.lab.delete("/records/{bea_test}").status() == 204
    expect told(pip) == [
      "Rex is a carrier, since a test by Genelab says so.",
      "Pip could be clear or a carrier or affected. The sire, Rex, is a carrier. The dam, Bea, isn't known to be clear.",
    ]
  })
}

test "a family is told what an affected littermate says of a puppy's untested parents" {
  with_server(() => {
    registry = open_registry()
    (sam, una) = (registry.add("Sam", :male), registry.add("Una", :female))
    (kit, dot) = (registry.add("Kit", :male), registry.add("Dot", :female))
    for puppy in [kit, dot] { _ = registry.name_parents(puppy, sam, una) }

    _ = registry.tested(kit, :affected)
    expect told(dot) == [
      "Kit is affected, since a test by Genelab says so.",
      "Sam isn't clear, since his puppy Kit is affected, and so took a copy of the trait from each parent.",
      "Una isn't clear, since her puppy Kit is affected, and so took a copy of the trait from each parent.",
      "Dot could be clear or a carrier or affected. The sire, Sam, is a carrier or affected. The dam, Una, is a carrier or affected.",
    ]
  })
}

test "a puppy that can't be clear isn't told of its carrier dam" {
  with_server(() => {
    registry = open_registry()
    (sam, ivy) = (registry.add("Sam", :male), registry.add("Ivy", :female))
    kit = registry.add("Kit", :male)
    _ = registry.tested(sam, :affected)
    _ = registry.tested(ivy, :carrier)
    _ = registry.name_parents(kit, sam, ivy)
    expect told(kit) == [
      "Sam is affected, since a test by Genelab says so.",
      "Kit isn't clear, since his sire Sam is affected, and can only pass on a copy of the trait.",
      "Kit could be a carrier or affected.",
    ]
  })
}

// The steps that lead to the dog's own states, from these entries.
fn own_steps(trusted: [model.Entry], dog: Int, trait_id: Int) -> List<Sentence> {
  relatives = Family(kennels.rows_of(trusted))
  findings = relatives.findings_without(Set(), trait_id)
  evidence = Evidence { parents: relatives.parents, findings }
  ranges = deduction.pass_down(evidence).ranges
  wording.sentences(
    relatives,
    reasoning.own_steps(evidence, ranges, relatives.position_of(dog + 1)),
  )
}

test "what a report says of a parent agrees with that parent's own, and gives its reasons" {
  set_time_limit(2m)
  var rng = random.new(9), phrases = Map<Text, Int>()
  for _ in 0..1_000 {
    entries = kennels.random_entries(edit rng)
    (trusted, dog) = (model.undisputed(entries), rng.below(model.dog_count))
    relatives = Family(kennels.rows_of(trusted))
    for nth, each in report_on(relatives, dog + 1).traits {
      expect each.summary == model.summary_opening(entries, dog, model.Gene.all[nth]).join(" ")

      var reasons = own_steps(trusted, dog, each.trait_id)
      for role in ["sire", "dam"] {
        (_, rest) = each.summary.cut_text("The {role}, Dog ")
        (number, said) = (rest else continue).cut_text(", ")
        (phrase, _) = (said else "").cut('.')
        its_own = report_on(relatives, (number.to_int() else panic("it's a dog")) + 1).traits[nth]
        expect its_own.verdict != :clear
        expect (phrase == "is a carrier") == (its_own.verdict == :carrier)
        expect (phrase == "isn't known to be clear") == its_own.could_be.has(:clear)
        phrases.increment(phrase)
        if its_own.could_be.has(:clear) { continue }
        for sentence in its_own.reasoning { reasons.push_unique(sentence) }
      }

      expect each.reasoning == reasons
    }
  }

  expect phrases.size == 3 and phrases.all((_, count) => count >= 10)
}

// ## Warnings

const notice: Str = "Some records are in dispute, and weren't used."

fn warned(dog: Int, nth_trait: Int = 0) -> List<Text> {
  (reply, path) = (report(dog), "traits.{nth_trait}.warnings")
  List.filled_by(reply.int_at("{path}.size"), i => reply.text_at("{path}.{i}.text"))
}

fn summary(dog: Int, nth_trait: Int = 0) -> Text {
  report(dog).text_at("traits.{nth_trait}.summary")
}

fn is_untroubled(dog: Int, nth_trait: Int) -> Bool {
  warned(dog, nth_trait).is_empty() and not summary(dog, nth_trait).contains(notice)
}

test "a family is told of an affected result that's in dispute, until the dispute ends" {
  with_server(() => {
    registry = open_registry()
    (max, tot, bea) =
      (registry.add("Max", :male), registry.add("Tot", :male), registry.add("Bea", :female))
    _ = registry.name_sire(tot, max)
    tot_test = registry.tested(tot, :affected)
    bea_test = registry.tested(bea, :clear)
    _ = registry.name_dam(tot, bea)

    of_tot = "In dispute: Tot is affected, since a test by Genelab says so."
    of_bea = "In dispute: Tot's dam Bea is clear, since a test by Genelab says so."
    expect summary(tot)
      == "Tot could be clear or a carrier or affected. The sire, Max, isn't known to be clear. "
        + "There's no undisputed dam on record, and an unknown parent could have any copy. {notice} {of_tot} {of_bea}"
    expect verdict(tot) == "undetermined" and warned(tot) == [of_tot, of_bea]

    expect verdict(max) == "undetermined" and set_aside(max).is_empty()
    expect warned(max)
      == ["In dispute: Max's puppy Tot is affected, since a test by Genelab says so."]
    expect report(max).int_at("traits.0.warnings.0.dog_id") == tot
    expect report(max).json_at("traits.0.warnings.0.record_ids") == "[{tot_test}]"
    expect summary(max).ends_with(notice)

    // The record of Tot's dam is set aside for brown too.
    expect warned(tot, 1).is_empty() and summary(tot, 1).ends_with(notice)
    expect is_untroubled(max, 1)

    (pip, dot) = (registry.add("Pip", :male), registry.add("Dot", :female))
    _ = registry.name_sire(pip, tot)
    _ = registry.name_sire(dot, pip)
    of_sire = "In dispute: Pip's sire Tot is affected, since a test by Genelab says so."
    expect warned(pip) == [of_sire] and summary(pip).ends_with("{notice} {of_sire}")
    expect warned(dot).is_empty() and summary(dot).ends_with(notice)

    expect registry.lab.delete("/records/{bea_test}").status() == 204
    for dog in [max, tot, bea, pip, dot] {
      for nth_trait in 0..3 { expect is_untroubled(dog, nth_trait) }
    }

    expect summary(tot) == "Tot is affected: the evidence rules out both other states."
    expect summary(max) == "Max could be a carrier or affected."
  })
}

test "a coat that's in dispute is warned of under each trait that it says something of" {
  with_server(() => {
    registry = open_registry()
    sam = registry.add("Sam", :male)
    _ = registry.coated(sam, registry.colors.chocolate)
    _ = registry.tested(sam, :clear, brown)
    expect warned(sam, 1) == [
      "In dispute: Sam is affected, since Ann recorded his coat as chocolate.",
      "In dispute: Sam is clear, since a test by Genelab says so.",
    ]
    expect warned(sam, 2)
      == ["In dispute: Sam isn't affected, since Ann recorded his coat as chocolate."]
    expect is_untroubled(sam, 0)
  })
}

test "a grandpuppy's coat is warned of only under the trait that the dog's own test is about" {
  with_server(() => {
    registry = open_registry()
    (tom, eve) = (registry.add("Tom", :male), registry.add("Eve", :female))
    (ned, tot) = (registry.add("Ned", :male), registry.add("Tot", :male))
    for dog in [tom, eve] { _ = registry.tested(dog, :clear, brown) }
    _ = registry.name_parents(ned, tom, eve)
    _ = registry.name_sire(tot, ned)
    _ = registry.coated(tot, registry.colors.chocolate)
    expect warned(tom, 1) == [
      "In dispute: Tom is clear, since a test by Genelab says so.",
      "In dispute: Tom's descendant Tot is affected, since Ann recorded his coat as chocolate.",
    ]
    expect warned(tom, 2).is_empty() and summary(tom, 2).ends_with(notice)
  })
}

test "each report words its warnings, and ends its summary, as the model does" {
  set_time_limit(2m)
  var rng = random.new(5), of_puppies = 0, of_descendants = 0, bare_notices = 0
  for _ in 0..400 {
    entries = kennels.random_entries(edit rng)
    (relatives, dog) = (Family(kennels.rows_of(entries)), rng.below(model.dog_count))

    // Alone, the undisputed records lead to the same verdicts, and leave nothing to warn of.
    calm = report_on(Family(kennels.rows_of(model.undisputed(entries))), dog + 1)
    for nth, each in report_on(relatives, dog + 1).traits {
      gene = model.Gene.all[nth]
      texts = each.warnings.map(warning => warning.text)
      expect texts == model.warned_of(entries, dog, gene)
        .map(entry => model.warning_text(entries, dog, gene, entry))

      (opening, ending) = (calm.traits[nth].summary, model.summary_ending(entries, dog, gene))
      expect not opening.contains(notice) and each.summary == ([opening] + ending).join(" ")
      of_puppies += texts.count(text => text.contains("puppy"))
      of_descendants += texts.count(text => text.contains("descendant"))
      if texts.is_empty() and not ending.is_empty() { bare_notices += 1 }
    }
  }

  expect of_puppies >= 50 and of_descendants >= 10 and bare_notices >= 20
}

// This knows nothing of which relatives a report looks at.
test "a dog whose own record is contradicted is warned of what contradicts it, however far down" {
  set_time_limit(2m)
  var rng = random.new(10), far_ones = 0
  for _ in 0..2_000 {
    entries = kennels.random_entries(edit rng)
    relatives = Family(kennels.rows_of(entries))
    for each in model.contradictions(entries) {
      found = each.named.filter(entry => entry.fact is not :parent(_))
      against = found.filter(entry => entry.dog == each.dog)
      for own in found {
        warnings = report_on(relatives, own.dog + 1).traits[Int(each.gene)].warnings
        for entry in against {
          expect warnings.count(warning => warning.record_ids == [entry.id]) == 1
        }

        is_self_or_parent = entries.any(entry => entry.dog == each.dog and entry.names(own.dog))
        if not is_self_or_parent { far_ones += 1 }
      }
    }
  }

  expect far_ones >= 50
}

test "a sire's undisputed result gets no warning when only his link is set aside, but a notice" {
  with_server(() => {
    registry = open_registry()
    (rex, bea, pip) = registry.add_litter()
    _ = registry.tested(rex, :affected)
    for parent in [rex, bea] { _ = registry.coated(parent, registry.colors.yellow) }

    _ = registry.coated(pip, registry.colors.black)
    expect verdict(rex) == "affected" and verdict(pip) == "undetermined"
    expect warned(pip).is_empty() and summary(pip).ends_with(notice)
  })
}

// ## One trait

// The entry has to be the one that the whole report has.
fn report_for(dog: Int, trait_id: Int) -> Report {
  (one, whole) = (anonymous().get("/dogs/{dog}/traits?trait_id={trait_id}"), report(dog))
  expect one.int_at("traits.size") == 1 and whole.int_at("traits.size") == 3
  expect one.json_at("traits.0") == whole.json_at("traits.{trait_id - 1}")
  expect one.json_at("dog") == whole.json_at("dog")
  json.decode<Report>(one.body)
}

fn Report.set_aside_ids(self) -> List<Int> { @set_aside.map(record => record.id) }

test "a family can ask about one trait" {
  with_server(() => {
    registry = open_registry()
    (rex, bea, pip) = registry.add_litter()
    for parent in [rex, bea] { _ = registry.tested(parent, :clear) }
    of_pra = report_for(pip, pra)
    expect of_pra.set_aside.is_empty() and of_pra.traits[0].verdict == :clear
    expect of_pra.traits[0].reasoning.last()?.text
      == "Pip is clear, since his sire Rex and his dam Bea are both clear."

    of_yellow = report_for(pip, yellow).traits[0]
    expect of_yellow.verdict == :undetermined and of_yellow.could_be.size == 3
    expect of_yellow.reasoning.is_empty()

    pip_coat = registry.coated(pip, registry.colors.chocolate)
    rex_coat = registry.coated(rex, registry.colors.black)
    (of_brown, sire_link) = (report_for(rex, brown).traits[0], 1)
    expect of_brown.verdict == :carrier
    expect of_brown.reasoning.flat_map(step => step.record_ids) == [pip_coat, sire_link, rex_coat]
  })
}

test "a report on one trait leaves out the disputed tests of another" {
  with_server(() => {
    registry = open_registry()
    zoe = registry.add("Zoe", :female)
    _ = registry.tested(zoe, :carrier)
    before = report_for(zoe, pra)
    tests = [State.clear, :carrier].map(found => registry.tested(zoe, found, brown))
    expect report_for(zoe, pra) == before and before.set_aside.is_empty()

    of_brown = report_for(zoe, brown)
    expect of_brown.set_aside_ids() == tests and of_brown.traits[0].warnings.size == 2
    expect set_aside(zoe) == tests
  })
}

test "a report on one trait leaves out a disputed coat or observation that says nothing of it" {
  with_server(() => {
    registry = open_registry()
    sam = registry.add("Sam", :male)
    coat = registry.coated(sam, registry.colors.yellow)
    tested = registry.tested(sam, :clear, yellow)
    expect report_for(sam, yellow).set_aside_ids() == [coat, tested]

    of_brown = report_for(sam, brown)
    expect of_brown.set_aside.is_empty() and of_brown.traits[0].warnings.is_empty()
    expect not of_brown.traits[0].summary.contains("in dispute")

    seen = created_id(observe(registry.ann, sam, yellow, shows: true))
    expect report_for(sam, yellow).set_aside_ids() == [coat, tested, seen]
    expect report_for(sam, brown) == of_brown
  })
}

test "a report on one trait has that trait's dispute, until it ends" {
  with_server(() => {
    registry = open_registry()
    (rex, bea, pip) = registry.add_litter()
    (rex_test, _) = (registry.tested(rex, :clear), registry.tested(bea, :clear))
    tot = registry.add("Tot", :male)
    link = registry.name_sire(tot, rex)
    tot_test = registry.tested(tot, :affected)
    of_tot = report_for(tot, pra)
    expect of_tot.traits[0].verdict == :undetermined
    expect of_tot.set_aside_ids() == [rex_test, link, tot_test]

    of_pip = report_for(pip, pra).traits[0]
    expect of_pip.could_be == [State.clear, :carrier]
    expect of_pip.warnings.map(warning => warning.text)
      == ["In dispute: Pip's sire Rex is clear, since a test by Genelab says so."]

    expect registry.lab.delete("/records/{tot_test}").status() == 204
    expect report_for(pip, pra).traits[0].verdict == :clear
  })
}

test "a puppy isn't called clear of one trait by a sire whom another trait puts in doubt" {
  with_server(() => {
    registry = open_registry()
    (rex, bea, pip) = registry.add_litter()
    for parent in [rex, bea] { _ = registry.tested(parent, :clear) }
    _ = registry.tested(rex, :clear, brown)
    _ = registry.tested(pip, :affected, brown)
    (of_pra, sire_link) = (report_for(pip, pra), 1)
    expect of_pra.traits[0].could_be == [State.clear, :carrier]
    expect of_pra.set_aside_ids() == [sire_link] and of_pra.traits[0].summary.ends_with(notice)
  })
}

test "a coat that one trait puts in dispute isn't used when another is asked about" {
  with_server(() => {
    registry = open_registry()
    (rex, _, _) = registry.add_litter()
    coat = registry.coated(rex, registry.colors.chocolate)
    _ = registry.tested(rex, :affected, yellow)
    of_brown = report_for(rex, brown)
    expect of_brown.traits[0].could_be.size == 3 and of_brown.traits[0].warnings.size == 1
    expect of_brown.set_aside_ids() == [coat]
  })
}

test "a report is refused for a malformed trait_id, then for an unknown dog, and then an unknown trait" {
  with_server(() => {
    registry = open_registry()
    (_, _, pip) = registry.add_litter()
    for query in scenes.malformed_trait_ids {
      for dog in [pip, 99] {
        reply = anonymous().get("/dogs/{dog}/traits?{query}")
        expect reply.status() == 400 and reply.text_at("field") == "trait_id"
      }
    }

    for trait_id in [0, -1, yellow + 1, Int.max_value()] {
      reply = anonymous().get("/dogs/{pip}/traits?trait_id={trait_id}")
      expect reply.status() == 422 and reply.text_at("code") == "unknown_trait"
      expect anonymous().get("/dogs/99/traits?trait_id={trait_id}").status() == 404
    }
  })
}

test "without a trait_id, a report ignores whatever is in the query" {
  with_server(() => {
    registry = open_registry()
    (_, _, pip) = registry.add_litter()
    for query in ["", "a=1&a=2", "a=%zz", "a=%ff", "%ff=1", "%=", "&&=&", "a=%00", "trait_ids=x"] {
      expect anonymous().get("/dogs/{pip}/traits?{query}").body == report(pip).body
    }
  })
}
