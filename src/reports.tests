import keys
import random
import server/scenarios { anonymous }
import ./kennels
import ./model
import ./scenes {
  brown, created_id, get_report, ids, notice, observe, open_registry, pra, report, texts,
  trait_report, with_server, yellow,
}

with scenarios
with keys.Keys, keys.KeyChecks = scenes.secrets()

// The other tests decode a report, so they wouldn't notice if a field were renamed.
test "a report's JSON has these fields" {
  with_server(() => {
    registry = open_registry()
    (rex, bea, pip) = registry.add_litter()
    _ = registry.tested(rex, :clear)
    disputed = [registry.tested(bea, :clear), registry.tested(bea, :carrier)]

    reply = get_report(pip)
    expect reply.json_at("dog") == anonymous().get("/dogs/{pip}").body
    for i, id in disputed {
      expect reply.json_at("set_aside.{i}") == anonymous().get("/records/{id}").body
    }

    expect reply.int_at("traits.0.trait_id") == pra and reply.text_at("traits.0.name") == "PRA"
    expect reply.text_at("traits.0.verdict") == "undetermined"
    expect reply.json_at("traits.0.could_be") == `["clear","carrier"]`
    expect reply.text_at("traits.0.summary").starts_with("Pip could be clear or a carrier.")
    expect reply.json_at("traits.0.reasoning.0")
      == `{"dog_id":2,"text":"Rex is clear, since a test by Genelab says so.","record_ids":[3]}`
    expect reply.json_at("traits.0.warnings.0")
      == `{"dog_id":3,"text":"In dispute: Pip's dam Bea is clear, since a test by Genelab says so.","record_ids":[4]}`
  })
}

test "a puppy is clear by its ancestry only once both parents are" {
  with_server(() => {
    registry = open_registry()
    (rex, bea, pip) = registry.add_litter()
    expect trait_report(pip).could_be == [State.clear, :carrier, :affected]
    _ = registry.tested(rex, :clear)
    expect trait_report(pip).verdict == :undetermined
    expect trait_report(pip).could_be == [State.clear, :carrier]
    _ = registry.tested(bea, :clear)
    expect trait_report(pip).verdict == :clear
    expect get_report(99).status() == 404
  })
}

test "withdrawing a test removes what rested on it alone, and nothing else" {
  with_server(() => {
    registry = open_registry()
    (rex, bea, pip) = registry.add_litter()
    (first, second) = (registry.tested(rex, :clear), registry.tested(rex, :clear))
    _ = registry.tested(bea, :clear)
    expect registry.lab.delete("/records/{first}").status() == 204
    expect trait_report(pip).verdict == :clear
    expect registry.lab.delete("/records/{second}").status() == 204
    expect trait_report(pip).verdict == :undetermined and trait_report(rex).verdict == :undetermined
    expect trait_report(bea).verdict == :clear
  })
}

test "a chocolate puppy makes its black sire a carrier, but its yellow dam may be brown underneath" {
  with_server(() => {
    registry = open_registry()
    (rex, bea, pip) = registry.add_litter()
    _ = registry.coated(rex, registry.colors.black)
    _ = registry.coated(bea, registry.colors.yellow)
    _ = registry.coated(pip, registry.colors.chocolate)
    expect trait_report(rex, brown).verdict == :carrier
    expect trait_report(bea, brown).could_be == [State.carrier, :affected]
    expect trait_report(pip, yellow).verdict == :carrier
  })
}

test "a puppy whose coat puts its parents in doubt isn't clear of anything by them" {
  with_server(() => {
    registry = open_registry()
    (rex, bea, pip) = registry.add_litter()
    for parent in [rex, bea] { _ = registry.tested(parent, :clear) }
    rex_coat = registry.coated(rex, registry.colors.yellow)
    bea_coat = registry.coated(bea, registry.colors.yellow)
    coat = registry.coated(pip, registry.colors.black)
    expect trait_report(pip).verdict == :undetermined and trait_report(rex).verdict == :clear

    (sire_link, dam_link) = (1, 2)
    expect ids(report(pip).set_aside) == [sire_link, dam_link, rex_coat, bea_coat, coat]
    expect ids(report(rex).set_aside) == [sire_link, rex_coat]

    expect registry.ann.delete("/records/{coat}").status() == 204
    expect trait_report(pip).verdict == :clear and report(pip).set_aside.is_empty()
  })
}

// ## Wording

test "a family is told why a puppy is clear, or what's missing" {
  with_server(() => {
    registry = open_registry()
    (rex, bea, pip) = registry.add_litter()
    _ = registry.tested(rex, :clear)
    expect texts(trait_report(pip).reasoning) == [
      "Rex is clear, since a test by Genelab says so.",
      "Pip isn't affected, since his sire Rex is clear, and can only pass on a normal copy.",
    ]
    expect trait_report(pip).summary
      == "Pip could be clear or a carrier. The dam, Bea, isn't known to be clear."
    expect trait_report(bea).reasoning.is_empty()
    expect trait_report(bea).summary.contains("no undisputed sire on record")

    _ = registry.tested(bea, :clear)
    expect texts(trait_report(pip).reasoning)[2..]
      == ["Pip is clear, since his sire Rex and his dam Bea are both clear."]
    expect trait_report(pip).summary == "Pip is clear: the evidence rules out both other states."
    expect trait_report(pip).reasoning[2].record_ids == [1, 2]
  })
}

test "a family is told what follows from a puppy's looks" {
  with_server(() => {
    registry = open_registry()
    (_, bea, pip) = registry.add_litter()
    _ = registry.coated(pip, registry.colors.yellow)
    _ = observe(registry.ann, bea, yellow, shows: false)
    expect texts(trait_report(bea, yellow).reasoning) == [
      "Pip is affected, since Ann recorded his coat as yellow.",
      "Bea isn't clear, since her puppy Pip is affected, and so took a copy of the trait from each parent.",
      "Bea isn't affected, since Ann saw that Bea doesn't show the trait.",
    ]
    expect trait_report(bea, yellow).summary
      == "Bea is a carrier: the evidence rules out both other states."
  })
}

test "a family is told what follows from a mate, and from inbreeding" {
  with_server(() => {
    registry = open_registry()
    (rex, bea, pip) = registry.add_litter()
    (sis, tot) = (registry.add("Sis", :female), registry.add("Tot", :male))
    for (dog, sire, dam) in [(sis, rex, bea), (tot, pip, sis)] {
      _ = registry.name_parents(dog, sire, dam)
    }

    _ = registry.tested(bea, :clear)
    _ = registry.tested(tot, :carrier)
    expect texts(trait_report(rex).reasoning)[2..] == [
      "Rex isn't clear, since his descendant Tot has a copy of the trait, and every line that it could have come by leads back to Rex.",
    ]
    expect trait_report(rex).summary == "Rex could be a carrier or affected."

    _ = registry.tested(sis, :carrier)
    expect trait_report(rex).reasoning[2].text
      == "Rex isn't clear, since his puppy Sis has a copy of the trait, which can't have come from Bea, who is clear."
  })
}

test "a family is told that a puppy's parents are carriers, until a test is withdrawn" {
  with_server(() => {
    registry = open_registry()
    (rex, bea, pip) = registry.add_litter()
    (_, bea_test) = (registry.tested(rex, :carrier), registry.tested(bea, :carrier))
    expect trait_report(pip).verdict == :undetermined
    expect texts(trait_report(pip).reasoning) == [
      "Rex is a carrier, since a test by Genelab says so.",
      "Bea is a carrier, since a test by Genelab says so.",
    ]
    expect trait_report(pip).summary
      == "Pip could be clear or a carrier or affected. The sire, Rex, is a carrier. The dam, Bea, is a carrier."

    expect registry.lab.delete("/records/{bea_test}").status() == 204
    expect texts(trait_report(pip).reasoning)
      == ["Rex is a carrier, since a test by Genelab says so."]
    expect trait_report(pip).summary
      == "Pip could be clear or a carrier or affected. The sire, Rex, is a carrier. The dam, Bea, isn't known to be clear."
  })
}

test "a family is told what an affected littermate says of a puppy's untested parents" {
  with_server(() => {
    registry = open_registry()
    (sam, una) = (registry.add("Sam", :male), registry.add("Una", :female))
    (kit, dot) = (registry.add("Kit", :male), registry.add("Dot", :female))
    for puppy in [kit, dot] { _ = registry.name_parents(puppy, sam, una) }

    _ = registry.tested(kit, :affected)
    expect texts(trait_report(dot).reasoning) == [
      "Kit is affected, since a test by Genelab says so.",
      "Sam isn't clear, since his puppy Kit is affected, and so took a copy of the trait from each parent.",
      "Una isn't clear, since her puppy Kit is affected, and so took a copy of the trait from each parent.",
    ]
    expect trait_report(dot).summary
      == "Dot could be clear or a carrier or affected. The sire, Sam, is a carrier or affected. The dam, Una, is a carrier or affected."
  })
}

test "a puppy that can't be clear isn't told of its carrier dam" {
  with_server(() => {
    registry = open_registry()
    (sam, ivy) = (registry.add("Sam", :male), registry.add("Ivy", :female))
    kit = registry.add("Kit", :male)
    _ = registry.tested(sam, :affected)
    _ = registry.tested(ivy, :carrier)
    _ = registry.name_parents(kit, sam, ivy)
    expect texts(trait_report(kit).reasoning) == [
      "Sam is affected, since a test by Genelab says so.",
      "Kit isn't clear, since his sire Sam is affected, and can only pass on a copy of the trait.",
    ]
    expect trait_report(kit).summary == "Kit could be a carrier or affected."
  })
}

// The steps that lead to the dog's own states, from these entries.
fn own_steps(trusted: [model.Entry], dog: Int, trait_id: Int) -> List<Sentence> {
  relatives = Family(kennels.rows_of(trusted))
  findings = relatives.findings_without(Set(), trait_id)
  evidence = Evidence { parents: relatives.parents, findings }
  ranges = deduction.pass_down(evidence).ranges
  wording.sentences(
    relatives,
    reasoning.own_steps(evidence, ranges, relatives.position_of(dog + 1)),
  )
}

test "what a report says of a parent agrees with that parent's own, and gives its reasons" {
  set_time_limit(2m)
  var rng = random.new(9), phrases = Map<Text, Int>()
  for _ in 0..1_000 {
    entries = kennels.random_entries(edit rng)
    (trusted, dog) = (model.undisputed(entries), rng.below(model.dog_count))
    relatives = Family(kennels.rows_of(trusted))
    for nth, each in report_on(relatives, dog + 1).traits {
      expect each.summary == model.summary_opening(entries, dog, model.Gene.all[nth]).join(" ")

      var reasons = own_steps(trusted, dog, each.trait_id)
      for role in ["sire", "dam"] {
        (_, rest) = each.summary.cut_text("The {role}, Dog ")
        (number, said) = (rest else continue).cut_text(", ")
        (phrase, _) = (said else "").cut('.')
        its_own = report_on(relatives, (number.to_int() else panic("it's a dog")) + 1).traits[nth]
        expect its_own.verdict != :clear
        expect (phrase == "is a carrier") == (its_own.verdict == :carrier)
        expect (phrase == "isn't known to be clear") == its_own.could_be.has(:clear)
        phrases.increment(phrase)
        if its_own.could_be.has(:clear) { continue }
        for sentence in its_own.reasoning { reasons.push_unique(sentence) }
      }

      expect each.reasoning == reasons
    }
  }

  expect phrases.size == 3 and phrases.all((_, count) => count >= 10)
}

// ## Warnings

fn TraitReport.is_untroubled(self) -> Bool {
  @warnings.is_empty() and not @summary.contains(notice)
}

test "a family is told of an affected result that's in dispute, until the dispute ends" {
  with_server(() => {
    registry = open_registry()
    (max, tot, bea) =
      (registry.add("Max", :male), registry.add("Tot", :male), registry.add("Bea", :female))
    _ = registry.name_sire(tot, max)
    tot_test = registry.tested(tot, :affected)
    bea_test = registry.tested(bea, :clear)
    _ = registry.name_dam(tot, bea)

    of_tot = "In dispute: Tot is affected, since a test by Genelab says so."
    of_bea = "In dispute: Tot's dam Bea is clear, since a test by Genelab says so."
    expect trait_report(tot).summary
      == "Tot could be clear or a carrier or affected. The sire, Max, isn't known to be clear. "
        + "There's no undisputed dam on record, and an unknown parent could have any copy. {notice} {of_tot} {of_bea}"
    expect trait_report(tot).verdict == :undetermined
      and texts(trait_report(tot).warnings) == [of_tot, of_bea]

    expect trait_report(max).verdict == :undetermined and report(max).set_aside.is_empty()
    expect texts(trait_report(max).warnings)
      == ["In dispute: Max's puppy Tot is affected, since a test by Genelab says so."]
    expect trait_report(max).warnings[0].dog_id == tot
    expect trait_report(max).warnings[0].record_ids == [tot_test]
    expect trait_report(max).summary.ends_with(notice)

    // The record of Tot's dam is set aside for brown too.
    expect trait_report(tot, brown).warnings.is_empty()
      and trait_report(tot, brown).summary.ends_with(notice)
    expect trait_report(max, brown).is_untroubled()

    (pip, dot) = (registry.add("Pip", :male), registry.add("Dot", :female))
    _ = registry.name_sire(pip, tot)
    _ = registry.name_sire(dot, pip)
    of_sire = "In dispute: Pip's sire Tot is affected, since a test by Genelab says so."
    expect texts(trait_report(pip).warnings) == [of_sire]
      and trait_report(pip).summary.ends_with("{notice} {of_sire}")
    expect trait_report(dot).warnings.is_empty() and trait_report(dot).summary.ends_with(notice)

    expect registry.lab.delete("/records/{bea_test}").status() == 204
    for dog in [max, tot, bea, pip, dot] {
      expect report(dog).traits.map(each => each.is_untroubled()) == [true, true, true]
    }

    expect trait_report(tot).summary == "Tot is affected: the evidence rules out both other states."
    expect trait_report(max).summary == "Max could be a carrier or affected."
  })
}

test "a coat that's in dispute is warned of under each trait that it says something of" {
  with_server(() => {
    registry = open_registry()
    sam = registry.add("Sam", :male)
    _ = registry.coated(sam, registry.colors.chocolate)
    _ = registry.tested(sam, :clear, brown)
    expect texts(trait_report(sam, brown).warnings) == [
      "In dispute: Sam is affected, since Ann recorded his coat as chocolate.",
      "In dispute: Sam is clear, since a test by Genelab says so.",
    ]
    expect texts(trait_report(sam, yellow).warnings)
      == ["In dispute: Sam isn't affected, since Ann recorded his coat as chocolate."]
    expect trait_report(sam, pra).is_untroubled()
  })
}

test "a grandpuppy's coat is warned of only under the trait that the dog's own test is about" {
  with_server(() => {
    registry = open_registry()
    (tom, eve) = (registry.add("Tom", :male), registry.add("Eve", :female))
    (ned, tot) = (registry.add("Ned", :male), registry.add("Tot", :male))
    for dog in [tom, eve] { _ = registry.tested(dog, :clear, brown) }
    _ = registry.name_parents(ned, tom, eve)
    _ = registry.name_sire(tot, ned)
    _ = registry.coated(tot, registry.colors.chocolate)
    expect texts(trait_report(tom, brown).warnings) == [
      "In dispute: Tom is clear, since a test by Genelab says so.",
      "In dispute: Tom's descendant Tot is affected, since Ann recorded his coat as chocolate.",
    ]
    expect trait_report(tom, yellow).warnings.is_empty()
      and trait_report(tom, yellow).summary.ends_with(notice)
  })
}

test "each report words its warnings, and ends its summary, as the model does" {
  set_time_limit(2m)
  var rng = random.new(5), of_puppies = 0, of_descendants = 0, bare_notices = 0
  for _ in 0..400 {
    entries = kennels.random_entries(edit rng)
    (relatives, dog) = (Family(kennels.rows_of(entries)), rng.below(model.dog_count))

    // Alone, the undisputed records lead to the same verdicts, and leave nothing to warn of.
    calm = report_on(Family(kennels.rows_of(model.undisputed(entries))), dog + 1)
    for nth, each in report_on(relatives, dog + 1).traits {
      gene = model.Gene.all[nth]
      warnings = texts(each.warnings)
      expect warnings == model.warned_of(entries, dog, gene)
        .map(entry => model.warning_text(entries, dog, gene, entry))

      (opening, ending) = (calm.traits[nth].summary, model.summary_ending(entries, dog, gene))
      expect not opening.contains(notice) and each.summary == ([opening] + ending).join(" ")
      of_puppies += warnings.count(text => text.contains("puppy"))
      of_descendants += warnings.count(text => text.contains("descendant"))
      if warnings.is_empty() and not ending.is_empty() { bare_notices += 1 }
    }
  }

  expect of_puppies >= 50 and of_descendants >= 10 and bare_notices >= 20
}

// This knows nothing of which relatives a report looks at.
test "a dog whose own record is contradicted is warned of what contradicts it, however far down" {
  set_time_limit(2m)
  var rng = random.new(10), far_ones = 0
  for _ in 0..2_000 {
    entries = kennels.random_entries(edit rng)
    relatives = Family(kennels.rows_of(entries))
    for each in model.contradictions(entries) {
      found = each.named.filter(entry => entry.fact is not :parent(_))
      against = found.filter(entry => entry.dog == each.dog)
      for own in found {
        warnings = report_on(relatives, own.dog + 1).traits[Int(each.gene)].warnings
        for entry in against {
          expect warnings.count(warning => warning.record_ids == [entry.id]) == 1
        }

        is_self_or_parent = entries.any(entry => entry.dog == each.dog and entry.names(own.dog))
        if not is_self_or_parent { far_ones += 1 }
      }
    }
  }

  expect far_ones >= 50
}

test "a sire's undisputed result gets no warning when only his link is set aside, but a notice" {
  with_server(() => {
    registry = open_registry()
    (rex, bea, pip) = registry.add_litter()
    _ = registry.tested(rex, :affected)
    for parent in [rex, bea] { _ = registry.coated(parent, registry.colors.yellow) }

    _ = registry.coated(pip, registry.colors.black)
    expect trait_report(rex).verdict == :affected and trait_report(pip).verdict == :undetermined
    expect trait_report(pip).warnings.is_empty() and trait_report(pip).summary.ends_with(notice)
  })
}

// ## One trait

// The entry has to be the one that the whole report has.
fn report_only(dog: Int, trait_id: Int) -> Report {
  (one, whole) = (report(dog, "?trait_id={trait_id}"), report(dog))
  expect whole.traits.size == 3
  expect one == Report { ..whole, traits: [whole.traits[trait_id - 1]], set_aside: one.set_aside }
  one
}

test "a family can ask about one trait" {
  with_server(() => {
    registry = open_registry()
    (rex, bea, pip) = registry.add_litter()
    for parent in [rex, bea] { _ = registry.tested(parent, :clear) }
    of_pra = report_only(pip, pra)
    expect of_pra.set_aside.is_empty() and of_pra.traits[0].verdict == :clear
    expect of_pra.traits[0].reasoning.last()?.text
      == "Pip is clear, since his sire Rex and his dam Bea are both clear."

    of_yellow = report_only(pip, yellow).traits[0]
    expect of_yellow.verdict == :undetermined and of_yellow.could_be.size == 3
    expect of_yellow.reasoning.is_empty()

    pip_coat = registry.coated(pip, registry.colors.chocolate)
    rex_coat = registry.coated(rex, registry.colors.black)
    (of_brown, sire_link) = (report_only(rex, brown).traits[0], 1)
    expect of_brown.verdict == :carrier
    expect of_brown.reasoning.flat_map(step => step.record_ids) == [pip_coat, sire_link, rex_coat]
  })
}

test "a report on one trait leaves out the disputed tests of another" {
  with_server(() => {
    registry = open_registry()
    zoe = registry.add("Zoe", :female)
    _ = registry.tested(zoe, :carrier)
    before = report_only(zoe, pra)
    tests = [State.clear, :carrier].map(found => registry.tested(zoe, found, brown))
    expect report_only(zoe, pra) == before and before.set_aside.is_empty()

    of_brown = report_only(zoe, brown)
    expect ids(of_brown.set_aside) == tests and of_brown.traits[0].warnings.size == 2
    expect ids(report(zoe).set_aside) == tests
  })
}

test "a report on one trait leaves out a disputed coat or observation that says nothing of it" {
  with_server(() => {
    registry = open_registry()
    sam = registry.add("Sam", :male)
    coat = registry.coated(sam, registry.colors.yellow)
    tested = registry.tested(sam, :clear, yellow)
    expect ids(report_only(sam, yellow).set_aside) == [coat, tested]

    of_brown = report_only(sam, brown)
    expect of_brown.set_aside.is_empty() and of_brown.traits[0].warnings.is_empty()
    expect not of_brown.traits[0].summary.contains("in dispute")

    seen = created_id(observe(registry.ann, sam, yellow, shows: true))
    expect ids(report_only(sam, yellow).set_aside) == [coat, tested, seen]
    expect report_only(sam, brown) == of_brown
  })
}

test "a report on one trait has that trait's dispute, until it ends" {
  with_server(() => {
    registry = open_registry()
    (rex, bea, pip) = registry.add_litter()
    (rex_test, _) = (registry.tested(rex, :clear), registry.tested(bea, :clear))
    tot = registry.add("Tot", :male)
    link = registry.name_sire(tot, rex)
    tot_test = registry.tested(tot, :affected)
    of_tot = report_only(tot, pra)
    expect of_tot.traits[0].verdict == :undetermined
    expect ids(of_tot.set_aside) == [rex_test, link, tot_test]

    of_pip = report_only(pip, pra).traits[0]
    expect of_pip.could_be == [State.clear, :carrier]
    expect texts(of_pip.warnings)
      == ["In dispute: Pip's sire Rex is clear, since a test by Genelab says so."]

    expect registry.lab.delete("/records/{tot_test}").status() == 204
    expect report_only(pip, pra).traits[0].verdict == :clear
  })
}

test "a puppy isn't called clear of one trait by a sire whom another trait puts in doubt" {
  with_server(() => {
    registry = open_registry()
    (rex, bea, pip) = registry.add_litter()
    for parent in [rex, bea] { _ = registry.tested(parent, :clear) }
    _ = registry.tested(rex, :clear, brown)
    _ = registry.tested(pip, :affected, brown)
    (of_pra, sire_link) = (report_only(pip, pra), 1)
    expect of_pra.traits[0].could_be == [State.clear, :carrier]
    expect ids(of_pra.set_aside) == [sire_link] and of_pra.traits[0].summary.ends_with(notice)
  })
}

test "a coat that one trait puts in dispute isn't used when another is asked about" {
  with_server(() => {
    registry = open_registry()
    (rex, _, _) = registry.add_litter()
    coat = registry.coated(rex, registry.colors.chocolate)
    _ = registry.tested(rex, :affected, yellow)
    of_brown = report_only(rex, brown)
    expect of_brown.traits[0].could_be.size == 3 and of_brown.traits[0].warnings.size == 1
    expect ids(of_brown.set_aside) == [coat]
  })
}

test "a report is refused for a malformed trait_id, then for an unknown dog, and then an unknown trait" {
  with_server(() => {
    registry = open_registry()
    (_, _, pip) = registry.add_litter()
    for query in scenes.malformed_trait_ids {
      for dog in [pip, 99] {
        reply = get_report(dog, "?{query}")
        expect reply.status() == 400 and reply.text_at("field") == "trait_id"
      }
    }

    for trait_id in [0, -1, yellow + 1, Int.max_value()] {
      reply = get_report(pip, "?trait_id={trait_id}")
      expect reply.status() == 422 and reply.text_at("code") == "unknown_trait"
      expect get_report(99, "?trait_id={trait_id}").status() == 404
    }
  })
}

test "without a trait_id, a report ignores whatever is in the query" {
  with_server(() => {
    registry = open_registry()
    (_, _, pip) = registry.add_litter()
    for query in ["", "a=1&a=2", "a=%zz", "a=%ff", "%ff=1", "%=", "&&=&", "a=%00", "trait_ids=x"] {
      expect get_report(pip, "?{query}").body == get_report(pip).body
    }
  })
}
