// What a breeder is told about a litter that she's planning. None of it is stored.
part litters

import json { Json }
import server/db { Tx }
import server/http { Anyone }
import server/verbs { Verbs }
import ./access { Bearer, Color, Dog, Trait }
import ./arrangement { Arranged }
import ./deduction { Evidence, Mates, Parents }
import ./facts { Genes }
import ./family { Family }
import ./genetics { Pair, State, can_inherit }
import ./inputs { Focus }
import ./left_out { LeftOutOfMating, have_own_ids }
import ./odds { Chances, Outlook }
import ./reasoning
import ./records { Record }
import ./reports
import ./turns
import ./wording { Sentence }

pub fn add_routes(edit router: http.Router<Bearer>) { router.read("GET /matings", show_plan) }

data Mating is http.Query { sire_id: Int, dam_id: Int }

data TraitPlan {
  trait_id: Int,
  name: Text,
  pairs: List<Pair>,
  chances: Chances,
  outlook: Outlook,
  test_next: List<Int>,
  reasoning: List<Sentence>,
  warnings: List<Sentence>,
  summary: Text,
}

data Plan is Json { sire: Dog, dam: Dog, set_aside: List<Record>, traits: List<TraitPlan> }

fn show_plan(_: Anyone, request: http.Request, mating: Mating, focus: Focus) -> Plan {
  turns.study(
    request,
    tx => checked_ids(edit tx, mating),
    relatives => plan_for(relatives, mating),
    only_trait: focus.trait_id,
  )
}

// An unknown dog is refused ahead of a wrong sex, whichever of the two it is.
fn checked_ids(edit tx: Tx, mating: Mating) -> List<Int> {
  sire = records.named_parent(edit tx, mating.sire_id, "No dog has that sire_id.")
  dam = records.named_parent(edit tx, mating.dam_id, "No dog has that dam_id.")
  records.check_sex(sire, :male)
  records.check_sex(dam, :female)
  [mating.sire_id, mating.dam_id]
}

fn Mating.among(self, relatives: Family) -> Mates {
  Mates { sire: relatives.position_of(@sire_id), dam: relatives.position_of(@dam_id) }
}

// It lists just the pairs that these records leave open, and the rest follows from those.
spec fn TraitPlan.follows_from(self, colors: [Color], records: [Record], mating: Mating) -> Bool {
  (every pair: Pair {
    @pairs.has(pair)
      == facts.is_possible_pair(colors, records, @trait_id, mating.sire_id, mating.dam_id, pair)
  })
    and @chances.span(@pairs)
    and @outlook == odds.outlook_for(@pairs)
    and @test_next
      == (if odds.is_next(:sire, @pairs) { [mating.sire_id] } else { [] })
        + (if odds.is_next(:dam, @pairs) { [mating.dam_id] } else { [] })
}

// No record says that the dog has a copy, or that a parent or a puppy of its has two.
spec fn is_unblemished(colors: [Color], records: [Record], trait_id: Int, dog_id: Int) -> Bool {
  every record in records {
    (if record.dog_id == dog_id { facts.allows(colors, record, trait_id, :clear) })
      and if facts.are_parent_and_puppy(records, dog_id, record.dog_id) {
        not facts.says_affected(colors, record, trait_id)
      }
  }
}

// This judges a plan by all the standing records, without asking which were set aside.
spec fn TraitPlan.does_no_harm(self, colors: [Color], records: [Record], mating: Mating) -> Bool {
  // If the records are true, it lists the true pair, and isn't safe if that could have an affected
  // puppy. Even if they aren't, a safe mating has a parent that no record speaks against.
  (every genes: Genes {
    (sire, dam) = (genes.of(mating.sire_id), genes.of(mating.dam_id))
    if facts.fit(colors, records, @trait_id, genes) {
      @pairs.has(Pair { sire, dam })
        and not (@outlook == :safe and can_inherit(:affected, sire, dam))
    }
  })
    and if @outlook == :safe {
      is_unblemished(colors, records, @trait_id, mating.sire_id)
        or is_unblemished(colors, records, @trait_id, mating.dam_id)
    }
}

proof fn exact_plan_does_no_harm(
  told: TraitPlan,
  colors: [Color],
  records: [Record],
  disputed: Set<Int>,
  mating: Mating,
) {
  require facts.is_settled(colors, records, disputed, told.trait_id)
  require told.follows_from(colors, facts.without(records, disputed), mating)

  claim told.does_no_harm(colors, records, mating)

  (trusted, trait_id) = (facts.without(records, disputed), told.trait_id)
  facts.fewer_records_fit(colors, records, trusted, trait_id)
  prove every genes: Genes {
    (sire, dam) = (genes.of(mating.sire_id), genes.of(mating.dam_id))
    if facts.fit(colors, trusted, trait_id, genes) {
      told.pairs.has(Pair { sire, dam })
        and (told.outlook != :safe or sire == :clear or dam == :clear)
    }
  } by {
    pair = Pair { sire: genes.of(mating.sire_id), dam: genes.of(mating.dam_id) }
    prove if facts.fit(colors, trusted, trait_id, genes) {
      facts.is_possible_pair(colors, trusted, trait_id, mating.sire_id, mating.dam_id, pair)
    }
  }

  // The genes that settle the disputes make a dog clear only if no record speaks against it.
  prove every genes: Genes, dog_id: Int {
    if facts.settle(colors, records, disputed, trait_id, genes) and genes.of(dog_id) == :clear {
      is_unblemished(colors, records, trait_id, dog_id)
    }
  }
}

fn plan_for(relatives: Family, mating: Mating) -> Plan {
  spec rows = relatives.rows
  claim result.sire.id.value == mating.sire_id and result.dam.id.value == mating.dam_id
  claim result.traits.size == rows.traits.size and every i, told in result.traits {
    told.trait_id == rows.traits[i].id.value and told.name == rows.traits[i].name
  }

  claim relatives.disputed_records() returns _
  claim every told in result.traits {
    told.follows_from(
      rows.colors,
      facts.without(rows.records, relatives.disputed_records()),
      mating,
    )
  }

  claim every told in result.traits { told.does_no_harm(rows.colors, rows.records, mating) }

  claim if rows.only_trait is some(asked) {
    result.traits.size == 1
      and result.traits[0].trait_id == asked
      and if have_own_ids(rows.records) {
        every record in result.set_aside {
          not facts.is_beside_the_point(rows.colors, record, asked)
        }
      }
  }

  mates = mating.among(relatives)
  disputed = relatives.disputed_records()
  parents = relatives.parents_without(disputed)
  unused = LeftOutOfMating(relatives, mating.sire_id, mating.dam_id, disputed)
  traits = relatives.rows.traits.map(
    each => plan_trait(relatives, disputed, parents, unused, mating, each)
  )
  prove every told in traits { told.does_no_harm(rows.colors, rows.records, mating) } by {
    exact_plan_does_no_harm(told, rows.colors, rows.records, disputed, mating)
  }

  Plan {
    sire: relatives.dog(mates.sire),
    dam: relatives.dog(mates.dam),
    set_aside: take unused.set_aside,
    traits,
  }
}

fn plan_trait(
  relatives: Family,
  disputed: Set<Int>,
  parents: [Parents],
  unused: LeftOutOfMating,
  mating: Mating,
  about: Trait,
) -> TraitPlan {
  spec colors = relatives.rows.colors
  spec trusted = facts.without(relatives.rows.records, disputed)
  proved require arrangement.are_distinct(relatives.positions, parents.size)
  proved require arrangement.are_links_of(trusted, relatives.positions, parents)
  proved require facts.agree(colors, trusted, about.id.value)
  claim result.trait_id == about.id.value and result.name == about.name
  claim result.follows_from(colors, trusted, mating)

  (mates, trait_id) = (mating.among(relatives), about.id.value)
  findings = relatives.findings_without(disputed, trait_id)
  evidence = Evidence { parents, findings }
  pairs = deduction.pairs_left(evidence, mates)
  spec arranged = Arranged {
    colors,
    records: trusted,
    positions: relatives.positions,
    trait_id,
    evidence,
  }

  prove every pair: Pair {
    deduction.is_possible_pair(evidence, mates, pair)
      == facts.is_possible_pair(colors, trusted, trait_id, mating.sire_id, mating.dam_id, pair)
  } by {
    arrangement.same_pairs_are_possible(arranged, mating.sire_id, mating.dam_id, mates, pair)
  }

  // So `explain_pairs` is never given evidence that contradicts itself.
  proof arrangement.agreement_carries_over(arranged)

  warnings = unused.warnings(relatives, trait_id)
  summary = wording.mating_summary(relatives, mates, pairs, warnings)
    + unused.caveat(relatives, trait_id, warnings)
  TraitPlan {
    trait_id,
    name: about.name,
    pairs,
    chances: odds.chances(pairs),
    outlook: odds.outlook(pairs),
    test_next: odds.test_next(pairs)
      .map(mate => if mate == :sire { mating.sire_id } else { mating.dam_id }),
    reasoning: wording.mating_sentences(
      relatives,
      mates,
      reasoning.explain_pairs(evidence, mates, pairs),
    ),
    warnings,
    summary,
  }
}
