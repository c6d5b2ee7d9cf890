// What a breeder is told about a litter that she's planning. None of it is stored.
import json { Json }
import server/db { Tx }
import server/http { Anyone }
import server/verbs { Verbs }
import ./access { Bearer, Dog, Trait }
import ./deduction { Evidence, Mates, Parents }
import ./family { Family }
import ./genetics { Pair }
import ./odds { Chances, Outlook }
import ./reasoning
import ./records { Record }
import ./reports { LeftOut }
import ./wording { Sentence }

pub fn add_routes(edit router: http.Router<Bearer>) { router.read("GET /matings", show_plan) }

data Mating is http.Query { sire_id: Int, dam_id: Int }

data TraitPlan {
  trait_id: Int,
  name: Text,
  pairs: List<Pair>,
  chances: Chances,
  outlook: Outlook,
  test_next: List<Int>,
  reasoning: List<Sentence>,
  warnings: List<Sentence>,
  summary: Text,
}

data Plan is Json { sire: Dog, dam: Dog, set_aside: List<Record>, traits: List<TraitPlan> }

fn show_plan(_: Anyone, request: http.Request, mating: Mating) -> Plan {
  family.study(
    request,
    tx => checked_ids(edit tx, mating),
    relatives => plan_for(relatives, mating),
  )
}

// An unknown dog is refused ahead of a wrong sex, whichever of the two it is.
fn checked_ids(edit tx: Tx, mating: Mating) -> List<Int> {
  sire = records.named_parent(edit tx, mating.sire_id, "No dog has that sire_id.")
  dam = records.named_parent(edit tx, mating.dam_id, "No dog has that dam_id.")
  records.check_sex(sire, :male)
  records.check_sex(dam, :female)
  [mating.sire_id, mating.dam_id]
}

fn Mating.among(self, relatives: Family) -> Mates {
  Mates { sire: relatives.position_of(@sire_id), dam: relatives.position_of(@dam_id) }
}

// The disputed records that each dog's own report has, and those that either lists as set aside.
data Disputes { sire: LeftOut, dam: LeftOut, set_aside: List<Record> }

fn Disputes.new(relatives: Family, mating: Mating, disputed: Set<Int>) -> Disputes {
  sire = LeftOut(relatives, mating.sire_id, disputed)
  dam = LeftOut(relatives, mating.dam_id, disputed)
  listed = Set.of((sire.set_aside + dam.set_aside).map(record => record.id))
  Disputes { sire, dam, set_aside: relatives.rows.records.filter(record => listed.has(record.id)) }
}

fn Disputes.warnings(self, relatives: Family, mates: Mates, trait_id: Int) -> List<Sentence> {
  his = @sire.warnings(relatives, mates.sire, trait_id)
  warned_of = Set.of(his.map(warning => warning.record_ids))
  hers = @dam.warnings(relatives, mates.dam, trait_id)
  his + hers.filter(warning => not warned_of.has(warning.record_ids))
}

fn plan_for(relatives: Family, mating: Mating) -> Plan {
  mates = mating.among(relatives)
  disputed = relatives.disputed_records()
  parents = relatives.parents_without(disputed)
  disputes = Disputes(relatives, mating, disputed)
  traits = relatives.rows.traits.map(
    each => plan_trait(relatives, disputed, parents, disputes, mating, each)
  )
  Plan {
    sire: relatives.dog(mates.sire),
    dam: relatives.dog(mates.dam),
    set_aside: take disputes.set_aside,
    traits,
  }
}

fn plan_trait(
  relatives: Family,
  disputed: Set<Int>,
  parents: [Parents],
  disputes: Disputes,
  mating: Mating,
  about: Trait,
) -> TraitPlan {
  (mates, trait_id) = (mating.among(relatives), about.id.value)
  findings = relatives.findings_without(disputed, trait_id)
  evidence = Evidence { parents, findings }
  pairs = deduction.pairs_left(evidence, mates)
  warnings = disputes.warnings(relatives, mates, trait_id)
  summary = wording.mating_summary(relatives, mates, pairs) + wording.caveat(
    relatives,
    trait_id,
    disputes.set_aside,
    warnings,
    id => id == mating.sire_id or id == mating.dam_id,
  )
  TraitPlan {
    trait_id,
    name: about.name,
    pairs,
    chances: odds.chances(pairs),
    outlook: odds.outlook(pairs),
    test_next: odds.test_next(pairs)
      .map(mate => if mate == :sire { mating.sire_id } else { mating.dam_id }),
    reasoning: wording.mating_sentences(
      relatives,
      mates,
      reasoning.explain_pairs(evidence, mates, pairs),
    ),
    warnings,
    summary,
  }
}
