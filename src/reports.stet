// What a family is told about a dog. It's worked out afresh from the standing records each time.
import json { Json }
import server/http { Anyone }
import server/verbs { Verbs }
import ./access { Dog }
import ./deduction { Evidence, Verdict }
import ./family { Family }
import ./genetics { State }
import ./records { Record }
import ./reasoning
import ./wording { Sentence }

pub fn add_routes(edit router: http.Router<Text>) {
  router.read("GET /dogs/:id/traits", show_report)
}

data TraitReport {
  trait_id: Int,
  name: Text,
  verdict: Verdict,
  could_be: List<State>,
  summary: Text,
  reasoning: List<Sentence>,
}

data Report is Json { dog: Dog, traits: List<TraitReport>, set_aside: List<Record> }

fn show_report(_: Anyone, request: http.Request, id: Int) -> Report {
  family.study_dog(request, id, relatives => report_on(relatives, id))
}

fn report_on(relatives: Family, dog_id: Int) -> Report {
  dog = relatives.position_of(dog_id)
  disputed = relatives.disputed_records()
  parents = relatives.parents_without(disputed)
  traits = relatives.rows.traits.map(each => {
    findings = relatives.findings_without(disputed, each.id.value)
    evidence = Evidence { parents, findings }
    conclusion = deduction.conclude(evidence, dog)
    TraitReport {
      trait_id: each.id.value,
      name: each.name,
      verdict: conclusion.verdict,
      could_be: conclusion.could_be,
      summary: wording.summary(relatives, evidence, dog, conclusion),
      reasoning: wording.sentences(relatives, reasoning.explain(evidence, dog)),
    }
  })

  Report { dog: relatives.dog(dog), traits, set_aside: disputed_near(relatives, dog, disputed) }
}

// The disputed records that name this dog, or are about one of its ancestors.
fn disputed_near(relatives: Family, dog: Size, disputed: Set<Int>) -> List<Record> {
  var is_in_line = List.filled(relatives.parents.size, false)
  is_in_line[dog] = true
  for each in reverse 0..=dog {
    if is_in_line[each] {
      for link in relatives.parents[each].links() { is_in_line[link.parent] = true }
    }
  }

  relatives.rows.records.filter(
    record => disputed.has(record.id)
      and (is_in_line[relatives.position_of(record.dog_id)]
        or record.parent_id == relatives.dog(dog).id.value)
  )
}
