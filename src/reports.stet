// What a family is told about a dog. It's worked out afresh from the standing records each time.
part across_reports, warned_reports

import json { Json }
import server/http { Anyone }
import server/verbs { Verbs }
import ./access { Bearer, Color, Dog, Trait }
import ./arrangement { Arranged }
import ./deduction { Evidence, Parents, Verdict }
import ./facts { Genes }
import ./family { Family }
import ./genetics { State }
import ./inputs { Focus }
import ./left_out {
  LeftOut, has_own_links, names_dog_or_is_of_ancestor, of_self_parents_and_puppies, to_warn_of,
}
import ./records { Record }
import ./reasoning
import ./turns
import ./wording { Sentence }

pub fn add_routes(edit router: http.Router<Bearer>) {
  router.read("GET /dogs/:id/traits", show_report)
}

pub data TraitReport {
  trait_id: Int,
  name: Text,
  verdict: Verdict,
  could_be: List<State>,
  summary: Text,
  reasoning: List<Sentence>,
  warnings: List<Sentence>,
}

pub data Report is Json { dog: Dog, traits: List<TraitReport>, set_aside: List<Record> }

fn show_report(_: Anyone, request: http.Request, id: Int, focus: Focus) -> Report {
  turns.study_dog(request, id, relatives => report_on(relatives, id), only_trait: focus.trait_id)
}

// It lists just the states that these records leave open, and gives a verdict if only one is left.
spec fn TraitReport.follows_from(self, colors: [Color], records: [Record], dog_id: Int) -> Bool {
  (every state: State {
    @could_be.has(state) == facts.is_possible(colors, records, @trait_id, dog_id, state)
  })
    and (@verdict == :clear) == @leaves_only(:clear)
    and (@verdict == :carrier) == @leaves_only(:carrier)
    and (@verdict == :affected) == @leaves_only(:affected)
}

spec fn TraitReport.leaves_only(self, state: State) -> Bool {
  every other: State { @could_be.has(other) == (other == state) }
}

// This judges a report by all the standing records, without asking which were set aside.
spec fn TraitReport.does_no_harm(self, colors: [Color], records: [Record], dog_id: Int) -> Bool {
  // It always leaves some state, and if the records are true, it never rules out the true one.
  not @could_be.is_empty()
    and (every genes: Genes {
      if facts.fit(colors, records, @trait_id, genes) { @could_be.has(genes.of(dog_id)) }
    })
    and if @verdict == :clear {
      every record in records {
        // No record says that the dog has a copy, or that a parent or a puppy of its has two.
        (if record.dog_id == dog_id { facts.allows(colors, record, @trait_id, :clear) })
          and if facts.are_parent_and_puppy(records, dog_id, record.dog_id) {
            not facts.says_affected(colors, record, @trait_id)
          }
      }
    }
}

proof fn exact_report_does_no_harm(
  told: TraitReport,
  colors: [Color],
  records: [Record],
  disputed: Set<Int>,
  dog_id: Int,
) {
  require facts.is_settled(colors, records, disputed, told.trait_id)
  require told.follows_from(colors, facts.without(records, disputed), dog_id)

  claim told.does_no_harm(colors, records, dog_id)

  facts.fewer_records_fit(colors, records, facts.without(records, disputed), told.trait_id)
}

pub fn report_on(relatives: Family, dog_id: Int) -> Report {
  spec rows = relatives.rows
  claim result.dog.id.value == dog_id
  claim result.traits.size == rows.traits.size and every i, told in result.traits {
    told.trait_id == rows.traits[i].id.value and told.name == rows.traits[i].name
  }

  // Each verdict is exactly what follows from the records that aren't in dispute.
  claim relatives.disputed_records() returns _
  claim every told in result.traits {
    told.follows_from(
      rows.colors,
      facts.without(rows.records, relatives.disputed_records()),
      dog_id,
    )
  }

  claim every told in result.traits { told.does_no_harm(rows.colors, rows.records, dog_id) }

  claim every told in result.traits {
    told.warns_of_just(
      rows.colors,
      to_warn_of(relatives, relatives.disputed_records(), dog_id, told.trait_id),
    )
  }

  claim every told in result.traits {
    told.hides_nothing(rows.colors, rows.records, result.set_aside, dog_id)
  }

  // `set_aside` has just those of the disputed records that name the dog or are about its
  // ancestors, and that bear on what was asked.
  claim every record: Record {
    result.set_aside.has(record)
      == (rows.records.has(record)
        and relatives.disputed_records().has(record.id)
        and names_dog_or_is_of_ancestor(relatives, dog_id, record)
        and facts.bears_on(rows.colors, record, rows.only_trait))
  }

  claim if rows.only_trait is some(asked) {
    result.traits.size == 1
      and result.traits[0].trait_id == asked
      and every record in result.set_aside {
        not facts.is_beside_the_point(rows.colors, record, asked)
      }
  }

  dog = relatives.position_of(dog_id)
  disputed = relatives.disputed_records()
  parents = relatives.parents_without(disputed)
  unused = LeftOut(relatives, dog_id, disputed)
  traits = relatives.rows.traits.map(
    each => report_on_trait(relatives, disputed, parents, unused, dog_id, each)
  )
  prove every told in traits { told.does_no_harm(rows.colors, rows.records, dog_id) } by {
    exact_report_does_no_harm(told, rows.colors, rows.records, disputed, dog_id)
  }

  prove every told in traits {
    told.hides_nothing(rows.colors, rows.records, unused.set_aside, dog_id)
  } by {
    self_parents_and_puppies_are_warned_of(told, relatives, disputed, dog_id)
    warned_report_hides_nothing(told, rows.colors, rows.records, disputed, unused.set_aside, dog_id)
  }

  Report { dog: relatives.dog(dog), traits, set_aside: take unused.set_aside }
}

fn report_on_trait(
  relatives: Family,
  disputed: Set<Int>,
  parents: [Parents],
  unused: LeftOut,
  dog_id: Int,
  about: Trait,
) -> TraitReport {
  spec colors = relatives.rows.colors
  spec trusted = facts.without(relatives.rows.records, disputed)
  proved require arrangement.are_distinct(relatives.positions, parents.size)
  proved require arrangement.are_links_of(trusted, relatives.positions, parents)
  proved require facts.agree(colors, trusted, about.id.value)
  proved require unused.is_for(relatives, disputed, dog_id)
  claim result.trait_id == about.id.value and result.name == about.name
  claim result.follows_from(colors, trusted, dog_id)
  claim result.warns_of_just(colors, to_warn_of(relatives, disputed, dog_id, about.id.value))

  (dog, trait_id) = (relatives.position_of(dog_id), about.id.value)
  findings = relatives.findings_without(disputed, trait_id)
  evidence = Evidence { parents, findings }
  conclusion = deduction.conclude(evidence, dog)
  spec arranged = Arranged {
    colors,
    records: trusted,
    positions: relatives.positions,
    trait_id,
    evidence,
  }

  prove every state: State {
    deduction.is_possible(evidence, dog, state)
      == facts.is_possible(colors, trusted, trait_id, dog_id, state)
  } by {
    arrangement.same_states_are_possible(arranged, dog_id, dog, state)
  }

  // So `explain` is never given evidence that contradicts itself.
  proof arrangement.agreement_carries_over(arranged)

  explanation = reasoning.explain(evidence, dog, conclusion.could_be)
  warnings = unused.warnings(relatives, trait_id)
  TraitReport {
    trait_id,
    name: about.name,
    verdict: conclusion.verdict,
    could_be: conclusion.could_be,
    summary: wording.summary(relatives, dog, conclusion, explanation.gaps)
      + unused.caveat(relatives, trait_id, warnings),
    reasoning: wording.sentences(relatives, explanation.steps),
    warnings,
  }
}
