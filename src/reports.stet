// What a family is told about a dog. It's worked out afresh from the standing records each time.
part across_reports

import json { Json }
import server/http { Anyone }
import server/verbs { Verbs }
import ./access { Bearer, Color, Dog, Trait }
import ./arrangement { Arranged }
import ./deduction { Evidence, Parents, Verdict }
import ./facts { Genes }
import ./family { Family }
import ./genetics { State }
import ./inputs { Focus }
import ./records { Record }
import ./reasoning
import ./wording { Sentence }

pub fn add_routes(edit router: http.Router<Bearer>) {
  router.read("GET /dogs/:id/traits", show_report)
}

pub data TraitReport {
  trait_id: Int,
  name: Text,
  verdict: Verdict,
  could_be: List<State>,
  summary: Text,
  reasoning: List<Sentence>,
  warnings: List<Sentence>,
}

pub data Report is Json { dog: Dog, traits: List<TraitReport>, set_aside: List<Record> }

fn show_report(_: Anyone, request: http.Request, id: Int, focus: Focus) -> Report {
  family.study_dog(request, id, relatives => report_on(relatives, id), only_trait: focus.trait_id)
}

// It lists just the states that these records leave open, and gives a verdict if only one is left.
spec fn TraitReport.follows_from(self, colors: [Color], records: [Record], dog_id: Int) -> Bool {
  (every state: State {
    @could_be.has(state) == facts.is_possible(colors, records, @trait_id, dog_id, state)
  })
    and (@verdict == :clear) == @leaves_only(:clear)
    and (@verdict == :carrier) == @leaves_only(:carrier)
    and (@verdict == :affected) == @leaves_only(:affected)
}

spec fn TraitReport.leaves_only(self, state: State) -> Bool {
  every other: State { @could_be.has(other) == (other == state) }
}

// Either may be the parent.
pub spec fn are_parent_and_puppy(records: [Record], one: Int, other: Int) -> Bool {
  any link in records {
    (link.parent_id == one and link.dog_id == other)
      or (link.parent_id == other and link.dog_id == one)
  }
}

// This judges a report by all the standing records, without asking which were set aside.
spec fn TraitReport.does_no_harm(self, colors: [Color], records: [Record], dog_id: Int) -> Bool {
  // It always leaves some state, and if the records are true, it never rules out the true one.
  not @could_be.is_empty()
    and (every genes: Genes {
      if facts.fit(colors, records, @trait_id, genes) { @could_be.has(genes.of(dog_id)) }
    })
    and if @verdict == :clear {
      every record in records {
        // No record says that the dog has a copy, or that a parent or a puppy of its has two.
        (if record.dog_id == dog_id { facts.allows(colors, record, @trait_id, :clear) })
          and if are_parent_and_puppy(records, dog_id, record.dog_id) {
            not facts.says_affected(colors, record, @trait_id)
          }
      }
    }
}

proof fn exact_report_does_no_harm(
  told: TraitReport,
  colors: [Color],
  records: [Record],
  disputed: Set<Int>,
  dog_id: Int,
) {
  require facts.is_settled(colors, records, disputed, told.trait_id)
  require told.follows_from(colors, facts.without(records, disputed), dog_id)

  claim told.does_no_harm(colors, records, dog_id)

  facts.fewer_records_fit(colors, records, facts.without(records, disputed), told.trait_id)
}

// The record is about the dog, or a parent or a puppy of its.
spec fn is_close(records: [Record], dog_id: Int, record: Record) -> Bool {
  record.dog_id == dog_id or are_parent_and_puppy(records, dog_id, record.dog_id)
}

spec fn close_among(records: [Record], disputed: Set<Int>, dog_id: Int) -> [Record] {
  records.filter(record => disputed.has(record.id) and is_close(records, dog_id, record))
}

// `dog` is the ancestor itself, or one of its descendants.
spec fn descends_from(parents: [Parents], dog: Int, ancestor: Int) -> Bool {
  decreases max(dog, 0)

  own = parents.get(dog) else return false
  dog == ancestor
    or (own.sire is some(sire)
      and sire.parent < dog
      and descends_from(parents, sire.parent, ancestor))
    or (own.dam is some(dam) and dam.parent < dog and descends_from(parents, dam.parent, ancestor))
}

spec fn is_descendant(relatives: Family, dog_id: Int, other_id: Int) -> Bool {
  dog = relatives.positions.get(dog_id) else return false
  other = relatives.positions.get(other_id) else return false
  descends_from(relatives.parents, other, dog)
}

spec fn close_or_below(relatives: Family, disputed: Set<Int>, dog_id: Int) -> [Record] {
  records = relatives.rows.records
  records.filter(
    record => disputed.has(record.id)
      and (is_close(records, dog_id, record) or is_descendant(relatives, dog_id, record.dog_id))
  )
}

// Warnings reach past the dog's puppies only if one of its own records is warned of.
spec fn in_reach(relatives: Family, disputed: Set<Int>, dog_id: Int, trait_id: Int) -> [Record] {
  rows = relatives.rows
  is_doubted = any record in rows.records {
    disputed.has(record.id)
      and record.dog_id == dog_id
      and facts.speaks_of(rows.colors, record, trait_id)
  }

  if is_doubted {
    close_or_below(relatives, disputed, dog_id)
  } else {
    close_among(rows.records, disputed, dog_id)
  }
}

// It has one warning for each of these records that speaks of its trait, in order, and no others.
spec fn TraitReport.warns_of_just(self, colors: [Color], records: [Record]) -> Bool {
  wanted = records.filter(record => facts.speaks_of(colors, record, @trait_id))
  @warnings.size == wanted.size and every i, record in wanted {
    @warnings[i].dog_id == record.dog_id and @warnings[i].record_ids == [record.id]
  }
}

spec fn TraitReport.warns_of(self, record: Record) -> Bool {
  any warning in @warnings { warning.record_ids == [record.id] }
}

// This doesn't ask which records are disputed. A report that doesn't warn of a record lists no
// state that it rules out for its own dog. Nor could the dog be clear if the record says that a
// parent or a puppy is affected, unless the link between them is shown as set aside.
spec fn TraitReport.hides_nothing(
  self,
  colors: [Color],
  records: [Record],
  set_aside: [Record],
  dog_id: Int,
) -> Bool {
  every record in records {
    is_against_own = record.dog_id == dog_id
      and any state in @could_be { not facts.allows(colors, record, @trait_id, state) }
    is_against_kin = @could_be.has(:clear)
      and facts.says_affected(colors, record, @trait_id)
      and are_parent_and_puppy(records, dog_id, record.dog_id)
      and not are_parent_and_puppy(set_aside, dog_id, record.dog_id)
    if is_against_own or is_against_kin { @warns_of(record) }
  }
}

spec fn TraitReport.warns_of_each(self, colors: [Color], records: [Record]) -> Bool {
  every record in records {
    if facts.speaks_of(colors, record, @trait_id) { @warns_of(record) }
  }
}

proof fn close_records_are_warned_of(
  told: TraitReport,
  relatives: Family,
  disputed: Set<Int>,
  dog_id: Int,
) {
  spec rows = relatives.rows
  spec reached = in_reach(relatives, disputed, dog_id, told.trait_id)

  require told.warns_of_just(rows.colors, reached)

  claim told.warns_of_each(rows.colors, close_among(rows.records, disputed, dog_id))

  prove told.warns_of_each(rows.colors, reached)
}

// `set_aside` has each disputed parent record that names the dog.
spec fn has_own_links(
  set_aside: [Record],
  records: [Record],
  disputed: Set<Int>,
  dog_id: Int,
) -> Bool {
  every record in records {
    is_own_link =
      record.parent_id is some(parent_id) and (record.dog_id == dog_id or parent_id == dog_id)
    if disputed.has(record.id) and is_own_link { set_aside.has(record) }
  }
}

proof fn warned_report_hides_nothing(
  told: TraitReport,
  colors: [Color],
  records: [Record],
  disputed: Set<Int>,
  set_aside: [Record],
  dog_id: Int,
) {
  require told.follows_from(colors, facts.without(records, disputed), dog_id)
  require told.warns_of_each(colors, close_among(records, disputed, dog_id))
  require has_own_links(set_aside, records, disputed, dog_id)

  claim told.hides_nothing(colors, records, set_aside, dog_id)
}

pub fn report_on(relatives: Family, dog_id: Int) -> Report {
  spec rows = relatives.rows
  claim result.dog.id.value == dog_id
  claim result.traits.size == rows.traits.size and every i, told in result.traits {
    told.trait_id == rows.traits[i].id.value and told.name == rows.traits[i].name
  }

  // Each verdict is exactly what follows from the records that aren't in dispute.
  claim relatives.disputed_records() returns _
  claim every told in result.traits {
    told.follows_from(
      rows.colors,
      facts.without(rows.records, relatives.disputed_records()),
      dog_id,
    )
  }

  claim every told in result.traits { told.does_no_harm(rows.colors, rows.records, dog_id) }

  claim every told in result.traits {
    told.warns_of_just(
      rows.colors,
      in_reach(relatives, relatives.disputed_records(), dog_id, told.trait_id),
    )
  }

  claim every told in result.traits {
    told.hides_nothing(rows.colors, rows.records, result.set_aside, dog_id)
  }

  // `set_aside` has just those of the disputed records that are near the dog, and bear on what
  // was asked.
  claim every record: Record {
    result.set_aside.has(record)
      == (rows.records.has(record)
        and relatives.disputed_records().has(record.id)
        and is_near(relatives, dog_id, record)
        and facts.bears_on(rows.colors, record, rows.only_trait))
  }

  claim if rows.only_trait is some(asked) {
    result.traits.size == 1
      and result.traits[0].trait_id == asked
      and every record in result.set_aside {
        not facts.is_beside_the_point(rows.colors, record, asked)
      }
  }

  dog = relatives.position_of(dog_id)
  disputed = relatives.disputed_records()
  parents = relatives.parents_without(disputed)
  left_out = LeftOut(relatives, dog_id, disputed)
  traits = relatives.rows.traits.map(
    each => report_on_trait(relatives, disputed, parents, left_out, dog_id, each)
  )
  prove every told in traits { told.does_no_harm(rows.colors, rows.records, dog_id) } by {
    exact_report_does_no_harm(told, rows.colors, rows.records, disputed, dog_id)
  }

  prove every told in traits {
    told.hides_nothing(rows.colors, rows.records, left_out.set_aside, dog_id)
  } by {
    close_records_are_warned_of(told, relatives, disputed, dog_id)
    warned_report_hides_nothing(
      told, rows.colors, rows.records, disputed, left_out.set_aside, dog_id,
    )
  }

  Report { dog: relatives.dog(dog), traits, set_aside: take left_out.set_aside }
}

// The disputed records that a dog's report lists, and those that it may warn of.
pub data LeftOut { set_aside: List<Record>, close: List<Record>, close_or_below: List<Record> }

pub fn LeftOut.new(relatives: Family, dog_id: Int, disputed: Set<Int>) -> LeftOut {
  spec rows = relatives.rows
  claim result.close == close_among(rows.records, disputed, dog_id)
  claim result.close_or_below == close_or_below(relatives, disputed, dog_id)
  claim every record: Record {
    result.set_aside.has(record)
      == (rows.records.has(record)
        and disputed.has(record.id)
        and is_near(relatives, dog_id, record)
        and facts.bears_on(rows.colors, record, rows.only_trait))
  }

  claim has_own_links(result.set_aside, rows.records, disputed, dog_id)

  LeftOut {
    set_aside: disputed_near(relatives, dog_id, disputed),
    close: disputed_close(relatives, dog_id, disputed),
    close_or_below: disputed_close_or_below(relatives, dog_id, disputed),
  }
}

// Whether one of the dog's own records about this trait is in dispute.
fn LeftOut.doubts_own(self, relatives: Family, dog_id: Int, trait_id: Int) -> Bool {
  @close.any(record => record.dog_id == dog_id and relatives.range_in(record, trait_id) is not none)
}

pub fn LeftOut.warnings(self, relatives: Family, dog_id: Int, trait_id: Int) -> List<Sentence> {
  dog = relatives.position_of(dog_id)
  records = if @doubts_own(relatives, dog_id, trait_id) { @close_or_below[..] } else { @close[..] }
  records
    .filter(record => relatives.range_in(record, trait_id) is not none)
    .map(record => wording.warning(relatives, dog, trait_id, record))
}

fn report_on_trait(
  relatives: Family,
  disputed: Set<Int>,
  parents: [Parents],
  left_out: LeftOut,
  dog_id: Int,
  about: Trait,
) -> TraitReport {
  spec colors = relatives.rows.colors
  spec trusted = facts.without(relatives.rows.records, disputed)
  proved require arrangement.are_distinct(relatives.positions, parents.size)
  proved require arrangement.are_links_of(trusted, relatives.positions, parents)
  proved require facts.agree(colors, trusted, about.id.value)
  proved require left_out.close == close_among(relatives.rows.records, disputed, dog_id)
  proved require left_out.close_or_below == close_or_below(relatives, disputed, dog_id)
  claim result.trait_id == about.id.value and result.name == about.name
  claim result.follows_from(colors, trusted, dog_id)
  claim result.warns_of_just(colors, in_reach(relatives, disputed, dog_id, about.id.value))

  (dog, trait_id) = (relatives.position_of(dog_id), about.id.value)
  findings = relatives.findings_without(disputed, trait_id)
  evidence = Evidence { parents, findings }
  conclusion = deduction.conclude(evidence, dog)
  spec arranged = Arranged {
    colors,
    records: trusted,
    positions: relatives.positions,
    trait_id,
    evidence,
  }

  prove every state: State {
    deduction.is_possible(evidence, dog, state)
      == facts.is_possible(colors, trusted, trait_id, dog_id, state)
  } by {
    arrangement.same_states_are_possible(arranged, dog_id, dog, state)
  }

  // So `explain` is never given evidence that contradicts itself.
  proof arrangement.agreement_carries_over(arranged)

  warnings = left_out.warnings(relatives, dog_id, trait_id)
  carrying = deduction.carrying_parents(evidence, dog, conclusion.could_be)

  // The summary leaves out the warnings about descendants, since a stud may have hundreds.
  TraitReport {
    trait_id,
    name: about.name,
    verdict: conclusion.verdict,
    could_be: conclusion.could_be,
    summary: wording.summary(relatives, evidence, dog, conclusion, carrying) + wording.caveat(
      relatives,
      trait_id,
      left_out.set_aside,
      warnings,
      id => relatives.kin_of(dog, id) is some(:itself | :sire | :dam),
    ),
    reasoning: wording.sentences(
      relatives,
      reasoning.explain_with_parents(evidence, dog, carrying),
    ),
    warnings,
  }
}

spec fn is_parent(parents: Parents, dog: Int) -> Bool {
  (parents.sire is some(sire) and sire.parent == dog)
    or (parents.dam is some(dam) and dam.parent == dog)
}

// `other` is the dog itself, or one of its ancestors.
spec fn is_in_line(parents: [Parents], dog: Int, other: Int) -> Bool {
  decreases max(dog - other, 0)

  other == dog or any puppy in other + 1..dog + 1 {
    parents.get(puppy) is some(own) and is_parent(own, other) and is_in_line(parents, dog, puppy)
  }
}

// For each position, whether it's the dog's or an ancestor's.
fn line_of(relatives: Family, dog: Size) -> List<Bool> {
  spec parents = relatives.parents
  claim every other, is_in in result { is_in == is_in_line(parents, dog, other) }

  var line = List.filled(relatives.parents.size, false)
  line[dog] = true
  for each in reverse 0..dog + 1 {
    invariant every other, is_in in line {
      is_in
        == (other == dog or any puppy in each..dog + 1 {
          is_parent(parents[puppy], other) and is_in_line(parents, dog, puppy)
        })
    }

    // Its puppies all come later, so they've all been looked at.
    prove line[each] == is_in_line(parents, dog, each)

    if not line[each] { continue }
    if relatives.parents[each].sire is some(sire) { line[sire.parent] = true }
    if relatives.parents[each].dam is some(dam) { line[dam.parent] = true }
  }

  line
}

// The record names this dog, or is about one of its ancestors.
spec fn is_near(relatives: Family, dog_id: Int, record: Record) -> Bool {
  dog = relatives.positions.get(dog_id) else return false
  about = relatives.positions.get(record.dog_id) else return false
  record.parent_id == dog_id or is_in_line(relatives.parents, dog, about)
}

fn disputed_near(relatives: Family, dog_id: Int, disputed: Set<Int>) -> List<Record> {
  claim result == relatives.rows.records.filter(
    record => disputed.has(record.id)
      and is_near(relatives, dog_id, record)
      and facts.bears_on(relatives.rows.colors, record, relatives.rows.only_trait)
  )

  line = line_of(relatives, relatives.position_of(dog_id))
  relatives.rows.records.filter(
    record => disputed.has(record.id)
      and (line[relatives.position_of(record.dog_id)] or record.parent_id == dog_id)
      and relatives.is_relevant(record)
  )
}

fn disputed_close(relatives: Family, dog_id: Int, disputed: Set<Int>) -> List<Record> {
  claim result == close_among(relatives.rows.records, disputed, dog_id)

  dog = relatives.position_of(dog_id)
  prove every record in relatives.rows.records {
    (relatives.kin_of(dog, record.dog_id) is not none)
      == is_close(relatives.rows.records, dog_id, record)
  }

  relatives.rows.records.filter(
    record => disputed.has(record.id) and relatives.kin_of(dog, record.dog_id) is not none
  )
}

// For each position, whether it's the dog's or a descendant's.
fn progeny_of(relatives: Family, dog: Size) -> List<Bool> {
  claim result.size == relatives.parents.size
  claim every other, is_in in result { is_in == descends_from(relatives.parents, other, dog) }

  var progeny = List<Bool>()
  for each, own in relatives.parents {
    is_by_sire = own.sire is some(sire) and progeny[sire.parent]
    is_by_dam = own.dam is some(dam) and progeny[dam.parent]
    progeny.push(each == dog or is_by_sire or is_by_dam)
  }

  progeny
}

fn disputed_close_or_below(relatives: Family, dog_id: Int, disputed: Set<Int>) -> List<Record> {
  claim result == close_or_below(relatives, disputed, dog_id)

  dog = relatives.position_of(dog_id)
  prove every record in relatives.rows.records {
    (relatives.kin_of(dog, record.dog_id) is not none)
      == is_close(relatives.rows.records, dog_id, record)
  }

  progeny = progeny_of(relatives, dog)
  relatives.rows.records.filter(
    record => disputed.has(record.id)
      and (progeny[relatives.position_of(record.dog_id)]
        or relatives.kin_of(dog, record.dog_id) is not none)
  )
}
