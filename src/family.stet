// Arranges a family's rows as evidence about each trait, and finds the records that are in dispute.
// A family is all the dogs that are joined by parents and puppies, so no record outside it bears on
// them. The proofs start here, from `Rows`. Reading those is left to family_rows.stet.
import graph
import ./access { Author, Color, Dog, Trait }
import ./arrangement { Arranged, Positions, are_findings_of, are_links_of, is_found }
import ./deduction { Evidence, Finding, Link, Parents }
import ./doubt
import ./facts
import ./genetics { Range, State }
import ./hearsay
import ./reasoning
import ./records { Record }

pub data Rows {
  dogs: List<Dog>,
  records: List<Record>,
  traits: List<Trait>,  // Those to tell of. Records about the others can still set some aside.
  colors: List<Color>,
  authors: List<Author>,
  only_trait: Int? = none,
}
  where (every record in records { record.withdrawn_at is none })
    and (only_trait is none or (traits is [only] and only_trait == only.id.value))

pub fn Rows.color(self, id: Int) -> read Color {
  @colors.first_where(color => color.id.value == id) else panic("a foreign key keeps each color")
}

type FindingsByTrait = Map<Int, List<(Size, Finding)>>

pub type Family {
  pub readonly rows: Rows,
  order: List<Size>,  // For each position in the pedigree, which of the rows' dogs is there.
  pub readonly positions: Positions,
  pub readonly parents: List<Parents>,
  findings: FindingsByTrait,
}
  claim @order.size == @parents.size and are_positions_in(@rows.dogs, @order, @positions)

  claim every dog, own in @parents { own.come_before(dog) }

  // The pedigree and the findings say all that the records do, and nothing else.
  claim are_links_of(@rows.records, @positions, @parents)
  claim are_findings_in(@rows.colors, @rows.records, @positions, @findings)

spec fn are_positions_in(dogs: [Dog], order: [Size], positions: Positions) -> Bool {
  every id, position in positions {
    order.get(position) is some(row) and dogs.get(row) is some(dog) and dog.id.value == id
  }
}

spec fn are_findings_in(
  colors: [Color],
  records: [Record],
  positions: Positions,
  findings: FindingsByTrait,
) -> Bool {
  every trait_id: Int, dog: Size, finding: Finding {
    is_listed(findings, trait_id, dog, finding)
      == is_found(colors, records, positions, trait_id, dog, finding)
  }
}

spec fn is_listed(findings: FindingsByTrait, trait_id: Int, dog: Size, finding: Finding) -> Bool {
  findings.get(trait_id) is some(found) and found.has((dog, finding))
}

// What a record says of each trait, by the trait's id.
fn ranges_in(rows: Rows, record: Record) -> List<(Int, Range)> {
  claim every trait_id: Int, range: Range {
    result.has((trait_id, range)) == arrangement.says(rows.colors, record, trait_id, range)
  }

  match (record.trait_id, record.result, record.shows, record.color_id) {
    (some(trait_id), some(result), _, _) => [(trait_id, genetics.exactly(result))]
    (some(trait_id), _, some(shows), _) => [(trait_id, genetics.by_sight(shows))]
    (_, _, _, some(color_id)) => {
      color = rows.color(color_id)
      color.shows.map(id => (id, genetics.by_sight(true)))
        + color.lacks.map(id => (id, genetics.by_sight(false)))
    }
    else => []
  }
}

fn parents_first(rows: Rows) -> List<Size> {
  edges = rows.records.filter_map(
    record => (row_of(rows, record.dog_id), row_of(rows, try record.parent_id))
  )
  pedigree = graph.Graph.from_edges(rows.dogs.size, edges) else panic("each is one of the rows")
  order = pedigree.reverse_toposort() catch _ { panic("no dog is its own ancestor") }
  order.map(row => Size(row))
}

fn row_of(rows: Rows, dog_id: Int) -> Int {
  rows.dogs.partition_point(dog => dog.id.value < dog_id)
}

fn parents_in(records: [Record], positions: Positions, size: Size) -> List<Parents> {
  claim result.size == size and are_links_of(records, positions, result)
  claim every dog, own in result { own.come_before(dog) }

  var parents = List.filled(size, Parents {})
  for record in records {
    dog = positions[record.dog_id]
    edit own = parents[dog]
    parent = positions[record.parent_id else continue]
    if parent >= dog { panic("parents come before their puppies") }

    edit link = if record.kind == :sire { own.sire } else { own.dam }
    if link is not none { panic("the database refuses a second sire or dam") }
    link = Link { parent, record: record.id }
  }

  parents
}

fn add_findings(edit findings: FindingsByTrait, dog: Size, record: Int, ranges: [(Int, Range)]) {
  claim every id: Int, other: Size, finding: Finding {
    is_listed(findings, id, other, finding)
      == (is_listed(old findings, id, other, finding)
        or (other == dog and finding.record == record and ranges.has((id, finding.range))))
  }

  for at, (trait_id, range) in ranges {
    invariant every id: Int, other: Size, finding: Finding {
      is_listed(findings, id, other, finding)
        == (is_listed(old findings, id, other, finding)
          or (other == dog and finding.record == record and ranges[..at].has((id, finding.range))))
    }

    findings.get_or_insert(trait_id, []).push((dog, Finding { range, record }))
  }
}

fn findings_in(rows: Rows, positions: Positions) -> FindingsByTrait {
  claim are_findings_in(rows.colors, rows.records, positions, result)

  var findings = FindingsByTrait()
  for at, record in rows.records {
    invariant are_findings_in(rows.colors, rows.records[..at], positions, findings)

    add_findings(edit findings, positions[record.dog_id], record.id, ranges_in(rows, record))
  }

  findings
}

pub fn Family.new(rows: Rows) -> Family {
  claim result.rows == rows

  order = parents_first(rows)
  var positions = Positions()
  for position, row in order { positions[rows.dogs[row].id.value] = position }

  parents = parents_in(rows.records, positions, order.size)
  findings = findings_in(rows, positions)
  Family { rows, order, positions, parents, findings }
}

pub fn Family.position_of(self, dog_id: Int) -> Size { @positions[dog_id] }

pub fn Family.dog(self, position: Size) -> read Dog { @rows.dogs[@order[position]] }

pub fn Family.record(self, id: Int) -> read Record {
  @rows.records[@rows.records.partition_point(record => record.id < id)]
}

pub fn Family.author_of(self, record: Record) -> Str {
  @rows.authors.first_where(author => author.id == record.author_id)?.name
    else panic("it was read with the record")
}

// What a record says of one trait, if anything.
pub fn Family.range_in(self, record: Record, trait_id: Int) -> Range? {
  claim (result is not none) == facts.speaks_of(@rows.colors, record, trait_id)

  (_, range) = try ranges_in(@rows, record).first_where(((id, _)) => id == trait_id)
  range
}

// Whether a reply may show this record. A parent record bears on every trait.
pub fn Family.is_relevant(self, record: Record) -> Bool {
  claim result == facts.bears_on(@rows.colors, record, @rows.only_trait)

  trait_id = @rows.only_trait else return true
  record.parent_id is not none or @range_in(record, trait_id) is not none
}

fn link_without(set_aside: Set<Int>, link: Link?) -> Link? {
  if set_aside.has((try link).record) { none } else { link }
}

pub fn Family.parents_without(self, set_aside: Set<Int>) -> List<Parents> {
  claim result.size == @parents.size and arrangement.are_distinct(@positions, result.size)
  claim are_links_of(facts.without(@rows.records, set_aside), @positions, result)

  @parents.map(parents => Parents {
    sire: link_without(set_aside, parents.sire),
    dam: link_without(set_aside, parents.dam),
  })
}

// For each dog, what's been found about this trait.
pub fn Family.findings_without(self, set_aside: Set<Int>, trait_id: Int) -> List<List<Finding>> {
  spec kept = facts.without(@rows.records, set_aside)
  claim result.size == @parents.size
  claim are_findings_of(@rows.colors, kept, @positions, trait_id, result)

  var by_dog = List.filled(@parents.size, List<Finding>())
  found = @findings.get(trait_id) else []
  for at, (dog, finding) in found {
    invariant by_dog.size == @parents.size
    invariant every other: Size, done: Finding {
      (by_dog.get(other) is some(own) and own.has(done))
        == (found[..at].has((other, done)) and not set_aside.has(done.record))
    }

    if not set_aside.has(finding.record) { by_dog[dog].push(finding) }
  }

  by_dog
}

// The records that are in a contradiction about this trait.
fn Family.disputed_about(self, trait_id: Int) -> Set<Int> {
  claim facts.is_settled(@rows.colors, @rows.records, result, trait_id)
  claim if facts.agree(@rows.colors, @rows.records, trait_id) { result.is_empty() }

  findings = @findings_without(Set(), trait_id)
  evidence = Evidence { parents: @parents, findings }
  survey = hearsay.survey(evidence)
  steps = reasoning.explain_contradictions(evidence, survey, survey.contradicted)
  disputed = reasoning.records_cited(steps)
  spec arranged = Arranged {
    colors: @rows.colors,
    records: @rows.records,
    positions: @positions,
    trait_id,
    evidence,
  }

  proof {
    arrangement.settling_each_dog_is_enough(arranged, survey, disputed)
    arrangement.agreement_carries_over(arranged)
  }

  disputed
}

// The records that are in a contradiction about any trait.
pub fn Family.disputed_records(self) -> Set<Int> {
  spec colors = @rows.colors
  spec records = @rows.records

  // The rest agree with each other, and make no dog clear against one of these.
  claim every trait_id: Int { facts.is_settled(colors, records, result, trait_id) }

  // Nothing is set aside while all the records could be true.
  claim if every trait_id: Int { facts.agree(colors, records, trait_id) } { result.is_empty() }

  var disputed = Set<Int>()
  prove every id: Int {
    if not @findings.has(id) { facts.is_settled(colors, records, disputed, id) }
  } by {
    nothing_is_said(self, id)
    arrangement.silence_is_settled(colors, records, disputed, id)
  }

  for trait_id, _ in @findings {
    invariant every id: Int {
      _rest.has(id) or facts.is_settled(colors, records, disputed, id)
    }

    spec earlier = disputed
    found = @disputed_about(trait_id)
    disputed.add_all(found)
    proof facts.stays_settled(colors, records, found, disputed, trait_id)
    prove every id: Int {
      if facts.is_settled(colors, records, earlier, id) {
        facts.is_settled(colors, records, disputed, id)
      }
    } by {
      facts.stays_settled(colors, records, earlier, disputed, id)
    }
  }

  disputed
}

proof fn nothing_is_said(family: Family, trait_id: Int) {
  require not family.findings.has(trait_id)

  spec rows = family.rows
  claim every record in rows.records {
    every range: Range { not arrangement.says(rows.colors, record, trait_id, range) }
  }

  prove every record in rows.records {
    every range: Range { not arrangement.says(rows.colors, record, trait_id, range) }
  } by {
    prove not is_found(
      rows.colors,
      rows.records,
      family.positions,
      trait_id,
      family.positions[record.dog_id],
      Finding { range, record: record.id },
    )
  }
}

// Why `family_rows.records_needed` can leave a trait's records out: with them or without, it
// disputes nothing.
pub proof fn trait_without_a_copy_disputes_nothing(family: Family, trait_id: Int) {
  spec rows = family.rows

  require every color in rows.colors { not color.shows.has(trait_id) }
  require every record in rows.records {
    if record.trait_id == trait_id { record.result == :clear or record.shows == false }
  }

  claim if family.disputed_about(trait_id) returns disputed { disputed.is_empty() }

  if family.parents_without(Set()) returns parents {
    all_clear = arrangement.genes_of(family.positions, parents.map(_ => State.clear))
    prove facts.fit(rows.colors, rows.records, trait_id, all_clear)
  }
}
