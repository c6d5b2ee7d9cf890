// When some evidence says just what some records do, and why the same genes then fit both. None of
// this runs.
import ./access { Color }
import ./deduction { Evidence, Finding, Link, Mates, Parents }
import ./doubt
import ./facts { Genes }
import ./genetics { Pair, Range, State }
import ./hearsay { Survey }
import ./records { Kind, Record }

// Each dog's position in the pedigree, by its id.
pub type Positions = Map<Int, Size>

// No two dogs share a position.
pub spec fn are_distinct(positions: Positions, size: Int) -> Bool {
  every id, position in positions {
    position < size and every other, elsewhere in positions { other == id or elsewhere != position }
  }
}

// ## Parents

pub spec fn link_in(parents: Parents, kind: Kind) -> Link? {
  match kind {
    :sire => parents.sire
    :dam => parents.dam
    else => none
  }
}

pub spec fn gives_link(record: Record, positions: Positions, dog: Int, link: Link) -> Bool {
  positions.get(record.dog_id) is some(position)
    and position == dog
    and record.parent_id is some(parent_id)
    and positions.get(parent_id) == link.parent
    and link.record == record.id
}

pub spec fn has_link_for(record: Record, positions: Positions, parents: [Parents]) -> Bool {
  dog = positions.get(record.dog_id) else return false
  own = parents.get(dog) else return false
  record.parent_id is none
    or (link_in(own, record.kind) is some(link) and gives_link(record, positions, dog, link))
}

pub spec fn is_on_record(
  records: [Record],
  positions: Positions,
  dog: Int,
  kind: Kind,
  link: Link?,
) -> Bool {
  known = link else return true
  any record in records {
    record.kind == kind and gives_link(record, positions, dog, known)
  }
}

// No link is left out, and none is made up.
pub spec fn are_links_of(records: [Record], positions: Positions, parents: [Parents]) -> Bool {
  (every record in records { has_link_for(record, positions, parents) })
    and every dog, own in parents {
      is_on_record(records, positions, dog, :sire, own.sire)
        and is_on_record(records, positions, dog, :dam, own.dam)
    }
}

// ## Findings

// The record says that its dog's state for this trait is in this range.
pub spec fn says(colors: [Color], record: Record, trait_id: Int, range: Range) -> Bool {
  match record.kind {
    :test => record.trait_id == trait_id
      and record.result is some(state)
      and range == genetics.exactly(state)
    :observation => record.trait_id == trait_id
      and record.shows is some(shows)
      and range == genetics.by_sight(shows)
    :coat => {
      color = facts.coat_in(colors, record) else return false
      (range == :affected and color.shows.has(trait_id))
        or (range == :not_affected and color.lacks.has(trait_id))
    }
    :sire | :dam => false
  }
}

// The records say this of the dog at this position.
pub spec fn is_found(
  colors: [Color],
  records: [Record],
  positions: Positions,
  trait_id: Int,
  dog: Size,
  finding: Finding,
) -> Bool {
  any record in records {
    positions.get(record.dog_id) == dog
      and record.id == finding.record
      and says(colors, record, trait_id, finding.range)
  }
}

pub spec fn are_findings_of(
  colors: [Color],
  records: [Record],
  positions: Positions,
  trait_id: Int,
  findings: [List<Finding>],
) -> Bool {
  every dog: Size, finding: Finding {
    (findings.get(dog) is some(own) and own.has(finding))
      == is_found(colors, records, positions, trait_id, dog, finding)
  }
}

// ## The same genes fit both

// Some records, and their evidence on one trait.
pub spec data Arranged {
  colors: [Color],
  records: [Record],
  positions: Positions,
  trait_id: Int,
  evidence: Evidence,
}

pub spec fn Arranged.is_faithful(self) -> Bool {
  are_distinct(@positions, @evidence.parents.size)
    and are_links_of(@records, @positions, @evidence.parents)
    and are_findings_of(@colors, @records, @positions, @trait_id, @evidence.findings)
}

pub spec fn are_same(positions: Positions, world: [State], genes: Genes) -> Bool {
  every id, position in positions { world.get(position) == genes.of(id) }
}

pub proof fn genes_fit_evidence(arranged: Arranged, world: [State], genes: Genes) {
  require arranged.is_faithful(), are_same(arranged.positions, world, genes)
  require world.size == arranged.evidence.parents.size
  require facts.fit(arranged.colors, arranged.records, arranged.trait_id, genes)

  claim deduction.fits(arranged.evidence, world)
}

proof fn has_finding(arranged: Arranged, record: Record, range: Range) {
  require arranged.is_faithful(), arranged.records.has(record)
  require says(arranged.colors, record, arranged.trait_id, range)

  claim arranged.positions.get(record.dog_id) is some(dog)
    and arranged.evidence.findings.get(dog) is some(own)
    and own.has(Finding { range, record: record.id })
}

proof fn world_fits_record(
  arranged: Arranged,
  set_aside: Set<Int>,
  world: [State],
  genes: Genes,
  record: Record,
) {
  require arranged.is_faithful(), are_same(arranged.positions, world, genes)
  require doubt.fits_without(arranged.evidence, set_aside, world)
  require arranged.records.has(record), not set_aside.has(record.id)

  spec kept = facts.without(arranged.records, set_aside)
  claim facts.is_true(arranged.colors, kept, arranged.trait_id, genes, record)

  state = genes.of(record.dog_id)
  Arranged { colors, records, positions, trait_id, evidence } = arranged
  prove has_link_for(record, positions, evidence.parents)
  if positions.get(record.dog_id) is some(dog) {
    prove every range: Range {
      if says(colors, record, trait_id, range) { range.allows(state) }
    } by {
      has_finding(arranged, record, range)
    }
  }
}

pub proof fn world_fits_records(
  arranged: Arranged,
  set_aside: Set<Int>,
  world: [State],
  genes: Genes,
) {
  require arranged.is_faithful(), are_same(arranged.positions, world, genes)
  require doubt.fits_without(arranged.evidence, set_aside, world)

  spec kept = facts.without(arranged.records, set_aside)
  claim facts.fit(arranged.colors, kept, arranged.trait_id, genes)

  prove every record in kept {
    facts.is_true(arranged.colors, kept, arranged.trait_id, genes, record)
  } by {
    world_fits_record(arranged, set_aside, world, genes, record)
  }
}

// ## From positions to ids, and back

spec fn states_by_id(
  entries: [MapEntry<Int, Size>],
  positions: Positions,
  world: [State],
) -> SpecMap<Int, State> {
  claim every entry in entries {
    result.get(entry.key) == (world.get(positions.get(entry.key) else 0) else :carrier)
  }

  last = entries.last() else return SpecMap<Int, State>()
  states_by_id(entries[..entries.size - 1], positions, world)
    .with_entry(last.key, world.get(positions.get(last.key) else 0) else :carrier)
}

pub spec fn genes_of(positions: Positions, world: [State]) -> Genes {
  opaque

  claim if are_distinct(positions, world.size) { are_same(positions, world, result) }

  Genes { states: states_by_id(positions.entry_list(), positions, world) }
}

pub spec fn world_of(positions: Positions, size: Size, genes: Genes) -> [State] {
  opaque

  claim result.size == size
  claim if are_distinct(positions, size) { are_same(positions, result, genes) }

  range_list(0, size).map(
    dog => genes.of(positions.entry_list().first_where(entry => entry.value == dog)?.key else 0)
  )
}

pub proof fn same_states_are_possible(arranged: Arranged, dog_id: Int, dog: Size, state: State) {
  require arranged.is_faithful(), arranged.positions.get(dog_id) == dog

  claim deduction.is_possible(arranged.evidence, dog, state)
    == facts.is_possible(arranged.colors, arranged.records, arranged.trait_id, dog_id, state)

  Arranged { colors, records, positions, trait_id, evidence } = arranged
  prove every genes: Genes {
    if facts.fit(colors, records, trait_id, genes) and genes.of(dog_id) == state {
      deduction.is_possible(evidence, dog, state)
    }
  } by {
    world = world_of(positions, evidence.parents.size, genes)
    genes_fit_evidence(arranged, world, genes)
  }

  prove every world: List<State> {
    if deduction.fits(evidence, world) and world.get(dog) == state {
      facts.is_possible(colors, records, trait_id, dog_id, state)
    }
  } by {
    genes = genes_of(positions, world)
    world_fits_records(arranged, Set(), world, genes)
  }
}

pub proof fn same_pairs_are_possible(
  arranged: Arranged,
  sire_id: Int,
  dam_id: Int,
  mates: Mates,
  pair: Pair,
) {
  require arranged.is_faithful()
  require arranged.positions.get(sire_id) == mates.sire, arranged.positions.get(dam_id) == mates.dam

  claim deduction.is_possible_pair(arranged.evidence, mates, pair) == facts.is_possible_pair(
    arranged.colors, arranged.records, arranged.trait_id, sire_id, dam_id, pair,
  )

  Arranged { colors, records, positions, trait_id, evidence } = arranged
  prove every genes: Genes {
    if facts.fit(colors, records, trait_id, genes)
        and genes.of(sire_id) == pair.sire
        and genes.of(dam_id) == pair.dam {
      deduction.is_possible_pair(evidence, mates, pair)
    }
  } by {
    world = world_of(positions, evidence.parents.size, genes)
    genes_fit_evidence(arranged, world, genes)
  }

  prove every world: List<State> {
    if deduction.fits(evidence, world)
        and world.get(mates.sire) == pair.sire
        and world.get(mates.dam) == pair.dam {
      facts.is_possible_pair(colors, records, trait_id, sire_id, dam_id, pair)
    }
  } by {
    genes = genes_of(positions, world)
    world_fits_records(arranged, Set(), world, genes)
  }
}

// ## Setting records aside

proof fn world_heeds_record(arranged: Arranged, world: [State], genes: Genes, record: Record) {
  require arranged.is_faithful(), are_same(arranged.positions, world, genes)
  require every dog in 0..arranged.evidence.parents.size {
    doubt.heeds_findings(arranged.evidence, world, dog)
      and doubt.heeds_parents(arranged.evidence, world, dog)
  }

  require arranged.records.has(record)

  claim facts.heeds(arranged.colors, arranged.records, arranged.trait_id, genes, record)

  Arranged { colors, records, positions, trait_id, evidence } = arranged
  if positions.get(record.dog_id) is some(dog) {
    prove every range: Range {
      if says(colors, record, trait_id, range) {
        evidence.findings[dog].has(Finding { range, record: record.id })
      }
    }
  }
}

pub proof fn settling_each_dog_is_enough(arranged: Arranged, survey: Survey, set_aside: Set<Int>) {
  require arranged.is_faithful(), hearsay.is_survey_of(arranged.evidence, survey)
  require every dog in survey.contradicted {
    doubt.settles(arranged.evidence, survey.said, set_aside, dog)
  }

  claim facts.is_settled(arranged.colors, arranged.records, set_aside, arranged.trait_id)

  Arranged { colors, records, positions, trait_id, evidence } = arranged
  world = doubt.wary_world(evidence, survey.said, set_aside)
  genes = genes_of(positions, world)
  doubt.wary_world_fits(evidence, survey, set_aside)
  world_fits_records(arranged, set_aside, world, genes)
  prove every record in records { facts.heeds(colors, records, trait_id, genes, record) } by {
    world_heeds_record(arranged, world, genes, record)
  }
}

// Where nothing has been found, every dog could be a carrier.
pub proof fn silence_is_settled(
  colors: [Color],
  records: [Record],
  set_aside: Set<Int>,
  trait_id: Int,
) {
  require every record in records {
    every range: Range { not says(colors, record, trait_id, range) }
  }

  claim facts.is_settled(colors, records, set_aside, trait_id)

  prove facts.settle(colors, records, set_aside, trait_id, Genes { states: SpecMap<Int, State>() })
}

pub proof fn agreement_carries_over(arranged: Arranged) {
  require arranged.is_faithful()

  claim if facts.agree(arranged.colors, arranged.records, arranged.trait_id) {
    any world: List<State> { deduction.fits(arranged.evidence, world) }
  }

  prove every genes: Genes {
    if facts.fit(arranged.colors, arranged.records, arranged.trait_id, genes) {
      any world: List<State> { deduction.fits(arranged.evidence, world) }
    }
  } by {
    genes_fit_evidence(
      arranged,
      world_of(arranged.positions, arranged.evidence.parents.size, genes),
      genes,
    )
  }
}
