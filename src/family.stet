// Reads a family from the database, and arranges its records as evidence about each trait. A family
// is all the dogs that are joined by parents and puppies, so no record outside it bears on them.
import error
import graph
import semaphore
import sql
import tasks
import server/db { Tx }
import server/http
import ./access { Author, Color, Dog, Trait }
import ./arrangement { Arranged, Positions, are_findings_of, are_links_of, is_found }
import ./catalog
import ./deduction { Evidence, Finding, Link, Parents }
import ./doubt
import ./facts
import ./genetics { Range, State }
import ./hearsay
import ./reasoning
import ./records { Record }

pub data Rows {
  dogs: List<Dog>,
  records: List<Record>,
  traits: List<Trait>,  // Those to tell of. Records about the others can still set some aside.
  colors: List<Color>,
  authors: List<Author>,
  only_trait: Int? = none,
}
  where (every record in records { record.withdrawn_at is none })
    and (only_trait is none or (traits is [only] and only_trait == only.id.value))

pub fn Rows.color(self, id: Int) -> read Color {
  @colors.first_where(color => color.id.value == id) else panic("a foreign key keeps each color")
}

// The standing records that a reply about these dogs needs. Another trait matters only through the
// parent records and coats that it puts in dispute. If no color shows it, and no record says that
// one of them has a copy, they could all be clear. So its tests and observations needn't be read.
fn records_needed(edit tx: Tx, dog_ids: [Int], only_trait: Int?) -> sql.Rows<access.Records> {
  standing = access.standing_records().where("dog_id = any({dog_ids})")
  asked = only_trait else return standing

  trait_ids = tx.all<Int>("""
    select id from (
      select unnest(shows) as id from {access.colors()}
      union select trait_id from {standing} where result <> 'clear' or shows) needed
    where id is not null
    """)
  standing.where("trait_id is null or trait_id = {asked} or trait_id = any({trait_ids})")
}

// Postgres plans by statistics that an import leaves far behind, and may keep a plan that it made
// for a few rows. So for the rest of the transaction, it has to use an index wherever it can, and
// plan each statement for its own list of ids. That makes its estimates so high that it would
// compile each statement too.
fn plan_for_any_size(edit tx: Tx) {
  _ = tx.one<Text>("""
    select set_config('enable_seqscan', 'off', true)
      || set_config('plan_cache_mode', 'force_custom_plan', true)
      || set_config('jit', 'off', true)
    """)
}

// Each lookup runs once for each dog, so it must never scan a whole index. Its conditions only fit
// indexes that begin with the column that it looks up, and `offset 0` keeps the others out of it.
fn ids_in_families(edit tx: Tx, dog_ids: [Int]) -> List<Int> {
  records = access.records()
  tx.all<Int>("""
    with recursive family (id) as (
      select unnest({dog_ids}::bigint[])
      union
      select relative.id from family, lateral (
        select parent_id as id, withdrawn_at from {records}
        where dog_id = family.id and kind in ('sire', 'dam')
        union all
        select dog_id, withdrawn_at from {records} where parent_id = family.id
        offset 0) relative
      where relative.withdrawn_at is null)
    select id from family where id is not null
    """)
}

fn traits_asked(edit tx: Tx, only_trait: Int?) -> List<Trait> {
  match only_trait {
    some(id) => [catalog.named_trait(edit tx, id)]
    none => tx.all<Trait>("select * from {access.traits()} order by id")
  }
}

// The families of these dogs, with the records that haven't been withdrawn.
fn read(edit tx: Tx, dog_ids: [Int], only_trait: Int?) -> Rows {
  traits = traits_asked(edit tx, only_trait)
  plan_for_any_size(edit tx)
  ids = ids_in_families(edit tx, dog_ids)
  read_whole(edit tx, ids, traits, only_trait)
}

// `ids` has to have every dog in each of its families.
fn read_whole(edit tx: Tx, ids: [Int], take traits: List<Trait>, only_trait: Int?) -> Rows {
  needed = records_needed(edit tx, ids, only_trait)

  // With `order by id`, Postgres may go through the whole table to save itself the sort.
  var found = tx.all<Record>("select * from {needed}")
  found.sort_by_int(record => record.id)
  author_ids = Set.of(found.map(record => record.author_id)).keys()

  // allow(slow-guard): no proof can see that the query left out the withdrawn records.
  Rows {
    dogs: tx.all<Dog>("select * from {access.dogs()} where id = any({ids}) order by id"),
    records: found,
    traits,
    colors: tx.all<Color>("select * from {access.colors()}"),
    authors: tx.all<Author>("select * from {access.authors()} where id = any({author_ids})"),
    only_trait,
  }
}

data Tally is sql.Row { dog_id: Int, records: Int, sire_id: Int?, dam_id: Int? }

// Splits the families of these dogs into batches of at most `most` dogs and records. A family is
// never split, so a larger one is a batch by itself.
fn batches_of(edit tx: Tx, dog_ids: [Int], most: Int) -> List<List<Int>> {
  plan_for_any_size(edit tx)
  ids = ids_in_families(edit tx, dog_ids).sorted()
  tallies = tx.all<Tally>("""
    select dog_id, count(*) as records,
      max(parent_id) filter (where kind = 'sire') as sire_id,
      max(parent_id) filter (where kind = 'dam') as dam_id
    from {access.standing_records()} where dog_id = any({ids}) group by dog_id
    """)

  var weights = List.filled(ids.size, 1), edges = List<(Int, Int)>()
  for tally in tallies {
    dog = ids.partition_point(id => id < tally.dog_id)
    weights[dog] += tally.records
    for parent_id in [tally.sire_id, tally.dam_id] {
      if parent_id is some(known) { edges.push((dog, ids.partition_point(id => id < known))) }
    }
  }

  pedigree = graph.Graph.from_edges(ids.size, edges) else panic("each is one of the ids")
  var batches = List<List<Int>>(), room = 0
  for members in pedigree.connected_components().to_lists() {
    weight = members.sum(dog => weights[dog])
    if weight > room {
      batches.push([])
      room = most
    }

    batches[batches.size - 1].extend(members.map(dog => ids[dog]))
    room -= weight
  }

  batches
}

// A family can be a whole breed. So only a few are worked on at once, which bounds the memory that
// they take, and leaves the database's other connections for the rest of the routes.
pub locked port Turns = semaphore.Semaphore

pub const max_at_once = 4

// For the routes that call `study`.
pub const route_options = http.Options { cpu: 5s, memory: 512 << 20, slow: :finish }

fn in_turn<R>(work: fn() -> R fails error.Error) -> R {
  semaphore.with_permit(Turns, 20s, work) catch tasks.CancelReason(_) {
    fail error.with_retry_after(error.unavailable("Too many reports are waiting."), 10s)
  }
}

// Reads the families of the dogs that `choose` returns, as they are at one moment, for `work`.
// An unknown `only_trait` is refused, unless `choose` refuses first.
pub fn study<R: Copy + Owned>(
  request: http.Request,
  choose: fn(edit Tx) -> List<Int> fails error.Error,
  work: pure fn(Family) -> R,
  only_trait: Int? = none,
) -> R {
  in_turn(() => {
    rows = db.snapshot(tx => read(edit tx, choose(edit tx), only_trait))
    request.compute(() => work(Family(rows)))
  })
}

// This many take about a tenth of a request's memory.
const rows_in_a_batch = 100_000

// Like `study`, for dogs in any number of families. `work` is given a few whole families at a time,
// all as they were at one moment, and what it has made of those before.
pub fn study_in_batches<R: Copy + Owned>(
  request: http.Request,
  choose: fn(edit Tx) -> List<Int> fails error.Error,
  take start: R,
  work: pure fn(Family, R) -> R,
) -> R {
  var made = start
  in_turn(() => db.long_snapshot(edit made, (tx, so_far) => {
    traits = traits_asked(edit tx, none)
    for ids in batches_of(edit tx, choose(edit tx), rows_in_a_batch) {
      rows = read_whole(edit tx, ids, traits, none)
      so_far = request.compute(() => work(Family(rows), so_far))
    }
  }))

  made
}

pub fn study_dog<R: Copy + Owned>(
  request: http.Request,
  id: Int,
  work: pure fn(Family) -> R,
  only_trait: Int? = none,
) -> R {
  study(request, tx => [error.found(tx.find<Dog>(access.dogs(), id)).id.value], work, only_trait)
}

type FindingsByTrait = Map<Int, List<(Size, Finding)>>

pub type Family {
  pub readonly rows: Rows,
  order: List<Size>,  // For each position in the pedigree, which of the rows' dogs is there.
  pub readonly positions: Positions,
  pub readonly parents: List<Parents>,
  findings: FindingsByTrait,
}
  claim @order.size == @parents.size and are_positions_in(@rows.dogs, @order, @positions)

  claim every dog, own in @parents { own.come_before(dog) }

  // The pedigree and the findings say all that the records do, and nothing else.
  claim are_links_of(@rows.records, @positions, @parents)
  claim are_findings_in(@rows.colors, @rows.records, @positions, @findings)

spec fn are_positions_in(dogs: [Dog], order: [Size], positions: Positions) -> Bool {
  every id, position in positions {
    order.get(position) is some(row) and dogs.get(row) is some(dog) and dog.id.value == id
  }
}

spec fn are_findings_in(
  colors: [Color],
  records: [Record],
  positions: Positions,
  findings: FindingsByTrait,
) -> Bool {
  every trait_id: Int, dog: Size, finding: Finding {
    is_listed(findings, trait_id, dog, finding)
      == is_found(colors, records, positions, trait_id, dog, finding)
  }
}

spec fn is_listed(findings: FindingsByTrait, trait_id: Int, dog: Size, finding: Finding) -> Bool {
  findings.get(trait_id) is some(found) and found.has((dog, finding))
}

// What a record says of each trait, by the trait's id.
fn ranges_in(rows: Rows, record: Record) -> List<(Int, Range)> {
  claim every trait_id: Int, range: Range {
    result.has((trait_id, range)) == arrangement.says(rows.colors, record, trait_id, range)
  }

  match (record.trait_id, record.result, record.shows, record.color_id) {
    (some(trait_id), some(result), _, _) => [(trait_id, genetics.exactly(result))]
    (some(trait_id), _, some(shows), _) => [(trait_id, genetics.by_sight(shows))]
    (_, _, _, some(color_id)) => {
      color = rows.color(color_id)
      color.shows.map(id => (id, genetics.by_sight(true)))
        + color.lacks.map(id => (id, genetics.by_sight(false)))
    }
    else => []
  }
}

fn parents_first(rows: Rows) -> List<Size> {
  edges = rows.records.filter_map(
    record => (row_of(rows, record.dog_id), row_of(rows, try record.parent_id))
  )
  pedigree = graph.Graph.from_edges(rows.dogs.size, edges) else panic("each is one of the rows")
  order = pedigree.reverse_toposort() catch _ { panic("no dog is its own ancestor") }
  order.map(row => Size(row))
}

fn row_of(rows: Rows, dog_id: Int) -> Int {
  rows.dogs.partition_point(dog => dog.id.value < dog_id)
}

fn parents_in(records: [Record], positions: Positions, size: Size) -> List<Parents> {
  claim result.size == size and are_links_of(records, positions, result)
  claim every dog, own in result { own.come_before(dog) }

  var parents = List.filled(size, Parents {})
  for record in records {
    dog = positions[record.dog_id]
    edit own = parents[dog]
    parent = positions[record.parent_id else continue]
    if parent >= dog { panic("parents come before their puppies") }

    edit link = if record.kind == :sire { own.sire } else { own.dam }
    if link is not none { panic("the database refuses a second sire or dam") }
    link = Link { parent, record: record.id }
  }

  parents
}

fn add_findings(edit findings: FindingsByTrait, dog: Size, record: Int, ranges: [(Int, Range)]) {
  claim every id: Int, other: Size, finding: Finding {
    is_listed(findings, id, other, finding)
      == (is_listed(old findings, id, other, finding)
        or (other == dog and finding.record == record and ranges.has((id, finding.range))))
  }

  for at, (trait_id, range) in ranges {
    invariant every id: Int, other: Size, finding: Finding {
      is_listed(findings, id, other, finding)
        == (is_listed(old findings, id, other, finding)
          or (other == dog and finding.record == record and ranges[..at].has((id, finding.range))))
    }

    findings.get_or_insert(trait_id, []).push((dog, Finding { range, record }))
  }
}

fn findings_in(rows: Rows, positions: Positions) -> FindingsByTrait {
  claim are_findings_in(rows.colors, rows.records, positions, result)

  var findings = FindingsByTrait()
  for at, record in rows.records {
    invariant are_findings_in(rows.colors, rows.records[..at], positions, findings)

    add_findings(edit findings, positions[record.dog_id], record.id, ranges_in(rows, record))
  }

  findings
}

pub fn Family.new(rows: Rows) -> Family {
  claim result.rows == rows

  order = parents_first(rows)
  var positions = Positions()
  for position, row in order { positions[rows.dogs[row].id.value] = position }

  parents = parents_in(rows.records, positions, order.size)
  findings = findings_in(rows, positions)
  Family { rows, order, positions, parents, findings }
}

pub fn Family.position_of(self, dog_id: Int) -> Size { @positions[dog_id] }

pub fn Family.dog(self, position: Size) -> read Dog { @rows.dogs[@order[position]] }

pub fn Family.record(self, id: Int) -> read Record {
  @rows.records[@rows.records.partition_point(record => record.id < id)]
}

pub fn Family.author_of(self, record: Record) -> Str {
  @rows.authors.first_where(author => author.id == record.author_id)?.name
    else panic("it was read with the record")
}

// What a record says of one trait, if anything.
pub fn Family.range_in(self, record: Record, trait_id: Int) -> Range? {
  claim (result is not none) == facts.speaks_of(@rows.colors, record, trait_id)

  (_, range) = try ranges_in(@rows, record).first_where(((id, _)) => id == trait_id)
  range
}

// Whether a reply may show this record. A parent record bears on every trait.
pub fn Family.is_relevant(self, record: Record) -> Bool {
  claim result == facts.bears_on(@rows.colors, record, @rows.only_trait)

  trait_id = @rows.only_trait else return true
  record.parent_id is not none or @range_in(record, trait_id) is not none
}

fn link_without(set_aside: Set<Int>, link: Link?) -> Link? {
  if set_aside.has((try link).record) { none } else { link }
}

pub fn Family.parents_without(self, set_aside: Set<Int>) -> List<Parents> {
  claim result.size == @parents.size and arrangement.are_distinct(@positions, result.size)
  claim are_links_of(facts.without(@rows.records, set_aside), @positions, result)

  @parents.map(parents => Parents {
    sire: link_without(set_aside, parents.sire),
    dam: link_without(set_aside, parents.dam),
  })
}

// For each dog, what's been found about this trait.
pub fn Family.findings_without(self, set_aside: Set<Int>, trait_id: Int) -> List<List<Finding>> {
  spec kept = facts.without(@rows.records, set_aside)
  claim result.size == @parents.size
  claim are_findings_of(@rows.colors, kept, @positions, trait_id, result)

  var by_dog = List.filled(@parents.size, List<Finding>())
  found = @findings.get(trait_id) else []
  for at, (dog, finding) in found {
    invariant by_dog.size == @parents.size
    invariant every other: Size, done: Finding {
      (by_dog.get(other) is some(own) and own.has(done))
        == (found[..at].has((other, done)) and not set_aside.has(done.record))
    }

    if not set_aside.has(finding.record) { by_dog[dog].push(finding) }
  }

  by_dog
}

// The records that are in a contradiction about this trait.
fn Family.disputed_about(self, trait_id: Int) -> Set<Int> {
  claim facts.is_settled(@rows.colors, @rows.records, result, trait_id)
  claim if facts.agree(@rows.colors, @rows.records, trait_id) { result.is_empty() }

  findings = @findings_without(Set(), trait_id)
  evidence = Evidence { parents: @parents, findings }
  survey = hearsay.survey(evidence)
  steps = reasoning.explain_contradictions(evidence, survey, survey.contradicted)
  disputed = reasoning.records_cited(steps)
  spec arranged = Arranged {
    colors: @rows.colors,
    records: @rows.records,
    positions: @positions,
    trait_id,
    evidence,
  }

  proof {
    arrangement.settling_each_dog_is_enough(arranged, survey, disputed)
    arrangement.agreement_carries_over(arranged)
  }

  disputed
}

// The records that are in a contradiction about any trait.
pub fn Family.disputed_records(self) -> Set<Int> {
  spec colors = @rows.colors
  spec records = @rows.records

  // The rest agree with each other, and make no dog clear against one of these.
  claim every trait_id: Int { facts.is_settled(colors, records, result, trait_id) }

  // Nothing is set aside while all the records could be true.
  claim if every trait_id: Int { facts.agree(colors, records, trait_id) } { result.is_empty() }

  var disputed = Set<Int>()
  prove every id: Int {
    if not @findings.has(id) { facts.is_settled(colors, records, disputed, id) }
  } by {
    nothing_is_said(self, id)
    arrangement.silence_is_settled(colors, records, disputed, id)
  }

  for trait_id, _ in @findings {
    invariant every id: Int {
      _rest.has(id) or facts.is_settled(colors, records, disputed, id)
    }

    spec earlier = disputed
    found = @disputed_about(trait_id)
    disputed.add_all(found)
    proof facts.stays_settled(colors, records, found, disputed, trait_id)
    prove every id: Int {
      if facts.is_settled(colors, records, earlier, id) {
        facts.is_settled(colors, records, disputed, id)
      }
    } by {
      facts.stays_settled(colors, records, earlier, disputed, id)
    }
  }

  disputed
}

proof fn nothing_is_said(family: Family, trait_id: Int) {
  require not family.findings.has(trait_id)

  spec rows = family.rows
  claim every record in rows.records {
    every range: Range { not arrangement.says(rows.colors, record, trait_id, range) }
  }

  prove every record in rows.records {
    every range: Range { not arrangement.says(rows.colors, record, trait_id, range) }
  } by {
    prove not is_found(
      rows.colors,
      rows.records,
      family.positions,
      trait_id,
      family.positions[record.dog_id],
      Finding { range, record: record.id },
    )
  }
}

// Why `records_needed` can leave a trait's records out: with them or without, it disputes nothing.
pub proof fn trait_without_a_copy_disputes_nothing(family: Family, trait_id: Int) {
  spec rows = family.rows

  require every color in rows.colors { not color.shows.has(trait_id) }
  require every record in rows.records {
    if record.trait_id == trait_id { record.result == :clear or record.shows == false }
  }

  claim if family.disputed_about(trait_id) returns disputed { disputed.is_empty() }

  if family.parents_without(Set()) returns parents {
    all_clear = arrangement.genes_of(family.positions, parents.map(_ => State.clear))
    prove facts.fit(rows.colors, rows.records, trait_id, all_clear)
  }
}
