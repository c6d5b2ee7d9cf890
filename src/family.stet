// Reads a family from the database, and arranges its records as evidence about each trait. A family
// is all the dogs that are joined by parents and puppies, so no record outside it bears on them.
import error
import graph
import semaphore
import tasks
import server/db { Tx }
import server/http
import ./access { Author, Color, Dog, Trait }
import ./deduction { Evidence, Finding, Link, Parents }
import ./genetics { Range }
import ./reasoning
import ./records { Record }

pub data Rows {
  dogs: List<Dog>,
  records: List<Record>,
  traits: List<Trait>,
  colors: List<Color>,
  authors: List<Author>,
}

pub fn Rows.color(self, id: Int) -> read Color {
  @colors.first_where(color => color.id.value == id) else panic("a foreign key keeps each color")
}

// The families of these dogs, with the records that haven't been withdrawn.
fn read(edit tx: Tx, dog_ids: [Int]) -> Rows {
  standing = access.standing_records()
  ids = tx.all<Int>("""
    with recursive family (id) as (
      select unnest({dog_ids}::bigint[])
      union
      select relative.id from family, lateral (
        select parent_id as id from {standing} where dog_id = family.id and parent_id is not null
        union all
        select dog_id from {standing} where parent_id = family.id) relative)
    select id from family where id is not null
    """)

  found = tx.all<Record>("select * from {standing} where dog_id = any({ids}) order by id")
  author_ids = Set.of(found.map(record => record.author_id)).keys()
  Rows {
    dogs: tx.all<Dog>("select * from {access.dogs()} where id = any({ids}) order by id"),
    records: found,
    traits: tx.all<Trait>("select * from {access.traits()} order by id"),
    colors: tx.all<Color>("select * from {access.colors()}"),
    authors: tx.all<Author>("select * from {access.authors()} where id = any({author_ids})"),
  }
}

// A family can be a whole breed. So only a few are worked on at once, which bounds the memory that
// they take, and leaves the database's other connections for the rest of the routes.
pub locked port Turns = semaphore.Semaphore

pub const max_at_once = 4

// For the routes that call `study`.
pub const route_options = http.Options { cpu: 5s, memory: 512 << 20, slow: :finish }

// Reads the families of the dogs that `choose` returns, as they are at one moment, for `work`.
pub fn study<R: Copy + Owned>(
  request: http.Request,
  choose: fn(edit Tx) -> List<Int> fails error.Error,
  work: pure fn(Family) -> R,
) -> R {
  semaphore.with_permit(Turns, 20s, () => {
    rows = db.snapshot(tx => read(edit tx, choose(edit tx)))
    request.compute(() => work(Family(rows)))
  }) catch tasks.CancelReason(_) {
    fail error.with_retry_after(error.unavailable("Too many reports are waiting."), 10s)
  }
}

pub fn study_dog<R: Copy + Owned>(request: http.Request, id: Int, work: pure fn(Family) -> R) -> R {
  study(request, tx => [error.found(tx.find<Dog>(access.dogs(), id)).id.value], work)
}

pub type Family {
  pub readonly rows: Rows,
  order: List<Size>,  // For each position in the pedigree, which of the rows' dogs is there.
  positions: Map<Int, Size>,  // by dog id
  pub readonly parents: List<Parents>,
  findings: Map<Int, List<(Size, Finding)>>,  // by trait id
}

// What a record says of each trait, by the trait's id.
fn ranges_in(rows: Rows, record: Record) -> List<(Int, Range)> {
  match (record.trait_id, record.result, record.shows, record.color_id) {
    (some(trait_id), some(result), _, _) => [(trait_id, genetics.exactly(result))]
    (some(trait_id), _, some(shows), _) => [(trait_id, genetics.by_sight(shows))]
    (_, _, _, some(color_id)) => {
      color = rows.color(color_id)
      color.shows.map(id => (id, genetics.by_sight(true)))
        + color.lacks.map(id => (id, genetics.by_sight(false)))
    }
    else => []
  }
}

fn parents_first(rows: Rows) -> List<Size> {
  edges = rows.records.filter_map(
    record => (row_of(rows, record.dog_id), row_of(rows, try record.parent_id))
  )
  pedigree = graph.Graph.from_edges(rows.dogs.size, edges) else panic("each is one of the rows")
  order = pedigree.reverse_toposort() catch _ { panic("no dog is its own ancestor") }
  order.map(row => Size(row))
}

fn row_of(rows: Rows, dog_id: Int) -> Int {
  rows.dogs.partition_point(dog => dog.id.value < dog_id)
}

pub fn Family.new(rows: Rows) -> Family {
  order = parents_first(rows)
  var positions = Map<Int, Size>()
  for position, row in order { positions[rows.dogs[row].id.value] = position }

  var parents = List.filled(order.size, Parents {}), findings = Map<Int, List<(Size, Finding)>>()
  for record in rows.records {
    dog = positions[record.dog_id]
    if record.parent_id is some(parent_id) {
      link = Link { parent: positions[parent_id], record: record.id }
      if record.kind == :sire { parents[dog].sire = link } else { parents[dog].dam = link }
    }

    for (trait_id, range) in ranges_in(rows, record) {
      findings.get_or_insert(trait_id, []).push((dog, Finding { range, record: record.id }))
    }
  }

  Family { rows, order, positions, parents, findings }
}

pub fn Family.position_of(self, dog_id: Int) -> Size { @positions[dog_id] }

pub fn Family.dog(self, position: Size) -> read Dog { @rows.dogs[@order[position]] }

pub fn Family.record(self, id: Int) -> read Record {
  @rows.records[@rows.records.partition_point(record => record.id < id)]
}

pub fn Family.author_of(self, record: Record) -> Str {
  @rows.authors.first_where(author => author.id == record.author_id)?.name
    else panic("it was read with the record")
}

fn link_without(set_aside: Set<Int>, link: Link?) -> Link? {
  if set_aside.has((try link).record) { none } else { link }
}

pub fn Family.parents_without(self, set_aside: Set<Int>) -> List<Parents> {
  @parents.map(parents => Parents {
    sire: link_without(set_aside, parents.sire),
    dam: link_without(set_aside, parents.dam),
  })
}

// For each dog, what's been found about this trait.
pub fn Family.findings_without(self, set_aside: Set<Int>, trait_id: Int) -> List<List<Finding>> {
  var by_dog = List.filled(@parents.size, List<Finding>())
  for (dog, finding) in @findings.get(trait_id) else [] {
    if not set_aside.has(finding.record) { by_dog[dog].push(finding) }
  }

  by_dog
}

// The records that are in a contradiction about any trait.
pub fn Family.disputed_records(self) -> Set<Int> {
  var disputed = Set<Int>()
  for trait_id, _ in @findings {
    findings = @findings_without(Set(), trait_id)
    evidence = Evidence { parents: @parents, findings }
    pass = deduction.pass_down(evidence)
    steps = reasoning.explain_contradictions(evidence, pass, pass.contradicted)
    disputed.add_all(reasoning.records_cited(steps))
  }

  disputed
}
