// Reads families from the database. A proof can't see what a statement does, so all of this is only
// tested, and the proofs in family.stet take the rows as given.
import graph
import sql
import server/db { Tx }
import ./access { Author, Color, Dog, Trait }
import ./catalog
import ./family { Rows }
import ./records { Record }

// The families of these dogs, with the records that haven't been withdrawn.
pub fn read(edit tx: Tx, dog_ids: [Int], only_trait: Int?) -> Rows {
  traits = traits_asked(edit tx, only_trait)
  plan_for_any_size(edit tx)
  ids = ids_in_families(edit tx, dog_ids)
  read_whole(edit tx, ids, traits, only_trait)
}

// This many take about a tenth of a request's memory.
const rows_in_a_batch = 100_000

// Like `read` for every trait, but gives `visit` a few whole families at a time.
pub fn read_in_batches<E>(edit tx: Tx, dog_ids: [Int], visit: fn(Rows) fails E) {
  traits = traits_asked(edit tx, none)
  plan_for_any_size(edit tx)
  for ids in batches_of(edit tx, dog_ids, rows_in_a_batch) {
    visit(read_whole(edit tx, ids, traits, none))
  }
}

fn traits_asked(edit tx: Tx, only_trait: Int?) -> List<Trait> {
  match only_trait {
    some(id) => [catalog.named_trait(edit tx, id)]
    none => tx.all<Trait>("select * from {access.traits()} order by id")
  }
}

// Postgres plans by statistics that an import leaves far behind, and may keep a plan that it made
// for a few rows. So for the rest of the transaction, it has to use an index wherever it can, and
// plan each statement for its own list of ids. That makes its estimates so high that it would
// compile each statement too.
fn plan_for_any_size(edit tx: Tx) {
  _ = tx.one<Text>("""
    select set_config('enable_seqscan', 'off', true)
      || set_config('plan_cache_mode', 'force_custom_plan', true)
      || set_config('jit', 'off', true)
    """)
}

// ## The statements
// These can be very slow unless `plan_for_any_size` has been called, so they're private, and both
// of the functions that lead to them call it first.

// Each lookup runs once for each dog, so it must never scan a whole index. Its conditions only fit
// indexes that begin with the column that it looks up, and `offset 0` keeps the others out of it.
fn ids_in_families(edit tx: Tx, dog_ids: [Int]) -> List<Int> {
  records = access.records()
  tx.all<Int>("""
    with recursive family (id) as (
      select unnest({dog_ids}::bigint[])
      union
      select relative.id from family, lateral (
        select parent_id as id, withdrawn_at from {records}
        where dog_id = family.id and kind in ('sire', 'dam')
        union all
        select dog_id, withdrawn_at from {records} where parent_id = family.id
        offset 0) relative
      where relative.withdrawn_at is null)
    select id from family where id is not null
    """)
}

// `ids` has to have every dog in each of its families.
fn read_whole(edit tx: Tx, ids: [Int], take traits: List<Trait>, only_trait: Int?) -> Rows {
  needed = records_needed(edit tx, ids, only_trait)

  // With `order by id`, Postgres may go through the whole table to save itself the sort.
  var found = tx.all<Record>("select * from {needed}")
  found.sort_by_int(record => record.id)
  author_ids = Set.of(found.map(record => record.author_id)).keys()

  // allow(slow-guard): no proof can see that the query left out the withdrawn records.
  Rows {
    dogs: tx.all<Dog>("select * from {access.dogs()} where id = any({ids}) order by id"),
    records: found,
    traits,
    colors: tx.all<Color>("select * from {access.colors()}"),
    authors: tx.all<Author>("select * from {access.authors()} where id = any({author_ids})"),
    only_trait,
  }
}

// The standing records that a reply about these dogs needs. Another trait matters only through the
// parent records and coats that it puts in dispute. If no color shows it, and no record says that
// one of them has a copy, they could all be clear. So its tests and observations needn't be read.
fn records_needed(edit tx: Tx, dog_ids: [Int], only_trait: Int?) -> sql.Rows<access.Records> {
  standing = access.standing_records().where("dog_id = any({dog_ids})")
  asked = only_trait else return standing

  trait_ids = tx.all<Int>("""
    select id from (
      select unnest(shows) as id from {access.colors()}
      union select trait_id from {standing} where result <> 'clear' or shows) needed
    where id is not null
    """)
  standing.where("trait_id is null or trait_id = {asked} or trait_id = any({trait_ids})")
}

data Tally is sql.Row { dog_id: Int, records: Int, sire_id: Int?, dam_id: Int? }

// Splits the families of these dogs into batches of at most `most` dogs and records. A family is
// never split, so a larger one is a batch by itself.
fn batches_of(edit tx: Tx, dog_ids: [Int], most: Int) -> List<List<Int>> {
  ids = ids_in_families(edit tx, dog_ids).sorted()
  tallies = tx.all<Tally>("""
    select dog_id, count(*) as records,
      max(parent_id) filter (where kind = 'sire') as sire_id,
      max(parent_id) filter (where kind = 'dam') as dam_id
    from {access.standing_records()} where dog_id = any({ids}) group by dog_id
    """)

  var weights = List.filled(ids.size, 1), edges = List<(Int, Int)>()
  for tally in tallies {
    dog = ids.partition_point(id => id < tally.dog_id)
    weights[dog] += tally.records
    for parent_id in [tally.sire_id, tally.dam_id] {
      if parent_id is some(known) { edges.push((dog, ids.partition_point(id => id < known))) }
    }
  }

  pedigree = graph.Graph.from_edges(ids.size, edges) else panic("each is one of the ids")
  var batches = List<List<Int>>(), room = 0
  for members in pedigree.connected_components().to_lists() {
    weight = members.sum(dog => weights[dog])
    if weight > room {
      batches.push([])
      room = most
    }

    batches[batches.size - 1].extend(members.map(dog => ids[dog]))
    room -= weight
  }

  batches
}
