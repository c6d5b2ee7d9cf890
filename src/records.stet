// Records are all that the service reasons from. Each says one thing about one dog, and stands
// until it's withdrawn. One that contradicts another is still accepted, since it may be the true
// one.
import error
import json { Json }
import sql { Row }
import server/db { Page, Tx }
import server/http { Anyone, Created }
import server/row
import server/verbs { Verbs }
import ./access { AnyAccount, Bearer, Breeder, Dog, Laboratory, Sex }
import ./catalog
import ./genetics { State }
import ./inputs { Paging }

pub fn add_routes(edit router: http.Router<Bearer>) {
  router.query("GET /dogs/:id/records", list_records)
  router.query("GET /records/:id", show_record)
  router.change("POST /dogs/:id/parents", add_parent)
  router.change("POST /dogs/:id/tests", add_test)
  router.change("POST /dogs/:id/observations", add_observation)
  router.change("POST /dogs/:id/coat", add_coat)
  router.change("DELETE /records/:id", withdraw)
}

pub type Kind = sire | dam | test | observation | coat
pub Kind is Json
pub Kind is Row

// Each kind has only its own fields, as the table's constraints ensure.
pub data Record is Json, Row {
  id: Int,
  dog_id: Int,
  author_id: Int,
  kind: Kind,
  parent_id: Int?,
  trait_id: Int?,
  result: State?,
  shows: Bool?,
  color_id: Int?,
  recorded_at: Moment,
  withdrawn_at: Moment?,
}
  where (kind is :sire | :dam) == (parent_id is not none)
    and (kind is :test | :observation) == (trait_id is not none)
    and (kind == :test) == (result is not none)
    and (kind == :observation) == (shows is not none)
    and (kind == :coat) == (color_id is not none)

fn list_records(_: Anyone, edit tx: Tx, id: Int, paging: Paging) -> Page<Record> {
  _ = error.found(tx.find<Dog>(access.dogs(), id))
  tx.page<Record>(access.records().where("dog_id = {id}"), "id", paging.page())
}

fn show_record(_: Anyone, edit tx: Tx, id: Int) -> Record {
  error.found(tx.find<Record>(access.records(), id))
}

// No conclusion is ever stored, so there's none to take back.
fn withdraw(caller: AnyAccount, edit tx: Tx, id: Int) {
  record = error.found(tx.find<Record>(access.records(), id))
  tx.execute(access.withdrawal(caller, id, record.author_id))
}

// ## Tests and looks

data NewTest is Json { trait_id: Int, result: State }

fn add_test(laboratory: Laboratory, edit tx: Tx, id: Int, new: NewTest) -> Created<Record> {
  _ = error.found(tx.find<Dog>(access.dogs(), id))
  _ = catalog.named_trait(edit tx, new.trait_id)
  Created(row.required(tx.execute_one<Record>("""
    insert into {access.records_for_laboratory(laboratory)} (dog_id, author_id, kind, trait_id, result)
    values ({id}, {laboratory.id}, 'test', {new.trait_id}, {new.result}) returning *
    """)))
}

data NewObservation is Json { trait_id: Int, shows: Bool }

fn add_observation(breeder: Breeder, edit tx: Tx, id: Int, new: NewObservation) -> Created<Record> {
  rows = access.records_for_breeder(edit tx, breeder, id)
  catalog.check_visible(edit tx, new.trait_id)
  Created(row.required(tx.execute_one<Record>("""
    insert into {rows} (dog_id, author_id, kind, trait_id, shows)
    values ({id}, {breeder.id}, 'observation', {new.trait_id}, {new.shows}) returning *
    """)))
}

data NewCoat is Json { color_id: Int }

fn add_coat(breeder: Breeder, edit tx: Tx, id: Int, new: NewCoat) -> Created<Record> {
  rows = access.records_for_breeder(edit tx, breeder, id)
  _ = catalog.named_color(edit tx, new.color_id)
  added = tx.execute_one<Record>("""
    insert into {rows} (dog_id, author_id, kind, color_id)
    values ({id}, {breeder.id}, 'coat', {new.color_id})
    on conflict do nothing returning *
    """)
  Created(
    added else fail error.conflict("Withdraw the coat on record first.", code: "already_recorded")
  )
}

// ## Parents

table ParentRole | kind: Kind | sex: Sex {
  sire           | :sire      | :male
  dam            | :dam       | :female
}

pub fn named_parent(edit tx: Tx, id: Int, if_unknown: error.Sentence) -> Dog {
  tx.find<Dog>(access.dogs(), id) else fail error.new(422, if_unknown, code: "unknown_parent")
}

pub fn check_sex(parent: Dog, sex: Sex) {
  if parent.sex != sex {
    fail error.new(422, "A sire is male, and a dam is female.", code: "wrong_sex")
  }
}

data NewParent is Json { role: ParentRole, parent_id: Int }

fn add_parent(breeder: Breeder, edit tx: Tx, id: Int, new: NewParent) -> Created<Record> {
  rows = access.records_for_breeder(edit tx, breeder, id)
  check_sex(named_parent(edit tx, new.parent_id, "No dog has that parent_id."), new.role.sex)

  added = tx.try_execute_all<Record>("""
    insert into {rows} (dog_id, author_id, kind, parent_id)
    values ({id}, {breeder.id}, {new.role.kind}, {new.parent_id})
    on conflict do nothing returning *
    """) catch error.Error { cause: :constraint("no_own_ancestor"), .. } {
    fail error.conflict("The dog would be its own ancestor.", code: "own_ancestor")
  }

  Created(
    added.first()
      else fail error.conflict("Withdraw the parent on record first.", code: "already_recorded")
  )
}
