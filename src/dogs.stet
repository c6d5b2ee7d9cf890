// Breeders register dogs, and anyone may look them up.
import error
import json { Json }
import server/db { Page, Tx }
import server/http { Anyone, Created }
import server/verbs { Verbs }
import ./access { Bearer, Breeder, Dog, Sex }
import ./inputs { AnyName, Name, Paging }

pub fn add_routes(edit router: http.Router<Bearer>) {
  router.read("GET /dogs", list_dogs)
  router.query("GET /dogs/:id", show_dog)
  router.change("POST /dogs", add_dog)
}

data Filter is http.Query { name: AnyName? = none, breeder_id: Int? = none }

fn list_dogs(_: Anyone, filter: Filter, paging: Paging) -> Page<Dog> {
  var rows = access.dogs()
  if filter.name is some(name) { rows = rows.where("lower(name) = lower({name})") }
  if filter.breeder_id is some(id) { rows = rows.where("breeder_id = {id}") }
  db.page<Dog>(rows, "id", paging.page())
}

fn show_dog(_: Anyone, edit tx: Tx, id: Int) -> Dog { error.found(tx.find<Dog>(access.dogs(), id)) }

data NewDog is Json { name: Name, sex: Sex }

fn add_dog(breeder: Breeder, edit tx: Tx, new: NewDog) -> Created<Dog> {
  Created(access.add_dog(edit tx, breeder, new.name, new.sex))
}
