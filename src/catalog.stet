// The traits that the registry follows. Staff add them, and anyone may read them.
import error
import json { Json }
import server/db { Page, Tx }
import server/http { Anyone, Created, Staff }
import server/verbs { Verbs }
import ./access { Trait }
import ./inputs { Name, Paging }

pub fn add_routes(edit router: http.Router<Text>) {
  router.read("GET /traits", list_traits)
  router.change("POST /traits", add_trait)
}

fn list_traits(_: Anyone, paging: Paging) -> Page<Trait> {
  db.page<Trait>(access.traits(), "id", paging.page())
}

data NewTrait is Json { name: Name, is_visible: Bool }

fn add_trait(staff: Staff<Text>, edit tx: Tx, new: NewTrait) -> Created<Trait> {
  added = tx.execute_one<Trait>("""
    insert into {access.traits_for_staff(staff)} (name, is_visible)
    values ({new.name}, {new.is_visible})
    on conflict (name) do nothing returning *
    """)
  Created(added else fail error.conflict("A trait has that name already.", code: "name_taken"))
}
