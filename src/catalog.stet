// The traits and coat colors that the registry follows. Staff add them, and anyone may read them.
import error
import json { Json }
import server/db { Page, Tx }
import server/http { Anyone, Created }
import server/verbs { Verbs }
import ./access { Bearer, Color, Staff, Trait }
import ./inputs { Name, Paging }

pub fn add_routes(edit router: http.Router<Bearer>) {
  router.read("GET /traits", list_traits)
  router.change("POST /traits", add_trait)
  router.read("GET /colors", list_colors)
  router.change("POST /colors", add_color)
}

fn list_traits(_: Anyone, paging: Paging) -> Page<Trait> {
  db.page<Trait>(access.traits(), "id", paging.page())
}

data NewTrait is Json { name: Name, is_visible: Bool }

fn add_trait(staff: Staff, edit tx: Tx, new: NewTrait) -> Created<Trait> {
  added = tx.execute_one<Trait>("""
    insert into {access.traits_for_staff(staff)} (name, is_visible)
    values ({new.name}, {new.is_visible})
    on conflict (name) do nothing returning *
    """)
  Created(added else fail error.conflict("A trait has that name already.", code: "name_taken"))
}

// The trait that a request names.
pub fn named_trait(edit tx: Tx, id: Int) -> Trait {
  tx.find<Trait>(access.traits(), id)
    else fail error.new(422, "No trait has that id.", code: "unknown_trait")
}

// A dog that looks well may still be affected by a trait that comes late, or that can't be seen.
pub fn check_visible(edit tx: Tx, id: Int) {
  if not named_trait(edit tx, id).is_visible {
    fail error.new(422, "That trait can't be judged by sight.", code: "not_visible")
  }
}

// ## Coat colors

fn list_colors(_: Anyone, paging: Paging) -> Page<Color> {
  db.page<Color>(access.colors(), "id", paging.page())
}

data NewColor is Json { name: Name, shows: List<Int> = [], lacks: List<Int> = [] }

fn add_color(staff: Staff, edit tx: Tx, new: NewColor) -> Created<Color> {
  trait_ids = new.shows + new.lacks
  if Set.of(trait_ids).size != trait_ids.size {
    fail error.new(422, "A color names each trait only once.", code: "repeated_trait")
  }

  for id in trait_ids { _ = named_trait(edit tx, id) }
  added = tx.execute_one<Color>("""
    insert into {access.colors_for_staff(staff)} (name, shows, lacks)
    values ({new.name}, {new.shows}::bigint[], {new.lacks}::bigint[])
    on conflict (name) do nothing returning *
    """)
  Created(added else fail error.conflict("A color has that name already.", code: "name_taken"))
}

// The color that a request's body names.
pub fn named_color(edit tx: Tx, id: Int) -> Color {
  tx.find<Color>(access.colors(), id)
    else fail error.new(422, "No color has that id.", code: "unknown_color")
}
