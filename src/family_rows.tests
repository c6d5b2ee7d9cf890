import keys
import server/db { Db }
import server/scenarios
import server/test_db
import ./genetics { State }
import ./scenes {
  Registry, add_trait, created_id, open_registry, pra, report, trait_report, with_server,
}

with scenarios
with keys.Keys, keys.KeyChecks = scenes.secrets()

fn ids_read(dog: Int, only_trait: Int?) -> List<Int> {
  with db.Pool = db.new_pool(), Db = test_db.of_scene() {
    db.snapshot(tx => read(edit tx, [dog], only_trait)).records.map(record => record.id)
  }
}

test "another trait's records are read only while one in the family says that a dog has a copy" {
  with_server(() => {
    registry = open_registry()
    other = add_trait("long coat", is_visible: true)
    (rex, bea, pip) = registry.add_litter()
    (sire_link, dam_link) = (1, 2)
    wanted: List<Int> = [sire_link, dam_link, registry.tested(rex, :clear)]
    idle = [
      registry.tested(rex, :clear, other),
      created_id(scenes.observe(registry.ann, bea, other, shows: false)),
    ]
    _ = registry.tested(registry.add("Sam", :male), :affected, other)
    expect ids_read(pip, pra) == wanted and ids_read(pip, none) == wanted + idle

    carrier = registry.tested(bea, :carrier, other)
    expect ids_read(pip, pra) == wanted + idle + [carrier]
    expect registry.lab.delete("/records/{carrier}").status() == 204
    expect ids_read(pip, pra) == wanted
  })
}

fn batches(dogs: [Int], most: Int) -> Text {
  with db.Pool = db.new_pool(), Db = test_db.of_scene() {
    "{db.snapshot(tx => batches_of(edit tx, dogs, most))}"
  }
}

test "a batch has whole families, and no more rows than it may unless it has only one" {
  with_server(() => {
    registry = open_registry()
    (rex, bea, _) = registry.add_litter()  // Dogs 1 to 3 and their two links are five rows.
    [sam, _, tot, kit] = ["Sam", "Max", "Tot", "Kit"].map(name => registry.add(name, :male))
      else panic("there are four")
    _ = registry.name_sire(kit, sam)
    _ = registry.tested(sam, :clear)  // With Kit and the link, that's four.
    withdrawn = registry.name_sire(tot, rex)
    expect registry.ann.delete("/records/{withdrawn}").status() == 204

    asked = [tot, kit, bea, rex]
    expect batches(asked, 10) == "[[1, 2, 3, 4, 7, 6]]"
    expect batches(asked, 9) == "[[1, 2, 3, 4, 7], [6]]"
    expect batches(asked, 8) == "[[1, 2, 3], [4, 7, 6]]"
    expect batches(asked, 1) == "[[1, 2, 3], [4, 7], [6]]"
    expect batches([bea], 10) == "[[1, 2, 3]]" and batches([], 10) == "[]"
  })
}

type Found = tested(State) | seen(shows: Bool) | coat(color_id: Int)

fn note(registry: Registry, dog: Int, trait_id: Int, found: Found) {
  _ = match found {
    :tested(result) => registry.tested(dog, result, trait_id)
    :seen(shows) => created_id(scenes.observe(registry.ann, dog, trait_id, shows))
    :coat(color_id) => registry.coated(dog, color_id)
  }
}

// Gives a new litter each pair of these records, one for both parents and one for the puppy.
// Returns how many of the puppies are then no longer clear of PRA by their descent.
fn count_doubted(registry: Registry, trait_id: Int, kinds: [Found]) -> Int {
  var doubted = 0
  for of_parents in kinds {
    for of_puppy in kinds {
      (rex, bea, pip) = registry.add_litter()
      for parent in [rex, bea] {
        _ = registry.tested(parent, :clear)
        note(registry, parent, trait_id, of_parents)
      }

      note(registry, pip, trait_id, of_puppy)
      for dog in [rex, pip] {
        one = report(dog, "?trait_id={pra}").traits[0]
        expect one == trait_report(dog)
        if one.verdict != :clear { doubted += 1 }
      }
    }
  }

  doubted
}

test "whichever records of another trait put a puppy's parents in doubt, they're read" {
  set_time_limit(2m)
  with_server(() => {
    registry = open_registry()
    other = add_trait("long coat", is_visible: true)
    var kinds: List<Found> = [
      :tested(:clear),
      :tested(:carrier),
      :tested(:affected),
      :seen(true),
      :seen(false),
    ]
    kinds.push(:coat(created_id(scenes.add_color("short", shows: [], lacks: [other]))))
    expect count_doubted(registry, other, kinds) == 11

    // This comes last, since a trait that a color shows is always read.
    kinds.push(:coat(created_id(scenes.add_color("long", shows: [other], lacks: []))))
    expect count_doubted(registry, other, kinds) == 16
  })
}
