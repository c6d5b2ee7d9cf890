import keys
import server/db { Db }
import server/scenarios { anonymous }
import server/test_db
import ./genetics { State }
import ./scenes { Litter, add_dog, add_litter, add_trait, created_id, report_test, with_server }

with scenarios
with keys.Keys, keys.KeyChecks = scenes.secrets()

fn ids_read(dog: Int, only_trait: Int?) -> List<Int> {
  with db.Pool = db.new_pool(), Db = test_db.of_scene() {
    db.snapshot(tx => read(edit tx, [dog], only_trait)).records.map(record => record.id)
  }
}

test "another trait's records are read only while one in the family says that a dog has a copy" {
  with_server(() => {
    (dogs, other) = (add_litter(), add_trait("long coat", is_visible: true))
    (sire_link, dam_link) = (1, 2)
    wanted: List<Int> = [sire_link, dam_link, dogs.tested(dogs.rex, :clear)]
    idle = [
      created_id(report_test(dogs.lab, dogs.rex, other, :clear)),
      created_id(scenes.observe(dogs.ann, dogs.bea, other, shows: false)),
    ]
    _ = created_id(report_test(dogs.lab, add_dog(dogs.ann, "Sam", :male), other, :affected))
    expect ids_read(dogs.pip, dogs.pra) == wanted and ids_read(dogs.pip, none) == wanted + idle

    carrier = created_id(report_test(dogs.lab, dogs.bea, other, :carrier))
    expect ids_read(dogs.pip, dogs.pra) == wanted + idle + [carrier]
    expect dogs.lab.delete("/records/{carrier}").status() == 204
    expect ids_read(dogs.pip, dogs.pra) == wanted
  })
}

fn batches(dogs: [Int], most: Int) -> Text {
  with db.Pool = db.new_pool(), Db = test_db.of_scene() {
    "{db.snapshot(tx => batches_of(edit tx, dogs, most))}"
  }
}

test "a batch has whole families, and no more rows than it may unless it has only one" {
  with_server(() => {
    dogs = add_litter()  // Dogs 1 to 3 and their two links are five rows.
    [sam, _, tot, kit] = ["Sam", "Max", "Tot", "Kit"].map(name => add_dog(dogs.ann, name, :male))
      else panic("there are four")
    _ = created_id(scenes.name_parent(dogs.ann, kit, "sire", sam))
    _ = dogs.tested(sam, :clear)  // With Kit and the link, that's four.
    withdrawn = created_id(scenes.name_parent(dogs.ann, tot, "sire", dogs.rex))
    expect dogs.ann.delete("/records/{withdrawn}").status() == 204

    asked = [tot, kit, dogs.bea, dogs.rex]
    expect batches(asked, 10) == "[[1, 2, 3, 4, 7, 6]]"
    expect batches(asked, 9) == "[[1, 2, 3, 4, 7], [6]]"
    expect batches(asked, 8) == "[[1, 2, 3], [4, 7, 6]]"
    expect batches(asked, 1) == "[[1, 2, 3], [4, 7], [6]]"
    expect batches([dogs.bea], 10) == "[[1, 2, 3]]" and batches([], 10) == "[]"
  })
}

type Found = tested(State) | seen(shows: Bool) | coat(color_id: Int)

fn note(people: Litter, dog: Int, trait_id: Int, found: Found) {
  _ = created_id(match found {
    :tested(result) => report_test(people.lab, dog, trait_id, result)
    :seen(shows) => scenes.observe(people.ann, dog, trait_id, shows)
    :coat(color_id) => scenes.record_coat(people.ann, dog, color_id)
  })
}

// Gives a new litter each pair of these records, one for both parents and one for the puppy.
// Returns how many of the puppies are then no longer clear of PRA by their descent.
fn count_doubted(people: Litter, trait_id: Int, kinds: [Found]) -> Int {
  var doubted = 0
  for of_parents in kinds {
    for of_puppy in kinds {
      (rex, bea) = (add_dog(people.ann, "Rex", :male), add_dog(people.ann, "Bea", :female))
      pip = add_dog(people.ann, "Pip", :male)
      for (role, parent) in [("sire", rex), ("dam", bea)] {
        _ = created_id(scenes.name_parent(people.ann, pip, role, parent))
        _ = people.tested(parent, :clear)
        note(people, parent, trait_id, of_parents)
      }

      note(people, pip, trait_id, of_puppy)
      for dog in [rex, pip] {
        one = anonymous().get("/dogs/{dog}/traits?trait_id={people.pra}")
        expect one.json_at("traits.0") == anonymous().get("/dogs/{dog}/traits").json_at("traits.0")
        if one.text_at("traits.0.verdict") != "clear" { doubted += 1 }
      }
    }
  }

  doubted
}

test "whichever records of another trait put a puppy's parents in doubt, they're read" {
  set_time_limit(2m)
  with_server(() => {
    (people, other) = (add_litter(), add_trait("long coat", is_visible: true))
    var kinds: List<Found> = [
      :tested(:clear),
      :tested(:carrier),
      :tested(:affected),
      :seen(true),
      :seen(false),
    ]
    kinds.push(:coat(created_id(scenes.add_color("short", shows: [], lacks: [other]))))
    expect count_doubted(people, other, kinds) == 11

    // This comes last, since a trait that a color shows is always read.
    kinds.push(:coat(created_id(scenes.add_color("long", shows: [other], lacks: []))))
    expect count_doubted(people, other, kinds) == 16
  })
}
