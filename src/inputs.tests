import json
import keys
import sql
import server/db { Schema }
import server/scenarios { Reply, TestClient, anonymous }
import server/test_db
import ./database
import ./main
import ./scenes { add_account, admin, created_id, with_server }

with scenarios
with keys.Keys, keys.KeyChecks = scenes.secrets()

// The first and last code point of each range that a new name can't have.
const barred: List<(Int, Int)> = [
  (0x0, 0x1F),
  (0x7F, 0x9F),
  (0x2028, 0x2029),
  (0x202A, 0x202E),
  (0x2066, 0x2069),
]

fn char_at(code: Int) -> Char { Char.of(u32(code)) else panic("it isn't a surrogate") }

test "a name may have any character but those that break a line or change its direction" {
  for code in 0..=0x10FFFF {
    char = Char.of(u32(code)) else continue
    is_barred = barred.any(((first, last)) => first <= code <= last)
    for name in ["{char}b", "a{char}b", "a{char}"] { expect (Name.of(name) is none) == is_barred }
  }
}

// Tries to add a dog, an account, a trait and a color.
fn add_each_named(breeder: TestClient, name: Str) -> List<Reply> {
  [
    breeder.post("/dogs", json.object().put("name", name).put("sex", "male").finish()),
    admin().post("/accounts", json.object().put("name", name).put("role", "breeder").finish()),
    admin().post("/traits", json.object().put("name", name).put("is_visible", true).finish()),
    scenes.add_color(name, shows: [], lacks: []),
  ]
}

test "no route stores a name that could forge a line" {
  with_server(() => {
    ann = add_account("Ann", :breeder)
    codes = barred.flat_map(((first, last)) => [first, last]) + [0x9, 0xA, 0xD, 0x85]
    for name in codes.map(code => "a{char_at(code)}b") + [" "] {
      for reply in add_each_named(ann, name) {
        expect reply.status() == 400 and reply.text_at("field") == "name"
      }
    }

    expect test_db.rows("""
      select name from account where id > 2
      union all select name from dog
      union all select name from trait
      union all select name from color
      """)
      .is_empty()

    // A joiner and a direction mark are part of how some scripts are written.
    for name in ["a\u{200C}b", "a\u{200F}b"] {
      for reply in add_each_named(ann, name) { expect reply.status() == 201 }
    }
  })
}

test "a name that's already stored is still listed, found and reported" {
  inserts: List<Sql> = [
    "insert into account (name, role) values ('Ann' || chr(8238), 'breeder')",
    "insert into dog (breeder_id, name, sex) values (2, 'Pip' || chr(10), 'male')",
    "insert into trait (name, is_visible) values ('brown' || chr(9), true)",
    "insert into color (name, shows, lacks) values ('liver' || chr(8232), array[1], array[]::bigint[])",
  ]
  test_db.run(main.main, database.Migrations.steps, inserts: inserts, () => {
    for (path, name) in [
      ("/dogs", "Pip\n"),
      ("/dogs?name=pip%0A", "Pip\n"),
      ("/traits", "brown\t"),
      ("/colors", "liver\u{2028}"),
    ] {
      expect anonymous().get(path).text_at("items.0.name") == name
    }

    ann = scenes.with_new_token("Ann", 2)
    _ = created_id(scenes.record_coat(ann, 1, color_id: 1))
    _ = created_id(scenes.observe(ann, 1, trait_id: 1, shows: false))
    expect scenes.report(1).traits[0].warnings[0].text
      == "In dispute: Pip\n is affected, since Ann\u{202E} recorded his coat as liver\u{2028}."
    expect ann.get("/contradictions").text_at("items.0.summary").ends_with("brown\t in Pip\n.")

    // A search still needs something that could be a name.
    for name in ["%20", "a".repeat(101)] {
      expect anonymous().get("/dogs?name={name}").status() == 400
    }
  })
}
