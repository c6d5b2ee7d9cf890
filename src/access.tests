import keys
import server/access_test { Customer }
import server/scenarios
import server/test_db
import ./scenes { add_account, created_id }

with scenarios
with keys.Keys, keys.KeyChecks = scenes.secrets()

fn set_up_kennel(name: Str) -> Customer {
  (breeder, lab) = (add_account(name, :breeder), add_account("{name} lab", :laboratory))
  rival = add_account("{name} rival", :breeder)
  long = scenes.add_trait("{name} long coat", is_visible: true)
  pair = ["black", "brown"].map(each => scenes.add_trait("{name} {each}", is_visible: true))
  _ = created_id(scenes.add_color("{name} dark", shows: pair, lacks: []))
  _ = created_id(scenes.add_color("{name} pale", shows: [], lacks: pair))
  color = created_id(scenes.add_color("{name} white", shows: [], lacks: []))
  (rex, pip) =
    (scenes.add_dog(breeder, "{name} Rex", :male), scenes.add_dog(breeder, "{name} Pip", :male))
  _ = created_id(scenes.name_parent(breeder, pip, "sire", rex))
  _ = created_id(scenes.record_coat(breeder, pip, color))
  _ = created_id(scenes.observe(breeder, pip, long, shows: false))
  _ = created_id(scenes.report_test(lab, pip, long, :affected))
  for path in ["/contradictions", "/dogs/{pip}/contradictions"] {
    _ = breeder.get("{path}?after=0.0")
  }

  bea = scenes.add_dog(breeder, "{name} Bea", :female)
  expect breeder.get("/matings?sire_id={rex}&dam_id={bea}").status() == 200

  Customer {
    people: [breeder, lab, rival],
    staff: [scenes.admin()],
    staff_only: ["/accounts/*", "POST /traits", "POST /colors"],
    never_changes: [
      ([breeder, rival], "select * from record where kind = 'test'"),
      ([lab], "select * from record where kind <> 'test'"),
      ([lab], "select * from dog"),
      ([rival], "select * from record where dog_id in ({rex}, {pip})"),
    ],
  }
}

// This finds each route by itself, including any that's added later. The registry is public, so it
// only tests what each role may change.
test "no route lets a role change what isn't theirs" {
  set_time_limit(5m)
  access_test.run(
    scenes.with_server,
    set_up_kennel,
    [
      :shared("/*"),
      :shared_reply("GET /traits"),
      :shared_reply("GET /colors"),
      :shared_reply("GET /dogs/*"),
      :shared_reply("GET /records/:id"),
      :shared_reply("GET /matings"),
    ],
    read_rows: test_db.rows,
  )
}
