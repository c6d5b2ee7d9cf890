// Helpers for the tests that run the real server, beside an empty database.
import json
import keys { FakeKeys }
import server/db { Schema }
import server/scenarios { Reply, TestClient, as_user }
import server/test_db
import ./access { Role, Sex }
import ./database
import ./genetics { State }
import ./main

const admin_token: Str = "the admin's token for tests"

// The test database accepts any client, so its password is empty.
pub fn secrets() -> FakeKeys {
  FakeKeys.with_keys([("DATABASE_URL", "".bytes), ("ADMIN_TOKEN", admin_token.bytes)])
}

pub fn with_server(scene: fn()) { test_db.run(main.main, database.Migrations.steps, scene) }

pub fn with_token(name: Str, token: Str) -> TestClient {
  as_user(name).with_header("authorization", "Bearer {token}")
}

pub fn admin() -> TestClient { with_token("admin", admin_token) }

pub fn created_id(reply: Reply) -> Int {
  expect reply.status() == 201
  reply.int_at("id")
}

pub fn with_new_token(name: Str, account: Int) -> TestClient {
  with_token(name, admin().post("/accounts/{account}/token", "").text_at("token"))
}

pub fn add_account(name: Str, role: Role) -> TestClient {
  body = json.object().put("name", name).put("role", role).finish()
  with_new_token(name, created_id(admin().post("/accounts", body)))
}

pub fn add_dog(breeder: TestClient, name: Str, sex: Sex) -> Int {
  created_id(breeder.post("/dogs", json.object().put("name", name).put("sex", sex).finish()))
}

pub fn name_parent(breeder: TestClient, dog: Int, role: Str, parent: Int) -> Reply {
  breeder.post(
    "/dogs/{dog}/parents",
    json.object().put("role", role).put("parent_id", parent).finish(),
  )
}

pub fn add_trait(name: Str, is_visible: Bool) -> Int {
  body = json.object().put("name", name).put("is_visible", is_visible).finish()
  created_id(admin().post("/traits", body))
}

pub fn report_test(laboratory: TestClient, dog: Int, trait_id: Int, result: State) -> Reply {
  body = json.object().put("trait_id", trait_id).put("result", result).finish()
  laboratory.post("/dogs/{dog}/tests", body)
}

pub fn observe(breeder: TestClient, dog: Int, trait_id: Int, shows: Bool) -> Reply {
  body = json.object().put("trait_id", trait_id).put("shows", shows).finish()
  breeder.post("/dogs/{dog}/observations", body)
}

pub fn add_color(name: Str, shows: [Int], lacks: [Int]) -> Reply {
  admin().post(
    "/colors",
    json.object().put("name", name).put("shows", shows).put("lacks", lacks).finish(),
  )
}

pub fn record_coat(breeder: TestClient, dog: Int, color_id: Int) -> Reply {
  breeder.post("/dogs/{dog}/coat", json.object().put("color_id", color_id).finish())
}

// A breeder's two dogs and their puppy, a laboratory, and a trait that can't be seen.
pub data Litter { ann: TestClient, lab: TestClient, pra: Int, rex: Int, bea: Int, pip: Int }

pub fn add_litter() -> Litter {
  ann = add_account("Ann", :breeder)
  pip = add_dog(ann, "Pip", :male)  // Parents needn't be registered first.
  (rex, bea) = (add_dog(ann, "Rex", :male), add_dog(ann, "Bea", :female))
  _ = created_id(name_parent(ann, pip, "sire", rex))
  _ = created_id(name_parent(ann, pip, "dam", bea))
  lab = add_account("Genelab", :laboratory)
  Litter { ann, lab, pra: add_trait("PRA", is_visible: false), rex, bea, pip }
}

// Returns the record's id.
pub fn Litter.tested(self, dog: Int, result: State) -> Int {
  created_id(report_test(@lab, dog, @pra, result))
}

pub data Labradors { black: Int, chocolate: Int, yellow: Int }

// Adds the traits brown and yellow, in that order.
pub fn add_labrador_colors() -> Labradors {
  (brown, yellow) = (add_trait("brown", is_visible: false), add_trait("yellow", is_visible: true))
  Labradors {
    black: created_id(add_color("black", shows: [], lacks: [brown, yellow])),
    chocolate: created_id(add_color("chocolate", shows: [brown], lacks: [yellow])),
    yellow: created_id(add_color("yellow", shows: [yellow], lacks: [])),
  }
}

pub const malformed_trait_ids: List<Text> = [
  "trait_id=x", "trait_id=", "trait_id", "trait_id=1&trait_id=2", "trait_id=1&trait_id=1",
  "trait_id=&trait_id=1", "trait_id=1.5", "trait_id=9223372036854775808", "trait_id=%ff",
]
