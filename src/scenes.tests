// Helpers for the tests that run the real server, beside an empty database.
import json
import keys { FakeKeys }
import server/db { Schema }
import server/scenarios { Reply, TestClient, anonymous, as_user }
import server/test_db
import ./access { Role, Sex }
import ./database
import ./genetics { State }
import ./main
import ./records { Record }
import ./reports { Report, TraitReport }
import ./wording { Sentence }

const admin_token: Str = "the admin's token for tests"

// The test database accepts any client, so its password is empty.
pub fn secrets() -> FakeKeys {
  FakeKeys.with_keys([("DATABASE_URL", "".bytes), ("ADMIN_TOKEN", admin_token.bytes)])
}

pub fn with_server(scene: fn()) { test_db.run(main.main, database.Migrations.steps, scene) }

pub fn with_token(name: Str, token: Str) -> TestClient {
  as_user(name).with_header("authorization", "Bearer {token}")
}

pub fn admin() -> TestClient { with_token("admin", admin_token) }

pub fn created_id(reply: Reply) -> Int {
  expect reply.status() == 201
  reply.int_at("id")
}

pub fn with_new_token(name: Str, account: Int) -> TestClient {
  with_token(name, admin().post("/accounts/{account}/token", "").text_at("token"))
}

pub fn add_account(name: Str, role: Role) -> TestClient {
  body = json.object().put("name", name).put("role", role).finish()
  with_new_token(name, created_id(admin().post("/accounts", body)))
}

pub fn add_dog(breeder: TestClient, name: Str, sex: Sex) -> Int {
  created_id(breeder.post("/dogs", json.object().put("name", name).put("sex", sex).finish()))
}

pub fn name_parent(breeder: TestClient, dog: Int, role: Str, parent: Int) -> Reply {
  breeder.post(
    "/dogs/{dog}/parents",
    json.object().put("role", role).put("parent_id", parent).finish(),
  )
}

pub fn add_trait(name: Str, is_visible: Bool) -> Int {
  body = json.object().put("name", name).put("is_visible", is_visible).finish()
  created_id(admin().post("/traits", body))
}

pub fn report_test(laboratory: TestClient, dog: Int, trait_id: Int, result: State) -> Reply {
  body = json.object().put("trait_id", trait_id).put("result", result).finish()
  laboratory.post("/dogs/{dog}/tests", body)
}

pub fn observe(breeder: TestClient, dog: Int, trait_id: Int, shows: Bool) -> Reply {
  body = json.object().put("trait_id", trait_id).put("shows", shows).finish()
  breeder.post("/dogs/{dog}/observations", body)
}

pub fn add_color(name: Str, shows: [Int], lacks: [Int]) -> Reply {
  admin().post(
    "/colors",
    json.object().put("name", name).put("shows", shows).put("lacks", lacks).finish(),
  )
}

pub fn record_coat(breeder: TestClient, dog: Int, color_id: Int) -> Reply {
  breeder.post("/dogs/{dog}/coat", json.object().put("color_id", color_id).finish())
}

pub data Labradors { black: Int, chocolate: Int, yellow: Int }

// Adds the traits brown and yellow, in that order.
pub fn add_labrador_colors() -> Labradors {
  brown_id = add_trait("brown", is_visible: false)
  yellow_id = add_trait("yellow", is_visible: true)
  Labradors {
    black: created_id(add_color("black", shows: [], lacks: [brown_id, yellow_id])),
    chocolate: created_id(add_color("chocolate", shows: [brown_id], lacks: [yellow_id])),
    yellow: created_id(add_color("yellow", shows: [yellow_id], lacks: [])),
  }
}

// ## A registry that's ready for dogs

// The ids of its traits.
pub const pra = 1
pub const brown = 2
pub const yellow = 3

// Ann is a breeder, and `lab` is Genelab. Each method returns the ids of what it adds.
pub data Registry { ann: TestClient, lab: TestClient, colors: Labradors }

pub fn open_registry() -> Registry {
  (ann, lab) = (add_account("Ann", :breeder), add_account("Genelab", :laboratory))
  expect add_trait("PRA", is_visible: false) == pra
  Registry { ann, lab, colors: add_labrador_colors() }
}

// A `result` is that of a test for PRA.
pub fn Registry.add(self, name: Str, sex: Sex, result: State? = none) -> Int {
  dog = add_dog(@ann, name, sex)
  if result is some(state) { _ = @tested(dog, state) }
  dog
}

pub fn Registry.tested(self, dog: Int, result: State, trait_id: Int = pra) -> Int {
  created_id(report_test(@lab, dog, trait_id, result))
}

pub fn Registry.coated(self, dog: Int, color_id: Int) -> Int {
  created_id(record_coat(@ann, dog, color_id))
}

pub fn Registry.name_sire(self, puppy: Int, sire: Int) -> Int {
  created_id(name_parent(@ann, puppy, "sire", sire))
}

pub fn Registry.name_dam(self, puppy: Int, dam: Int) -> Int {
  created_id(name_parent(@ann, puppy, "dam", dam))
}

pub fn Registry.name_parents(self, puppy: Int, sire: Int, dam: Int) -> List<Int> {
  [@name_sire(puppy, sire), @name_dam(puppy, dam)]
}

// Rex, Bea and their puppy Pip.
pub fn Registry.add_litter(self) -> (Int, Int, Int) {
  pip = @add("Pip", :male)  // Parents needn't be registered first.
  (rex, bea) = (@add("Rex", :male), @add("Bea", :female))
  _ = @name_parents(pip, rex, bea)
  (rex, bea, pip)
}

// ## Reading reports

// For a test of the status or the JSON itself. Others use `report` or `trait_report`.
pub fn get_report(dog: Int, query: Str = "") -> Reply {
  anonymous().get("/dogs/{dog}/traits{query}")
}

pub fn report(dog: Int, query: Str = "") -> Report {
  json.decode<Report>(get_report(dog, query).body)
}

// One trait's entry in the whole report.
pub fn trait_report(dog: Int, trait_id: Int = pra) -> TraitReport {
  report(dog).traits[trait_id - 1]
}

pub fn texts(sentences: [Sentence]) -> List<Text> { sentences.map(sentence => sentence.text) }

pub fn ids(records: [Record]) -> List<Int> { records.map(record => record.id) }

pub const notice: Str = "Some records are in dispute, and weren't used."

pub const malformed_trait_ids: List<Text> = [
  "trait_id=x", "trait_id=", "trait_id", "trait_id=1&trait_id=2", "trait_id=1&trait_id=1",
  "trait_id=&trait_id=1", "trait_id=1.5", "trait_id=9223372036854775808", "trait_id=%ff",
]
