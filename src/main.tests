import json
import random
import tasks
import server/scenarios { Reply, TestClient, anonymous, kill, start }
import ./genetics { Pair, State }
import ./kennels
import ./model { Contradiction, Entry, Fact, Gene, dog_count }
import ./scenes { add_account, admin, open_registry, trait_report, with_server }
import ./wording { Sentence }

with scenarios
with Keys, KeyChecks = scenes.secrets()

test "only staff hand out tokens, and a new token ends the last one" {
  with_server(() => {
    ann = add_account("ann", :breeder)
    expect ann.post("/accounts/2/token", "").status() == 403
    expect admin().post("/accounts/2/token", "").status() == 201
    expect ann.post("/accounts/2/token", "").status() == 401
  })
}

test "a repeated request for a token ends the first, even with the same idempotency key" {
  with_server(() => {
    cy = scenes.created_id(admin().post("/accounts", `{"name": "Cy", "role": "breeder"}`))
    retrying = admin().with_header("idempotency-key", "a token for Cy")
    replies = List.filled_by(2, _ => retrying.post("/accounts/{cy}/token", ""))
    expect replies.all(reply => reply.status() == 201)

    (first, second) = (replies[0].text_at("token"), replies[1].text_at("token"))
    expect first != second
    expect scenes.with_token("Cy", first).get("/contradictions").status() == 401
    expect scenes.with_token("Cy", second).get("/contradictions").status() == 200
  })
}

test "the admin's token is only a setting, so it can't be replaced by a request" {
  with_server(() => {
    refused = admin().post("/accounts/1/token", "")
    expect refused.status() == 409 and refused.text_at("code") == "token_is_a_setting"
    expect admin().get("/contradictions").status() == 200
  })
}

// Sends the request's headers, and ends its body only after the account's token has been replaced.
fn status_if_held(client: TestClient, account: Int, method: Str, path: Str, body: Str) -> Int {
  (reply, _) = tasks.all(
    () => client.with_slow_body(2s).call(method, path, body),
    () => {
      scenarios.wait(1s)
      expect admin().post("/accounts/{account}/token", "").status() == 201
    },
  )
  reply.status()
}

test "a stolen token can't finish a test result once it's been replaced" {
  with_server(() => {
    registry = open_registry()
    (_, _, pip) = registry.add_litter()
    body = `{"trait_id": 1, "result": "clear"}`
    expect status_if_held(registry.lab, 3, "POST", "/dogs/{pip}/tests", body) == 401
    expect trait_report(pip).verdict == :undetermined
  })
}

test "no write is saved once its token has been replaced, and each is with the new one" {
  with_server(() => {
    registry = open_registry()
    (rex, bea, _) = registry.add_litter()
    tested = registry.tested(rex, :clear)
    _ = add_account("Sam", :staff)
    (ann, lab, sam) = (2, 3, 4)
    writes: List<(Int, Text, Text, Text)> = [
      (ann, "POST", "/dogs", `{"name": "Tot", "sex": "male"}`),
      (ann, "POST", "/dogs/{rex}/parents", "\{\"role\": \"dam\", \"parent_id\": {bea}}"),
      (ann, "POST", "/dogs/{rex}/coat", "\{\"color_id\": {registry.colors.black}}"),
      (ann, "POST", "/dogs/{rex}/observations", `{"trait_id": 3, "shows": false}`),
      (lab, "POST", "/dogs/{rex}/tests", `{"trait_id": 1, "result": "clear"}`),
      (lab, "DELETE", "/records/{tested}", `{  }`),
      (sam, "DELETE", "/records/1", `{  }`),
      (sam, "POST", "/traits", `{"name": "merle", "is_visible": true}`),
      (sam, "POST", "/colors", `{"name": "white"}`),
      (sam, "POST", "/accounts", `{"name": "Mal", "role": "staff"}`),
      (sam, "POST", "/accounts/{sam}/token", `{  }`),
    ]

    held = writes.map(
      ((id, method, path, body)) => status_if_held(
        scenes.with_new_token("old", id),
        id,
        method,
        path,
        body,
      )
    )
    expect held == List.filled(writes.size, 401)
    for (id, method, path, body) in writes {
      expect scenes.with_new_token("new", id).call(method, path, body).status()
        == if method == "DELETE" { 204 } else { 201 }
    }
  })
}

test "when two of the staff replace each other's tokens at once, only one does" {
  with_server(() => {
    staff = ["Sam", "Mal"].map(name => add_account(name, :staff))
    statuses = simulate(only: [], () => {
      tasks.map_index(2, i => staff[i].post("/accounts/{3 - i}/token", "").status())
    })

    expect statuses.sorted() == [201, 401]
  })
}

// Tokens are the only secrets, and the reasoning reads the accounts that hold their hashes.
test "nothing that others are told depends on an account's token" {
  with_server(() => {
    registry = open_registry()
    (rex, bea, pip) = registry.add_litter()
    _ = registry.tested(rex, :clear)
    _ = registry.tested(bea, :clear)
    _ = registry.tested(bea, :carrier)
    before = told_to_others(pip, bea)
    for id in [2, 3] {
      expect admin().post("/accounts/{id}/token", "").status() == 201
    }

    expect registry.lab.get("/contradictions").status() == 401
    expect told_to_others(pip, bea) == before
  })
}

fn told_to_others(pip: Int, bea: Int) -> List<Text> {
  paths = ["/dogs", "/dogs/{pip}/traits", "/dogs/{bea}/contradictions", "/dogs/{bea}/records"]
  replies = paths.map(path => anonymous().get(path))
  expect replies.all(reply => reply.status() == 200)
  replies.map(reply => reply.body)
}

// ## The server against the model
// The database is new, so the model's dogs, genes and coats have ids that count up from 1.

data People { breeders: List<TestClient>, lab: TestClient }

// Which of the two breeders has this dog.
fn kennel_of(dog: Int) -> Int { dog / 3 }

fn People.author_of(self, dog: Int, fact: Fact) -> TestClient {
  if fact is :tested(..) { @lab } else { @breeders[kennel_of(dog)] }
}

fn send(author: TestClient, dog: Int, fact: Fact) -> Reply {
  match fact {
    :parent(parent) =>
      scenes.name_parent(author, dog + 1, if parent % 2 == 0 { "sire" } else { "dam" }, parent + 1)
    :tested(gene, copies) => scenes.report_test(author, dog + 1, Int(gene) + 1, State.all[copies])
    :looks_yellow(shows) => scenes.observe(author, dog + 1, Int(Gene.yellow) + 1, shows)
    :coat(coat) => scenes.record_coat(author, dog + 1, Int(coat) + 1)
  }
}

fn ids_in(records: json.Node) -> List<Int> {
  var ids = List<Int>()
  for record in records.items() { ids.push(record.at("id").int()) }
  ids
}

// The reply lists just the model's contradictions that have a wanted entry, with just their
// entries.
fn expect_to_list(reply: Reply, contradictions: [Contradiction], is_wanted: fn(Entry) -> Bool) {
  page = json.parse(reply.body)
  var listed = List<(Int, Int, List<Int>)>()
  for item in page.at("items").items() {
    listed.push((item.at("trait_id").int(), item.at("dog_id").int(), ids_in(item.at("records"))))
  }

  wanted = contradictions.filter(each => each.named.any(entry => is_wanted(entry)))
  expect listed
    == wanted.map(each => (Int(each.gene) + 1, each.dog + 1, each.named.map(entry => entry.id)))
}

fn expect_contradictions_to_match(people: People, standing: [Entry]) {
  contradictions = model.contradictions(standing)
  for each in contradictions { expect model.worlds(each.named, each.gene).is_empty() }

  expect_to_list(
    people.lab.get("/contradictions"),
    contradictions,
    entry => entry.fact is :tested(..),
  )
  for nth, breeder in people.breeders {
    dogs = List.filled_by(dog_count, dog => dog).filter(dog => kennel_of(dog) == nth)
    listed = breeder.get("/contradictions")
    expect_to_list(listed, contradictions, entry => dogs.any(dog => entry.names(dog)))
  }

  for dog in 0..dog_count {
    listed = anonymous().get("/dogs/{dog + 1}/contradictions")
    expect_to_list(listed, contradictions, entry => entry.names(dog))
  }
}

// A reply about one gene has the same entry as the whole reply, and shows no record that's beside
// the point. `path` ends where a field of the query can begin.
fn expect_each_gene_alone_to_match(standing: [Entry], path: Str, whole: json.Doc) {
  for gene in Gene.all {
    reply = anonymous().get("{path}trait_id={Int(gene) + 1}")
    one = json.parse(reply.body)
    told = one.at("traits").item(0)
    expect reply.int_at("traits.size") == 1
    expect told.json() == whole.at("traits").item(Int(gene)).json()
    expect ids_in(one.at("set_aside"))
      == model.to_the_point(standing, ids_in(whole.at("set_aside")), gene)

    sentences =
      told.at("reasoning").decode<List<Sentence>>() + told.at("warnings").decode<List<Sentence>>()
    cited = sentences.flat_map(sentence => sentence.record_ids)
    expect model.to_the_point(standing, cited, gene) == cited
  }
}

fn expect_reports_to_match(standing: [Entry]) {
  trusted = model.undisputed(standing)
  worlds = Gene.all.map(gene => model.worlds(trusted, gene))
  for dog in 0..dog_count {
    report = json.parse(anonymous().get("/dogs/{dog + 1}/traits").body)
    expect ids_in(report.at("set_aside")) == model.set_aside_for(standing, dog)
    expect_each_gene_alone_to_match(standing, "/dogs/{dog + 1}/traits?", report)
    for gene in Gene.all {
      told = report.at("traits").item(Int(gene))
      states = model.states_of(dog, worlds[Int(gene)])
      expect not states.is_empty() and told.at("could_be").decode<List<Text>>() == states
      expect told.at("verdict").text() == if states.size == 1 { states[0] } else { "undetermined" }

      warnings = told.at("warnings").decode<List<Sentence>>()
      expect warnings.map(warning => (warning.dog_id, warning.record_ids[0]))
        == model.warned_of(standing, dog, gene).map(entry => (entry.dog + 1, entry.id))

      var cited = Set<Int>()
      for step in told.at("reasoning").items() {
        cited.extend(step.at("record_ids").decode<List<Int>>())
      }

      grounds = trusted.filter(entry => cited.has(entry.id))
      expect grounds.size == cited.size
        and model.states_of(dog, model.worlds(grounds, gene)) == states

      if states == ["clear"] {
        expect standing.all(entry => entry.dog != dog or model.is_true(entry.fact, gene, copies: 0))
      }
    }
  }
}

fn expect_mating_to_match(standing: [Entry], sire: Int, dam: Int) {
  path = "/matings?sire_id={sire + 1}&dam_id={dam + 1}"
  plan = json.parse(anonymous().get(path).body)
  expect_each_gene_alone_to_match(standing, "{path}&", plan)
  shown = model.set_aside_for(standing, sire) + model.set_aside_for(standing, dam)
  expect ids_in(plan.at("set_aside")) == Set.of(shown).keys().sorted()
  for gene in Gene.all {
    told = plan.at("traits").item(Int(gene))
    expect told.at("pairs").decode<List<Pair>>().map(pair => (Int(pair.sire), Int(pair.dam)))
      == model.pairs_of(sire, dam, model.worlds(model.undisputed(standing), gene))

    // The model has Ann make every record.
    summary = told.at("summary").text().replace("Genelab", "Ann").replace("Bo ", "Ann ")
    expect summary == model.mating_summary(standing, sire, dam, gene)
  }
}

test "verdicts, reasoning and contradictions agree with the model" (seed: u64) {
  set_time_limit(5m)
  with_server(() => {
    breeders: List<TestClient> = [add_account("Ann", :breeder), add_account("Bo", :breeder)]
    people = People { breeders, lab: add_account("Genelab", :laboratory) }
    _ = scenes.add_labrador_colors()
    for dog in 0..dog_count {
      _ = scenes.add_dog(
        breeders[kennel_of(dog)],
        "Dog {dog}",
        if dog % 2 == 0 { :male } else { :female },
      )
    }

    var rng = random.new(seed), standing = List<Entry>()
    for turn in 1..=30 {
      if standing.size > 4 and rng.below(4) == 0 {
        withdrawn = standing.remove(rng.below(standing.size))
        author = people.author_of(withdrawn.dog, withdrawn.fact)
        expect author.delete("/records/{withdrawn.id}").status() == 204
      } else {
        (dog, fact) = (rng.below(dog_count), kennels.random_fact(edit rng))
        reply = send(people.author_of(dog, fact), dog, fact)
        expect reply.status() == if model.accepts(standing, dog, fact) { 201 } else { 409 }
        if reply.status() == 201 { standing.push(Entry { id: reply.int_at("id"), dog, fact }) }
      }

      if turn == 20 {
        kill()
        start([])
      }

      if turn % 5 == 0 {
        expect_contradictions_to_match(people, standing)
        expect_reports_to_match(standing)
        expect_mating_to_match(standing, sire: turn % 3 * 2, dam: turn % 2 * 2 + 1)
      }
    }
  })
}
