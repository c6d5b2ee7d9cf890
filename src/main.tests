import json
import random
import server/scenarios { Reply, TestClient, anonymous, kill, start }
import ./genetics { State }
import ./model { Coat, Entry, Fact, Gene, dog_count }
import ./scenes { add_account, admin, with_server }

with scenarios
with Keys, KeyChecks = scenes.secrets()

test "only staff hand out tokens, and a new token ends the last one" {
  with_server(() => {
    ann = add_account("ann", :breeder)
    expect ann.post("/accounts/2/token", "").status() == 403
    expect admin().post("/accounts/2/token", "").status() == 201
    expect ann.post("/accounts/2/token", "").status() == 401
  })
}

// ## The server against the model
// The database is new, so the model's dogs, genes and coats have ids that count up from 1.

fn random_fact(edit rng: random.Rng) -> Fact {
  match rng.below(10) {
    0..=4 => :parent(rng.below(dog_count))
    5..=7 => :tested(Gene.all[rng.below(2)], max(rng.below(5) - 2, 0))  // mostly clear
    8 => :looks_yellow(rng.below(3) == 0)
    else => :coat(Coat.all[rng.below(3)])
  }
}

fn send(ann: TestClient, lab: TestClient, dog: Int, fact: Fact) -> Reply {
  match fact {
    :parent(parent) =>
      scenes.name_parent(ann, dog + 1, if parent % 2 == 0 { "sire" } else { "dam" }, parent + 1)
    :tested(gene, copies) => scenes.report_test(lab, dog + 1, Int(gene) + 1, State.all[copies])
    :looks_yellow(shows) => scenes.observe(ann, dog + 1, Int(Gene.yellow) + 1, shows)
    :coat(coat) => scenes.record_coat(ann, dog + 1, Int(coat) + 1)
  }
}

// Each listed contradiction has to be a real one. Returns the entries that are in none.
fn undisputed(ann: TestClient, entries: [Entry]) -> List<Entry> {
  var disputed = Set<Int>()
  listed = json.parse(ann.get("/contradictions").body)
  for item in listed.at("items").items() {
    var ids = Set<Int>()
    for record in item.at("records").items() { ids.add(record.at("id").int()) }
    gene = Gene.all[item.at("trait_id").int() - 1]
    expect model.worlds(entries.filter(entry => ids.has(entry.id)), gene).is_empty()
    disputed.add_all(ids)
  }

  entries.filter(entry => not disputed.has(entry.id))
}

fn expect_reports_to_match(standing: [Entry], trusted: [Entry]) {
  worlds = Gene.all.map(gene => model.worlds(trusted, gene))
  for dog in 0..dog_count {
    report = json.parse(anonymous().get("/dogs/{dog + 1}/traits").body)
    for gene in Gene.all {
      told = report.at("traits").item(Int(gene))
      states = model.states_of(dog, worlds[Int(gene)])
      expect not states.is_empty() and told.at("could_be").decode<List<Text>>() == states
      expect told.at("verdict").text() == if states.size == 1 { states[0] } else { "undetermined" }

      var cited = Set<Int>()
      for step in told.at("reasoning").items() {
        cited.extend(step.at("record_ids").decode<List<Int>>())
      }

      grounds = trusted.filter(entry => cited.has(entry.id))
      expect grounds.size == cited.size
        and model.states_of(dog, model.worlds(grounds, gene)) == states

      if states == ["clear"] {
        expect standing.all(entry => entry.dog != dog or model.is_true(entry.fact, gene, copies: 0))
      }
    }
  }
}

test "verdicts, reasoning and contradictions agree with the model" (seed: u64) {
  set_time_limit(5m)
  with_server(() => {
    (ann, lab) = (add_account("Ann", :breeder), add_account("Genelab", :laboratory))
    _ = scenes.add_labrador_colors()
    for dog in 0..dog_count {
      _ = scenes.add_dog(ann, "Dog {dog}", if dog % 2 == 0 { :male } else { :female })
    }

    var rng = random.new(seed), standing = List<Entry>()
    for turn in 1..=30 {
      if standing.size > 4 and rng.below(4) == 0 {
        withdrawn = standing.remove(rng.below(standing.size))
        author = if withdrawn.fact is :tested(..) { lab } else { ann }
        expect author.delete("/records/{withdrawn.id}").status() == 204
      } else {
        (dog, fact) = (rng.below(dog_count), random_fact(edit rng))
        reply = send(ann, lab, dog, fact)
        expect reply.status() == if model.accepts(standing, dog, fact) { 201 } else { 409 }
        if reply.status() == 201 { standing.push(Entry { id: reply.int_at("id"), dog, fact }) }
      }

      if turn == 20 {
        kill()
        start([])
      }

      if turn % 5 == 0 { expect_reports_to_match(standing, undisputed(ann, standing)) }
    }
  })
}
