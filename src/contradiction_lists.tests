import keys
import random
import server/scenarios { anonymous }
import ./genetics { State }
import ./kennels
import ./model
import ./scenes {
  add_account, add_dog, brown, created_id, name_parent, open_registry, pra, trait_report,
  with_server,
}

with scenarios
with keys.Keys, keys.KeyChecks = scenes.secrets()

test "everyone whose dog or record is in a contradiction sees it, until it's put right" {
  with_server(() => {
    registry = open_registry()
    (rex, _, _) = registry.add_litter()
    (bo, cy) = (add_account("Bo", :breeder), add_account("Cy", :breeder))
    (tot, kit) = (add_dog(bo, "Tot", :male), add_dog(cy, "Kit", :male))
    link = created_id(name_parent(bo, tot, "sire", rex))
    _ = created_id(name_parent(cy, kit, "sire", rex))
    (clear, affected) = (registry.tested(rex, :clear), registry.tested(tot, :affected))

    for party in [registry.ann, bo, registry.lab] {
      listed = party.get("/contradictions")
      expect listed.int_at("items.size") == 1 and listed.int_at("items.0.dog_id") == tot
      expect listed.int_at("items.0.records.size") == 3
      for i, id in [link, clear, affected] { expect listed.int_at("items.0.records.{i}.id") == id }
      expect listed.text_at("items.0.reasoning.1.text")
        .starts_with("Tot isn't affected, since his sire")
      expect listed.text_at("items.0.reasoning.2.text").starts_with("Tot is affected, since a test")
    }

    expect cy.get("/contradictions").int_at("items.size") == 0
    expect anonymous().get("/contradictions").status() == 401
    expect anonymous().get("/dogs/{rex}/contradictions").int_at("items.size") == 1
    expect anonymous().get("/dogs/{kit}/contradictions").int_at("items.size") == 0
    expect anonymous().get("/dogs/99/contradictions").status() == 404
    expect trait_report(rex).verdict == :undetermined

    expect bo.delete("/records/{link}").status() == 204
    expect registry.ann.get("/contradictions").int_at("items.size") == 0
    expect trait_report(rex).verdict == :clear
  })
}

test "a contradiction about a sire doesn't hide one about his puppy" {
  with_server(() => {
    (registry, bo) = (open_registry(), add_account("Bo", :breeder))
    (rex, _, _) = registry.add_litter()
    (tot, max) = (add_dog(bo, "Tot", :male), registry.add("Max", :male))
    _ = created_id(name_parent(bo, tot, "sire", rex))
    _ = registry.tested(rex, :affected)
    _ = registry.tested(tot, :clear)
    _ = registry.tested(max, :clear)
    before = bo.get("/contradictions")
    expect before.int_at("items.0.dog_id") == tot

    _ = registry.name_sire(rex, max)
    expect trait_report(tot).verdict == :undetermined
    expect bo.get("/contradictions").body == before.body
    expect trait_report(rex).could_be == [State.clear, :carrier, :affected]
  })
}

test "contradictions come a page at a time" {
  with_server(() => {
    registry = open_registry()
    (rex, bea, pip) = registry.add_litter()
    for dog in [rex, bea, pip] {
      _ = registry.tested(dog, :clear)
      _ = registry.tested(dog, :carrier)
    }

    first = registry.ann.get("/contradictions?limit=2")
    expect [first.int_at("items.0.dog_id"), first.int_at("items.1.dog_id")] == [pip, rex]
    second = registry.ann.get("/contradictions?limit=1&after={first.text_at("next")}")
    expect second.int_at("items.0.dog_id") == bea and not second.contains(`"next":"`)
    expect registry.ann.get("/contradictions?after=nonsense").status() == 400
    expect add_account("Di", :breeder).get("/contradictions").int_at("items.size") == 0
  })
}

test "an account's contradictions are in order of trait, and a page has 1 to 100" {
  with_server(() => {
    registry = open_registry()
    (rex, bea, pip) = registry.add_litter()
    (tot, una) = (registry.add("Tot", :male), registry.add("Una", :female))
    for dog in [rex, bea] { _ = registry.tested(dog, :clear, brown) }
    _ = registry.name_sire(tot, pip)
    _ = registry.coated(tot, registry.colors.chocolate)
    _ = registry.tested(una, :clear)
    _ = registry.tested(una, :carrier)

    listed = registry.ann.get("/contradictions")
    items = json.parse(listed.body).at("items").decode<List<Contradiction>>()
    expect items.map(item => (item.trait_id, item.dog_id)) == [(pra, una), (brown, tot)]
    expect registry.lab.get("/contradictions").body == listed.body

    of_admin = scenes.admin().get("/contradictions")
    expect of_admin.status() == 200 and of_admin.json_at("items") == "[]"
    for (limit, status) in [(0, 400), (100, 200), (101, 400)] {
      expect registry.ann.get("/contradictions?limit={limit}").status() == status
    }
  })
}

// The server's own comparison with the model is too slow to reach many of the rarer shapes.
test "each contradiction names just the records that the model does" {
  set_time_limit(2m)
  var rng = random.new(4), long_ones = 0
  for _ in 0..1_500 {
    entries = kennels.random_entries(edit rng)
    (relatives, contradictions) = (Family(kennels.rows_of(entries)), model.contradictions(entries))
    listed = page_of(relatives, :account(kennels.author_id), (0, 0), 100).items
    expect listed.map(item => (item.trait_id, item.dog_id, item.records.map(record => record.id)))
      == contradictions.map(
        each => (Int(each.gene) + 1, each.dog + 1, each.named.map(entry => entry.id))
      )

    disputed = relatives.disputed_records()
    expect entries.filter(entry => not disputed.has(entry.id)) == model.undisputed(entries)
    long_ones += contradictions.count(each => each.named.size >= 7)
  }

  expect long_ones >= 50
}

// The start of a list that's in order, by the rule in NOTES.md.
fn first_page(listed: [Contradiction], limit: Int) -> Page<Contradiction> {
  var size = 0
  while size < min(limit, listed.size) and listed[..size].sum(item => item.records.size) < 5_000 {
    size += 1
  }

  if size == listed.size { return Page { items: listed, next: none } }
  Page { items: listed[..size], next: "{listed[size - 1].trait_id}.{listed[size - 1].dog_id}" }
}

test "however the families are split into batches, their pages merge into the page for them all" {
  set_time_limit(2m)
  record = kennels.rows_of([model.Entry { id: 1, dog: 0, fact: :coat(:black) }]).records[0]
  var rng = random.new(11), long_ones = 0
  for _ in 0..500 {
    var listed = List<Contradiction>(), batches = List.filled(3, List<Contradiction>())
    for place in 0..12 {
      if rng.below(3) == 0 { continue }
      records = List.filled(if rng.below(5) == 0 { 2_500 } else { 1 }, record)
      item = Contradiction {
        trait_id: place / 4,
        dog_id: place % 4,
        summary: "",
        records,
        reasoning: [],
      }

      batches[rng.below(3)].push(item)
      listed.push(item)
    }

    limit = PageSize(1 + rng.below(12))
    var page = first_page([], limit)
    for batch in batches { page = merged(page, first_page(batch, limit), limit) }

    whole = first_page(listed, limit)
    expect page.items == whole.items and page.next == whole.next
    if page.next is not none and page.items.size < limit { long_ones += 1 }
  }

  expect long_ones >= 20
}
