import keys
import tasks
import server/scenarios { anonymous }
import ./scenes {
  add_account, add_dog, add_trait, admin, created_id, name_parent, observe, record_coat,
  report_test, with_server,
}

with scenarios
with keys.Keys, keys.KeyChecks = scenes.secrets()

test "only a dog's breeder names its parents, who may be anyone's" {
  with_server(() => {
    (ann, bo) = (add_account("ann", :breeder), add_account("bo", :breeder))
    (pip, rex) = (add_dog(ann, "Pip", :male), add_dog(bo, "Rex", :male))
    expect name_parent(bo, pip, "sire", rex).status() == 403
    expect name_parent(add_account("lab", :laboratory), pip, "sire", rex).status() == 403
    expect name_parent(ann, 99, "sire", rex).status() == 404
    expect name_parent(ann, pip, "sire", 99).text_at("code") == "unknown_parent"
    expect name_parent(ann, pip, "dam", rex).text_at("code") == "wrong_sex"
    expect name_parent(ann, pip, "sire", rex).status() == 201
    expect anonymous().get("/dogs/{pip}/records").int_at("items.0.parent_id") == rex
  })
}

test "a sire is replaced only after he's withdrawn, by the record's author or by staff" {
  with_server(() => {
    (ann, bo) = (add_account("ann", :breeder), add_account("bo", :breeder))
    [pip, rex, max] =
      ["Pip", "Rex", "Max"].map(name => add_dog(ann, name, :male)) else panic("three")
    first = created_id(name_parent(ann, pip, "sire", rex))
    expect name_parent(ann, pip, "sire", max).text_at("code") == "already_recorded"
    expect bo.delete("/records/{first}").status() == 403
    expect ann.delete("/records/{first}").status() == 204
    withdrawn_at = anonymous().get("/records/{first}").text_at("withdrawn_at")

    second = created_id(name_parent(ann, pip, "sire", max))
    expect admin().delete("/records/{second}").status() == 204
    expect name_parent(ann, rex, "sire", pip).status() == 201

    scenarios.wait(1m)
    expect ann.delete("/records/{first}").status() == 204
    expect anonymous().get("/records/{first}").text_at("withdrawn_at") == withdrawn_at
  })
}

test "a dog can't be its own ancestor" {
  with_server(() => {
    ann = add_account("ann", :breeder)
    (rex, bea, pip) =
      (add_dog(ann, "Rex", :male), add_dog(ann, "Bea", :female), add_dog(ann, "Pip", :male))
    expect name_parent(ann, rex, "sire", rex).text_at("code") == "own_ancestor"
    expect name_parent(ann, bea, "sire", rex).status() == 201
    expect name_parent(ann, pip, "dam", bea).status() == 201
    expect name_parent(ann, rex, "sire", pip).text_at("code") == "own_ancestor"
    expect name_parent(ann, pip, "sire", rex).status() == 201  // Inbreeding isn't a loop.
  })
}

test "when three links would close a loop at once, one is refused" {
  with_server(() => {
    breeders = ["ann", "bo", "cy"].map(name => add_account(name, :breeder))
    dogs = breeders.map(breeder => add_dog(breeder, "Rex", :male))
    statuses = simulate(only: [], () => {
      tasks.map_index(3, i => name_parent(breeders[i], dogs[i], "sire", dogs[(i + 1) % 3]).status())
    })

    expect statuses.sorted() == [201, 201, 409]
  })
}

test "when two sires are named at once, only one is recorded" {
  with_server(() => {
    ann = add_account("ann", :breeder)
    dogs = ["Rex", "Max", "Pip"].map(name => add_dog(ann, name, :male))
    statuses = simulate(only: [], () => {
      tasks.map_index(2, i => name_parent(ann, dogs[2], "sire", dogs[i]).status())
    })

    expect statuses.sorted() == [201, 409]
  })
}

test "only a laboratory records a test, and the dog's breeder can't withdraw it" {
  with_server(() => {
    (ann, lab) = (add_account("ann", :breeder), add_account("lab", :laboratory))
    (rex, pra) = (add_dog(ann, "Rex", :male), add_trait("PRA", is_visible: false))
    for other in [ann, admin()] { expect report_test(other, rex, pra, :clear).status() == 403 }
    expect report_test(lab, 99, pra, :clear).status() == 404
    expect report_test(lab, rex, 99, :clear).text_at("code") == "unknown_trait"

    id = created_id(report_test(lab, rex, pra, :carrier))
    expect anonymous().get("/records/{id}").text_at("result") == "carrier"
    for other in [ann, add_account("rival", :laboratory)] {
      expect other.delete("/records/{id}").status() == 403
    }

    expect lab.delete("/records/{id}").status() == 204
  })
}

test "only a dog's breeder records how it looks, and only for a visible trait" {
  with_server(() => {
    ann = add_account("ann", :breeder)
    rex = add_dog(ann, "Rex", :male)
    (pra, long) = (add_trait("PRA", is_visible: false), add_trait("long coat", is_visible: true))
    expect observe(add_account("bo", :breeder), rex, long, shows: true).status() == 403
    expect observe(ann, rex, pra, shows: false).text_at("code") == "not_visible"
    expect observe(ann, rex, long, shows: false).json_at("shows") == "false"
  })
}

test "a dog has one coat at a time, which its breeder records" {
  with_server(() => {
    ann = add_account("ann", :breeder)
    (rex, black) = (add_dog(ann, "Rex", :male), created_id(scenes.add_color("black", [], [])))
    expect record_coat(add_account("bo", :breeder), rex, black).status() == 403
    expect record_coat(ann, rex, 99).text_at("code") == "unknown_color"
    id = created_id(record_coat(ann, rex, black))
    expect record_coat(ann, rex, black).text_at("code") == "already_recorded"
    expect ann.delete("/records/{id}").status() == 204
    expect record_coat(ann, rex, black).status() == 201
  })
}

// A second copy would outlast the withdrawal of the first.
test "a retry doesn't record a test twice, even if a reply is lost" {
  with_server(() => {
    rex = add_dog(add_account("ann", :breeder), "Rex", :male)
    pra = add_trait("PRA", is_visible: false)
    lab = add_account("lab", :laboratory).with_header("idempotency-key", "sample 1")
    _ = simulate(only: [:lost_reply], () => report_test(lab, rex, pra, :clear))
    expect report_test(lab, rex, pra, :clear).status() == 201
    expect anonymous().get("/dogs/{rex}/records").int_at("items.size") == 1
  })
}
