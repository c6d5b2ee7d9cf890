import json
import keys
import server/scenarios { anonymous }
import ./scenes { add_account, admin, with_server }

with scenarios
with keys.Keys, keys.KeyChecks = scenes.secrets()

test "only a breeder registers a dog" {
  with_server(() => {
    body = `{"name":"Rex","sex":"male"}`
    expect anonymous().post("/dogs", body).status() == 401
    expect add_account("lab", :laboratory).post("/dogs", body).status() == 403
    expect admin().post("/dogs", body).status() == 403
    expect add_account("ann", :breeder).post("/dogs", body).status() == 201
    expect anonymous().get("/dogs/1").body == `{"id":1,"name":"Rex","sex":"male","breeder_id":3}`
    expect anonymous().get("/dogs/2").status() == 404
  })
}

test "anyone can find a dog by its name or its breeder" {
  with_server(() => {
    (ann, bo) = (add_account("ann", :breeder), add_account("bo", :breeder))
    for breeder in [ann, bo] {
      for name in ["Rex", "Max"] { _ = scenes.add_dog(breeder, name, :male) }
    }

    expect anonymous().get("/dogs?name=rex").int_at("items.size") == 2
    expect anonymous().get("/dogs?name=rex&breeder_id=3").int_at("items.0.id") == 3
    next = anonymous().get("/dogs?limit=3").text_at("next")
    expect anonymous().get("/dogs?after={next}").int_at("items.0.id") == 4
  })
}

test "a name can't forge a line of a dog's report" {
  with_server(() => {
    ann = add_account("Ann", :breeder)
    for name in ["Pip is clear.\n\n\nAnother dog", "Pip\n"] {
      refused = ann.post("/dogs", json.object().put("name", name).put("sex", "male").finish())
      expect refused.status() == 400 and refused.text_at("field") == "name"
    }

    expect anonymous().get("/dogs").int_at("items.size") == 0
    for name in ["Zoë d'Été", "רקס", "Pi\u{200C}p"] { _ = scenes.add_dog(ann, name, :male) }
  })
}
