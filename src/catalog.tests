import keys
import server/scenarios { anonymous }
import ./scenes { add_account, admin, with_server }

with scenarios
with keys.Keys, keys.KeyChecks = scenes.secrets()

test "only staff add a trait, and only once" {
  with_server(() => {
    body = `{"name":"PRA","is_visible":false}`
    expect anonymous().post("/traits", body).status() == 401
    expect add_account("ann", :breeder).post("/traits", body).status() == 403
    expect add_account("lab", :laboratory).post("/traits", body).status() == 403
    expect admin().post("/traits", body).body == `{"id":1,"name":"PRA","is_visible":false}`
    expect admin().post("/traits", body).text_at("code") == "name_taken"
    expect admin().post("/traits", `{"name":" ","is_visible":false}`).status() == 400
    expect admin().post("/traits", `{"name":"a\u0000","is_visible":false}`).status() == 400
    expect anonymous().get("/traits").json_at("items")
      == `[{"id":1,"name":"PRA","is_visible":false}]`
  })
}

test "staff say which traits a coat color shows, and which it lacks" {
  with_server(() => {
    (brown, yellow) =
      (scenes.add_trait("brown", is_visible: false), scenes.add_trait("yellow", is_visible: true))
    expect add_account("ann", :breeder).post("/colors", `{"name":"black"}`).status() == 403
    expect scenes.add_color("odd", shows: [brown], lacks: [brown]).text_at("code")
      == "repeated_trait"
    expect scenes.add_color("odd", shows: [], lacks: [99]).text_at("code") == "unknown_trait"
    expect scenes.add_color("chocolate", shows: [brown], lacks: [yellow]).status() == 201
    expect scenes.add_color("chocolate", shows: [], lacks: []).text_at("code") == "name_taken"
    expect anonymous().get("/colors").json_at("items")
      == `[{"id":1,"name":"chocolate","shows":[1],"lacks":[2]}]`
  })
}
