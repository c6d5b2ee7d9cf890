import server/scenarios
import ./scenes { add_account, admin, with_server }

with scenarios
with Keys, KeyChecks = scenes.secrets()

test "only staff hand out tokens, and a new token ends the last one" {
  with_server(() => {
    ann = add_account("ann", :breeder)
    expect ann.post("/accounts/2/token", "").status() == 403
    expect admin().post("/accounts/2/token", "").status() == 201
    expect ann.post("/accounts/2/token", "").status() == 401
  })
}
