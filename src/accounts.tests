import keys
import server/scenarios { anonymous }
import ./club { admin, with_server, with_token }

with scenarios
with Keys, keys.KeyChecks = club.test_keys()

test "only the admin adds an account, which needs a name and a role" {
  with_server(() => {
    ann = `{"name":"Ann","role":"collector"}`
    expect anonymous().post("/accounts", ann).status() == 401
    expect with_token("stranger", "a guess").post("/accounts", ann).status() == 401
    expect admin().post("/accounts", ann).int_at("id") == 2
    expect admin().post("/accounts", `{"name":" ","role":"collector"}`).status() == 400
    expect admin().post("/accounts", `{"name":"Ann"}`).status() == 400
  })
}
