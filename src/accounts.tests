import keys
import server/scenarios { anonymous }
import ./scene { treasurer, with_server }

with scenarios, Keys, keys.KeyChecks = scene.fake_keys()

test "the treasurer adds an account, which needs a name and a known role" {
  with_server(() => {
    ann = `{"name":"Ann","role":"photographer"}`
    expect treasurer().post("/accounts", ann).int_at("id") == 2
    expect anonymous().post("/accounts", ann).status() == 401
    expect treasurer().post("/accounts", `{"name":" ","role":"client"}`).status() == 400
    expect treasurer().post("/accounts", `{"name":"Bo","role":"owner"}`).status() == 400
  })
}
