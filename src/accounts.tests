import keys
import server/scenarios { anonymous }
import ./scene { add_person, treasurer, with_server }

with scenarios, Keys, keys.KeyChecks = scene.fake_keys()

test "the treasurer adds an account, which needs a name and a known role" {
  with_server(() => {
    ann = `{"name":"Ann","role":"photographer"}`
    expect treasurer().post("/accounts", ann).int_at("id") == 2
    expect anonymous().post("/accounts", ann).status() == 401
    expect treasurer().post("/accounts", `{"name":" ","role":"client"}`).status() == 400
    expect treasurer().post("/accounts", `{"name":"Bo","role":"owner"}`).status() == 400
  })
}

test "only the treasurer hands out tokens, and a new token ends the last one" {
  with_server(() => {
    eve = add_person("eve", :editor)
    expect eve.api.post("/accounts", `{"name":"Eve","role":"treasurer"}`).status() == 403
    expect eve.api.post("/accounts/1/token", "").status() == 403
    expect treasurer().post("/accounts/99/token", "").status() == 404
    expect treasurer().post("/accounts/{eve.id}/token", "").status() == 201
    expect eve.api.get("/accounts").status() == 401
  })
}

test "a revoked token stops working" {
  with_server(() => {
    ann = add_person("ann", :photographer)
    expect treasurer().delete("/accounts/{ann.id}/token").status() == 204
    expect ann.api.get("/accounts").status() == 401
  })
}

test "revoking account 1's token stops ADMIN_TOKEN" {
  with_server(() => {
    tess = add_person("tess", :treasurer).api
    expect tess.delete("/accounts/1/token").status() == 204
    expect treasurer().get("/settlements").status() == 401
  })
}

test "replacing account 1's token stops ADMIN_TOKEN, and the new one is a treasurer's" {
  with_server(() => {
    replaced = treasurer().post("/accounts/1/token", "")
    expect replaced.status() == 201
    admin = scene.with_token("admin", replaced.text_at("token"))
    expect admin.post("/accounts", `{"name":"Ann","role":"photographer"}`).status() == 201
    expect treasurer().get("/settlements").status() == 401
  })
}

test "the treasurer sees every account, an editor the photographers', and others their own" {
  with_server(() => {
    (eve, ann) = (add_person("eve", :editor), add_person("ann", :photographer))
    post = add_person("post", :client)
    expect treasurer().get("/accounts").int_at("items.size") == 4
    seen = eve.api.get("/accounts")
    expect seen.int_at("items.size") == 2 and seen.text_at("items.1.name") == "ann"
    expect ann.api.get("/accounts").int_at("items.size") == 1
    expect post.api.get("/accounts").json_at("items") == `[{"id":4,"name":"post","role":"client"}]`
  })
}
