import keys
import tasks
import server/scenarios { anonymous, kill, start }
import ./database/table_steps
import ./scene { add_person, treasurer, with_new_key, with_server }

with scenarios, Keys, keys.KeyChecks = scene.fake_keys()

test "the treasurer adds an account, which needs a name and a known role" {
  with_server(() => {
    ann = `{"name":"Ann","role":"photographer"}`
    expect treasurer().post("/accounts", ann).int_at("id") == 2
    expect anonymous().post("/accounts", ann).status() == 401
    expect treasurer().post("/accounts", `{"name":" ","role":"client"}`).status() == 400
    expect treasurer().post("/accounts", `{"name":"Bob","role":"owner"}`).status() == 400
  })
}

test "only the treasurer hands out tokens, and a new token ends the last one" {
  with_server(() => {
    eve = add_person("eve", :editor)
    expect eve.api.post("/accounts", `{"name":"Eve","role":"treasurer"}`).status() == 403
    expect eve.api.post("/accounts/1/token", "").status() == 403
    expect treasurer().post("/accounts/99/token", "").status() == 404
    expect treasurer().post("/accounts/{eve.id}/token", "").status() == 201
    expect eve.api.get("/accounts").status() == 401
  })
}

test "a revoked token stops working" {
  with_server(() => {
    ann = add_person("ann", :photographer)
    expect treasurer().delete("/accounts/{ann.id}/token").status() == 204
    expect ann.api.get("/accounts").status() == 401
  })
}

test "revoking account 1's token stops ADMIN_TOKEN, once another treasurer can sign in" {
  with_server(() => {
    expect_last_treasurer(treasurer().delete("/accounts/1/token"))
    id = scene.added(treasurer().post("/accounts", `{"name":"Tess","role":"treasurer"}`))
    _ = add_person("eve", :editor)
    expect_last_treasurer(treasurer().delete("/accounts/1/token"))

    tess = scene.with_token("tess", treasurer().post("/accounts/{id}/token", "").text_at("token"))
    expect tess.delete("/accounts/1/token").status() == 204
    expect treasurer().get("/settlements").status() == 401
    kill()
    start([])
    expect treasurer().get("/settlements").status() == 401

    expect_last_treasurer(tess.delete("/accounts/{id}/token"))
    expect tess.delete("/accounts/99/token").status() == 404
    expect tess.get("/settlements").status() == 200
  })
}

fn expect_last_treasurer(reply: scenarios.Reply) {
  expect reply.status() == 409 and reply.text_at("code") == "last_treasurer"
}

test "of the last two treasurers, only one is revoked, even at once" {
  with_server(() => {
    both = [treasurer(), add_person("tess", :treasurer).api]
    ids = each([1, 2], [2, 1])
    replies = simulate(only: [], () => {
      tasks.map_index(2, at => both[at].delete("/accounts/{ids[at]}/token"))
    })

    expect replies.map(reply => reply.status()).sorted() is [204, 401] | [204, 409]
    expect both.map(api => api.get("/settlements").status()).sorted() == [200, 401]
  })
}

// The library signs a slow request in again, and drops it with a 503 if that fails.
test "a treasurer can't outlast a revocation by sending a request slowly" {
  with_server(() => {
    tess = add_person("tess", :treasurer).api
    replies = tasks.map_index(2, at => {
      if at == 0 {
        return treasurer().with_slow_body(20s).post("/accounts/1/token", "\{        }")
      }

      scenarios.wait(5s)
      tess.delete("/accounts/1/token")
    })

    expect replies.map(reply => reply.status()) == [503, 204]
    expect_last_treasurer(tess.delete("/accounts/2/token"))  // So account 1 got no token.
  })
}

test "replacing account 1's token stops ADMIN_TOKEN, and the new one is a treasurer's" {
  with_server(() => {
    _ = add_person("tess", :treasurer)
    replaced = treasurer().post("/accounts/1/token", "")
    expect replaced.status() == 201
    admin = scene.with_token("admin", replaced.text_at("token"))
    expect admin.post("/accounts", `{"name":"Ann","role":"photographer"}`).status() == 201
    expect treasurer().get("/settlements").status() == 401
  })
}

// The status of a request that's sent with the token in that reply.
fn sign_in_status(handed_out: scenarios.Reply) -> Int {
  expect handed_out.status() == 201
  scene.with_token("holder", handed_out.text_at("token")).get("/accounts").status()
}

test "a treasurer replaces their own token only if another could make good a lost reply" {
  with_server(() => {
    keyed = with_new_key(treasurer())
    expect_last_treasurer(keyed.post("/accounts/1/token", ""))
    id = scene.added(treasurer().post("/accounts", `{"name":"Tess","role":"treasurer"}`))
    expect_last_treasurer(keyed.post("/accounts/1/token", ""))

    tess = scene.with_token("tess", treasurer().post("/accounts/{id}/token", "").text_at("token"))
    for status in [201, 401] {
      expect keyed.post("/accounts/1/token", "").status() == status
    }

    expect sign_in_status(tess.post("/accounts/1/token", "")) == 200
  })
}

fn is_already_done(reply: scenarios.Reply) -> Bool {
  reply.status() == 409 and reply.text_at("code") == "already_done"
}

test "a repeat doesn't end the token that was just handed out, but a new key does" {
  with_server(() => {
    (keyed, path) = (with_new_key(treasurer()), "/accounts/{add_person("post", :client).id}/token")
    first = keyed.post(path, "")
    expect is_already_done(keyed.post(path, "")) and sign_in_status(first) == 200
    expect sign_in_status(with_new_key(treasurer()).post(path, "")) == 200
    expect sign_in_status(first) == 401
  })
}

test "a key is its account's, so a repeat that's sent with the new token doesn't end it" {
  with_server(() => {
    _ = add_person("tess", :treasurer)
    first = treasurer().with_header("idempotency-key", "my-own-token").post("/accounts/1/token", "")
    admin = scene.with_token("admin", first.text_at("token"))
    again = admin.with_header("idempotency-key", "my-own-token").post("/accounts/1/token", "")
    expect is_already_done(again) and sign_in_status(first) == 200
  })
}

test "of two requests at once under one key, just one hands out a token" {
  with_server(() => {
    (keyed, path) = (with_new_key(treasurer()), "/accounts/{add_person("post", :client).id}/token")
    replies = simulate(only: [], () => tasks.map_index(2, _ => keyed.post(path, "")))
    in_order = replies.sorted_by(reply => reply.status())
    expect sign_in_status(in_order[0]) == 200 and is_already_done(in_order[1])
  })
}

test "on an existing database, ADMIN_TOKEN and account 1's token work until the next revocation" {
  inserts: List<Sql> = ["update account set token_hash = sha256('a token that was handed out')"]
  scene.with_upgraded_server(from_before: table_steps.add_waiting_cents, inserts, () => {
    both = [treasurer(), scene.with_token("admin", "a token that was handed out")]
    expect both.all(api => api.get("/settlements").status() == 200)
    expect add_person("tess", :treasurer).api.delete("/accounts/1/token").status() == 204
    expect both.all(api => api.get("/settlements").status() == 401)
  })
}

test "the treasurer sees every account, an editor the photographers', and others their own" {
  with_server(() => {
    (eve, ann) = (add_person("eve", :editor), add_person("ann", :photographer))
    post = add_person("post", :client)
    expect treasurer().get("/accounts").int_at("items.size") == 4
    seen = eve.api.get("/accounts")
    expect seen.int_at("items.size") == 2 and seen.text_at("items.1.name") == "ann"
    expect ann.api.get("/accounts").int_at("items.size") == 1
    expect post.api.get("/accounts").json_at("items") == `[{"id":4,"name":"post","role":"client"}]`
  })
}
