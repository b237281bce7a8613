import json
import keys
import server/scenarios
import ./scene { add_coop, add_person, treasurer, with_server }

with scenarios, Keys, keys.KeyChecks = scene.fake_keys()

test "an editor records and corrects a match, which everyone can see" {
  with_server(() => {
    coop = add_coop()
    replay = `{"name":"Derby replay","played_on":"2027-01-16"}`
    expect coop.ann.api.post("/matches", replay).status() == 403
    expect treasurer().put("/matches/{coop.derby}", replay).status() == 403
    expect coop.editor.put("/matches/99", replay).status() == 404
    expect coop.editor.put("/matches/{coop.derby}", replay).status() == 204
    expect add_person("post", :client).api.get("/matches").json_at("items.0")
      == `{"id":1,"name":"Derby replay","played_on":"2027-01-16"}`
  })
}

test "a match may be on the first or the last date that can be written" {
  with_server(() => {
    editor = add_person("eve", :editor).api
    expect editor.post("/matches", `{"name":"A","played_on":"9999-12-31"}`).status() == 201
    expect editor.post("/matches", `{"name":"A","played_on":"0001-01-01"}`).status() == 201
    expect editor.post("/matches", `{"name":"A","played_on":"0000-01-01"}`).status() == 400
  })
}

test "the name of a match or an account has up to 200 characters, however many bytes they take" {
  with_server(() => {
    editor = add_person("eve", :editor).api
    for (length, status) in [(200, 201), (201, 400)] {
      name = "é".repeat(length)
      fixture = json.object().put("name", name).put("played_on", "2026-09-05").finish()
      account = json.object().put("name", name).put("role", "client").finish()
      expect editor.post("/matches", fixture).status() == status
      expect treasurer().post("/accounts", account).status() == status
    }
  })
}

test "only a photographer can be assigned, and assigning twice changes nothing" {
  with_server(() => {
    coop = add_coop()
    expect coop.editor.put("/matches/{coop.final}/photographers/1", "").status() == 404
    expect coop.editor.put("/matches/99/photographers/{coop.ann.id}", "").status() == 404
    expect coop.editor.put("/matches/{coop.final}/photographers/{coop.ann.id}", "").status() == 204
    expect coop.editor.get("/assignments?match_id={coop.final}").int_at("items.size") == 1
  })
}

test "a photographer sees the teams that they're in" {
  with_server(() => {
    coop = add_coop()
    expect coop.ann.api.get("/assignments").int_at("items.size") == 3
    expect coop.ann.api.get("/assignments?photographer_id={coop.bob.id}").int_at("items.size") == 1
    expect coop.bob.api.get("/assignments").int_at("items.size") == 2
    expect add_person("post", :client).api.get("/assignments").status() == 403

    expect coop.editor.delete("/matches/{coop.derby}/photographers/{coop.bob.id}").status() == 204
    expect coop.bob.api.get("/assignments").int_at("items.size") == 0
  })
}
