import keys
import server/scenarios
import ./scene { add_coop, add_person, picture_json, with_server }

with scenarios, Keys, keys.KeyChecks = scene.fake_keys()

test "a picture is recorded by an editor, for a photographer who covers its match" {
  with_server(() => {
    coop = add_coop()
    by_bob = picture_json(coop.derby, coop.bob.id)
    expect coop.bob.api.post("/pictures", by_bob).status() == 403
    expect coop.editor.post("/pictures", by_bob).status() == 201

    refused = coop.editor.post("/pictures", picture_json(coop.final, coop.bob.id))
    expect refused.status() == 400 and refused.text_at("code") == "not_assigned"
  })
}

test "a caption has up to 2000 characters, however many bytes they take, and isn't blank" {
  with_server(() => {
    coop = add_coop()
    for (caption, status) in [
      ("é".repeat(2000), 201),
      ("é".repeat(2001), 400),
      (" ".repeat(2), 400),
    ] {
      body = picture_json(coop.derby, coop.ann.id, caption)
      expect coop.editor.post("/pictures", body).status() == status
    }
  })
}

test "a client looks pictures up by id, match or photographer" {
  with_server(() => {
    (coop, post) = (add_coop(), add_person("post", :client).api)
    _ = coop.add_picture(coop.derby, coop.ann)
    _ = coop.add_picture(coop.derby, coop.bob)
    id = coop.add_picture(coop.final, coop.ann)
    expect post.get("/pictures/{id}").int_at("match_id") == coop.final
    expect post.get("/pictures/99").status() == 404
    expect post.get("/pictures?match_id={coop.derby}").int_at("items.size") == 2
    expect post.get("/pictures?photographer_id={coop.bob.id}").int_at("items.size") == 1

    first = post.get("/pictures?limit=2")
    expect post.get("/pictures?after={first.text_at("next")}").int_at("items.0.id") == id
  })
}

test "a photographer stays assigned until their pictures are credited to someone else" {
  with_server(() => {
    coop = add_coop()
    id = coop.add_picture(coop.derby, coop.bob)
    assignment = "/matches/{coop.derby}/photographers/{coop.bob.id}"
    expect coop.editor.delete(assignment).status() == 409
    expect coop.editor.put("/pictures/{id}", picture_json(coop.final, coop.bob.id)).status() == 400
    expect coop.editor.put("/pictures/{id}", picture_json(coop.derby, coop.ann.id)).status() == 204
    expect coop.editor.delete(assignment).status() == 204
  })
}
