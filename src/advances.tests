import keys
import server/scenarios
import ./scene { add_coop, added, advance, advance_json, treasurer, with_new_key, with_server }
import ./shown { payouts }

with scenarios, Keys, keys.KeyChecks = scene.fake_keys()

test "only the treasurer records an advance, of a real amount, for someone who covers the match" {
  with_server(() => {
    coop = add_coop()
    body = advance_json(coop.derby, coop.bob.id, 5000)
    expect with_new_key(coop.editor).post("/advances", body).status() == 403
    expect advance(coop.final, coop.bob, 5000).text_at("code") == "not_assigned"
    for cents in [-1, 0, 10_000_000_001] {
      expect advance(coop.derby, coop.bob, cents).status() == 400
    }

    expect advance(coop.derby, coop.bob, 10_000_000_000).status() == 201
  })
}

test "a photographer sees only their own advances, and can't remove one" {
  with_server(() => {
    coop = add_coop()
    id = added(advance(coop.derby, coop.ann, 5000))
    _ = added(advance(coop.final, coop.ann, 700))
    expect coop.ann.api.get("/advances?match_id={coop.final}").int_at("items.0.cents") == 700
    expect coop.bob.api.get("/advances?photographer_id={coop.ann.id}").int_at("items.size") == 0
    expect coop.editor.get("/advances").int_at("items.size") == 0
    expect coop.ann.api.delete("/advances/{id}").status() == 403
    expect treasurer().delete("/advances/{id}").status() == 204
    expect treasurer().get("/advances").int_at("items.size") == 1
  })
}

test "a retry doesn't record an advance twice, even if a reply is lost" {
  with_server(() => {
    coop = add_coop()
    (keyed, body) = (with_new_key(treasurer()), advance_json(coop.derby, coop.bob.id, 5000))
    expect treasurer().post("/advances", body).status() == 400
    _ = simulate(only: [:lost_reply], () => keyed.post("/advances", body))
    expect keyed.post("/advances", body).status() == 201
    expect treasurer().get("/advances").int_at("items.size") == 1
  })
}

test "an unassigned photographer keeps their statement and their debt, and repays it on returning" {
  with_server(() => {
    (coop, club) = (add_coop(), scene.add_person("club", :client))
    (bob, picture) = (coop.bob.id, coop.add_picture(coop.derby, coop.bob))
    id = added(advance(coop.derby, coop.bob, 1000))
    _ = added(scene.buy(club, picture, "2026-11", 300))
    expect scene.settle("2026-11").status() == 201
    statement = shown.statement(coop.bob, "2026-11").body

    assignment = "/matches/{coop.derby}/photographers/{bob}"
    by_ann = scene.picture_json(coop.derby, coop.ann.id)
    expect coop.editor.put("/pictures/{picture}", by_ann).status() == 204
    expect coop.editor.delete(assignment).status() == 204
    _ = added(scene.buy(club, picture, "2026-12", 5000))
    expect scene.settle("2026-12").status() == 201
    expect payouts("2026-12") == [(coop.ann.id, 0, 5000)]
    expect shown.statement(coop.bob, "2026-11").body == statement
    expect treasurer().get("/coverage").int_at("items.0.still_owed_cents") == 700

    expect coop.editor.put(assignment, "").status() == 204
    _ = added(scene.buy(club, coop.add_picture(coop.derby, coop.bob), "2027-01", 900))
    expect scene.settle("2027-01").status() == 201
    expect payouts("2027-01") == [(bob, 700, 200)]

    // He leaves again, and is still given back what a removed advance had taken.
    for path in ["/pictures/2", assignment] { expect coop.editor.delete(path).status() == 204 }
    expect treasurer().delete("/advances/{id}").status() == 204
    scenarios.wait(3h)
    expect scene.settle("2027-02").status() == 201
    expect payouts("2027-02") == [(bob, -1000, 1000)]
  })
}
