import keys
import server/scenarios
import ./scene {
  Coop, Season, add_coop, add_person, added, advance, begin_season, buy, pay_fee, picture_json,
  report, settle, treasurer, with_server,
}
import ./shown

with scenarios, Keys, keys.KeyChecks = scene.fake_keys()

// Ann took picture 1 at the derby, which she pools with Bob, and picture 2 at the final.
fn settle_january(coop: Coop) {
  post = add_person("post", :client)
  (derby, final) = (coop.add_picture(coop.derby, coop.ann), coop.add_picture(coop.final, coop.ann))
  expect coop.set_pool(coop.derby, [(coop.ann.id, 2), (coop.bob.id, 1)]).status() == 204
  _ = added(advance(coop.derby, coop.ann, 5000))
  _ = added(report(post, derby, "front_page"))
  _ = added(report(post, final, "web_thumbnail"))
  _ = added(pay_fee(post, "2027-01", 2100))
  _ = added(buy(post, derby, "2027-01", 1000))
  expect settle("2027-01", 1000).status() == 201
}

test "a statement shows how each match's and picture's earnings became the payout" {
  with_server(() => {
    coop = add_coop()
    settle_january(coop)
    statement = shown.statement(coop.ann, "2027-01")
    expect statement.int_at("recovered_cents") == 1800 and statement.int_at("payout_cents") == 90
    expect statement.int_at("to_pay_cents") == 90 and statement.int_at("overpaid_cents") == 0
    expect statement.json_at("matches.0")
      == `{"match_id":1,"name":"Derby","played_on":"2026-09-05","earned_cents":3000,`
        + `"commission_cents":300,"to_pool_cents":2700,"from_pool_cents":1800,"correction_cents":0,`
        + `"recovered_cents":1800,"payout_cents":0,"still_owed_cents":3200,`
        + `"pictures":[{"picture_id":1,"caption":"A goal","earned_cents":3000}]}`
    expect statement.int_at("matches.1.pictures.0.earned_cents") == 100

    teammates = shown.statement(coop.bob, "2027-01")
    expect teammates.int_at("matches.0.from_pool_cents") == 900
    expect teammates.json_at("matches.0.pictures") == "[]"
  })
}

test "only its photographer and the treasurer see a statement" {
  with_server(() => {
    coop = add_coop()
    settle_january(coop)
    path = "/photographers/{coop.ann.id}/statements"
    for viewer in [coop.ann.api, treasurer()] {
      expect viewer.get(path).json_at("items")
        == `[{"month":"2027-01","recovered_cents":1800,"payout_cents":90,`
          + `"to_pay_cents":90,"overpaid_cents":0}]`
      expect viewer.get("{path}/2027-01").status() == 200
      expect viewer.get("{path}/2027-02").status() == 404
    }

    for viewer in [coop.bob.api, coop.editor] {
      expect viewer.get(path).json_at("items") == "[]"
      expect viewer.get("{path}/2027-01").status() == 404
    }
  })
}

test "a later credit, agreement or advance leaves a statement as it was" {
  with_server(() => {
    coop = add_coop()
    settle_january(coop)
    path = "/photographers/{coop.ann.id}/statements/2027-01"
    before = coop.ann.api.get(path).body
    expect coop.editor.put("/pictures/2", picture_json(coop.derby, coop.bob.id)).status() == 204
    expect coop.editor.delete("/matches/{coop.derby}/pool").status() == 204
    _ = added(advance(coop.final, coop.ann, 5000))
    expect coop.ann.api.get(path).body == before
  })
}

test "an old statement shows a corrected name, date and caption beside the same amounts" {
  with_server(() => {
    Season { coop, ann, post, .. } = begin_season()
    _ = added(buy(post, 1, "2026-09", 10_000))
    expect settle("2026-09", 1000).status() == 201
    expect coop.editor.put("/matches/1", `{"name":"Replay","played_on":"2026-09-04"}`).status()
      == 204
    expect coop.editor.put("/pictures/1", picture_json(1, ann.id, "A save")).status() == 204
    expect shown.statement(ann, "2026-09").json_at("matches")
      == `[{"match_id":1,"name":"Replay","played_on":"2026-09-04","earned_cents":10000,`
        + `"commission_cents":1000,"to_pool_cents":0,"from_pool_cents":0,"correction_cents":0,`
        + `"recovered_cents":0,"payout_cents":9000,"still_owed_cents":0,`
        + `"pictures":[{"picture_id":1,"caption":"A save","earned_cents":10000}]}]`
  })
}

test "a month that was settled before anything could be withheld has its whole payout to pay" {
  scene.with_old_september(() => {
    expect treasurer().get("/settlements/2026-09/payouts").json_at("items")
      == `[{"photographer_id":2,"recovered_cents":12000,"payout_cents":33000,`
        + `"to_pay_cents":33000,"overpaid_cents":0}]`
    statement = treasurer().get("/photographers/2/statements/2026-09")
    expect statement.int_at("to_pay_cents") == 33_000 and statement.int_at("overpaid_cents") == 0
    expect statement.int_at("matches.0.correction_cents") == 0
  })
}
