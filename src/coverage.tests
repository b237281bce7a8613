import keys
import server/scenarios
import ./scene { add_coop, add_person, added, advance, buy, settle, treasurer, with_server }

with scenarios, Keys, keys.KeyChecks = scene.fake_keys()

test "a match is repaid once all of its advances are recovered" {
  with_server(() => {
    (coop, club) = (add_coop(), add_person("club", :client))
    (anns, bobs) = (coop.add_picture(coop.derby, coop.ann), coop.add_picture(coop.derby, coop.bob))
    for to in [coop.ann, coop.bob] { _ = added(advance(coop.derby, to, 400)) }
    _ = added(buy(club, anns, "2026-12", 1000))
    _ = added(buy(club, bobs, "2026-12", 399))
    _ = added(buy(club, bobs, "2027-01", 1))

    expect settle("2026-12").status() == 201
    expect treasurer().get("/coverage?status=owing").json_at("items")
      == `[{"match_id":1,"name":"Derby","played_on":"2026-09-05","status":"owing",`
        + `"earned_cents":1399,"advanced_cents":800,"recovered_cents":799,"still_owed_cents":1}]`
    expect treasurer().get("/coverage?status=repaid").int_at("items.size") == 0

    expect settle("2027-01").status() == 201
    coverage = treasurer().get("/coverage")
    expect coverage.text_at("items.0.status") == "repaid"
    expect coverage.text_at("items.1.status") == "no_advance"
    expect coop.editor.get("/coverage").status() == 403
  })
}
