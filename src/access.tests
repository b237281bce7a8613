// These find each route by themselves, including any that's added later.
import keys
import server/access_test { Customer }
import server/request_search
import server/scenarios
import ./scene { add_person, added, treasurer, with_server }

with scenarios, Keys, keys.KeyChecks = scene.fake_keys()

// A photographer and a client who buys from them, with one settled month and one that's open.
fn set_up(name: Str) -> Customer {
  (photographer, client) = (add_person(name, :photographer), add_person("{name} news", :client))
  editor = add_person("desk", :editor).api
  spare = add_person("spare", :photographer)
  match_id = scene.add_match(editor, "Derby", [photographer.id, spare.id], "2026-01-03")
  picture = added(editor.post("/pictures", scene.picture_json(match_id, photographer.id)))
  coop = scene.Coop { editor, ann: photographer, bob: spare, derby: match_id, final: match_id }
  expect coop.set_pool(match_id, [(photographer.id, 1), (spare.id, 1)]).status() == 204

  // The friendly earns nothing, so its advance is never recovered.
  friendly = scene.add_match(editor, "Friendly", [photographer.id, spare.id])
  _ = added(scene.advance(friendly, photographer, 100))
  _ = treasurer().delete("/advances/{added(scene.advance(friendly, spare, 100))}")
  _ = editor.delete("/matches/{friendly}/photographers/{spare.id}")
  _ = added(scene.advance(match_id, photographer, 300))

  // Months are settled in order, so each customer has its own.
  month = "2026-0{treasurer().get("/settlements").int_at("items.size") + 1}"
  _ = added(scene.report(client, picture, "front_page", "{month}-10"))
  fee = added(scene.pay_fee(client, month, 1000))
  expect scene.settle(month).status() == 201
  _ = added(scene.report(client, picture, "front_page"))
  _ = added(scene.buy(client, picture, "2027-01", 500))

  _ = client.api.get("/receipts/{fee}/allocations")
  _ = photographer.api.get("/photographers/{photographer.id}/statements/{month}")
  _ = photographer.api.get("/matches/{match_id}/pool")
  Customer {
    people: [photographer.api, client.api],
    staff: [treasurer(), editor],
    staff_only: [
      "POST /accounts/*",
      "DELETE /accounts/*",
      "POST /matches",
      "PUT /matches/*",
      "DELETE /matches/*",
      "POST /pictures",
      "PUT /pictures/:id",
      "DELETE /pictures/:id",
      "POST /advances",
      "DELETE /advances/:id",
      "/fees",
      "/sales",
      "DELETE /receipts/:id",
      "/settlements/*",
      "/coverage",
    ],
    refused: [(editor, "/settlements/*"), (editor, "POST DELETE /* except /matches/* /pictures/*")],
  }
}

test "each route keeps photographers' and clients' money apart" {
  set_time_limit(5m)
  access_test.run(with_server, set_up, [
    :shared("GET /matches"),
    :shared("GET /pictures/*"),
    :shared("/weights"),
    :shared_input("POST /uses", "picture_id"),

    // A month is nobody's own. Each caller gets their own rows for it.
    :shared_input("GET /receipts", "month"),
    :shared_input("GET /uses", "month"),
  ])
}

test "no request panics or gets a 500" (seed: request_search.Seed) {
  set_time_limit(5m)
  request_search.run(with_server, seed, set_up, requests: 200)
}
