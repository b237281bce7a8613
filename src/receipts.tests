import keys
import tasks
import server/scenarios
import ./scene { add_coop, add_person, added, buy, pay_fee, treasurer, with_server }

with scenarios, Keys, keys.KeyChecks = scene.fake_keys()

test "a client has one fee for each month, even if it's recorded twice at once" {
  with_server(() => {
    post = add_person("post", :client)
    expect tasks.map_index(2, _ => pay_fee(post, "2027-01", 9000).status()).sorted() == [201, 409]
    expect pay_fee(post, "2027-01", 100).text_at("code") == "fee_recorded"
    expect pay_fee(post, "2027-02", 9000).status() == 201
  })
}

test "a receipt needs a real client, month, picture and amount" {
  with_server(() => {
    (coop, post) = (add_coop(), add_person("post", :client))
    picture = coop.add_picture(coop.derby, coop.ann)
    expect pay_fee(coop.ann, "2027-01", 9000).text_at("code") == "unknown_client"
    for month in ["2027-13", "2027-1", "2027-01-01"] {
      expect pay_fee(post, month, 9000).status() == 400
    }

    expect pay_fee(post, "2027-01", 0).status() == 400
    expect buy(coop.ann, picture, "2027-01", 500).text_at("code") == "unknown_client"
    expect buy(post, 99, "2027-01", 500).text_at("code") == "unknown_picture"
    expect buy(post, picture, "2027-01", -500).status() == 400
  })
}

test "a client sees only its own receipts, and only the treasurer removes one" {
  with_server(() => {
    (coop, post, club) = (add_coop(), add_person("post", :client), add_person("club", :client))
    picture = coop.add_picture(coop.derby, coop.ann)
    fee = added(pay_fee(post, "2027-01", 9000))
    for month in ["2027-01", "2027-01", "2027-02"] { _ = added(buy(club, picture, month, 500)) }

    expect post.api.get("/receipts").int_at("items.size") == 1
    expect post.api.get("/receipts?client_id={club.id}").int_at("items.size") == 0
    expect club.api.get("/receipts?month=2027-01").int_at("items.size") == 2
    expect post.api.delete("/receipts/{fee}").status() == 403
    expect treasurer().delete("/receipts/{fee}").status() == 204
    expect treasurer().get("/receipts").int_at("items.size") == 3
  })
}

test "a client sees how its fee was divided, and no other client or photographer does" {
  with_server(() => {
    (coop, post, echo) = (add_coop(), add_person("post", :client), add_person("echo", :client))
    for by in [coop.ann, coop.bob] {
      _ = added(scene.report(post, coop.add_picture(coop.derby, by), "web_article"))
    }

    path = "/receipts/{added(pay_fee(post, "2027-01", 101))}/allocations"
    expect post.api.get(path).json_at("items") == "[]"
    expect scene.settle("2027-01").status() == 201
    for viewer in [post.api, treasurer()] {
      expect viewer.get(path).json_at("items")
        == `[{"picture_id":1,"weight":4,"cents":51},{"picture_id":2,"weight":4,"cents":50}]`
    }

    expect echo.api.get(path).status() == 404 and coop.ann.api.get(path).status() == 404
  })
}
