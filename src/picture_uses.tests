import keys
import server/scenarios { wait }
import ./scene { add_coop, add_person, added, report, treasurer, with_server }

with scenarios, Keys, keys.KeyChecks = scene.fake_keys()

test "each kind of use is stored with its published weight" {
  with_server(() => {
    (coop, post) = (add_coop(), add_person("post", :client))
    picture = coop.add_picture(coop.derby, coop.ann)
    weights = [
      ("front_page", 20),
      ("back_page", 12),
      ("inside_page", 6),
      ("web_article", 4),
      ("social_post", 2),
      ("web_thumbnail", 1),
    ]
    for at, (kind, weight) in weights {
      _ = added(report(post, picture, kind))
      expect post.api.get("/weights").int_at(kind) == weight
      expect post.api.get("/uses").int_at("items.{at}.weight") == weight
    }
  })
}

test "only a client reports a use, of a known picture and kind" {
  with_server(() => {
    (coop, post) = (add_coop(), add_person("post", :client))
    picture = coop.add_picture(coop.derby, coop.ann)
    expect report(coop.ann, picture, "front_page").status() == 403
    expect report(post, 99, "front_page").text_at("code") == "unknown_picture"
    expect report(post, picture, "billboard").status() == 400
  })
}

test "a use can be reported once its day has begun somewhere" {
  with_server(() => {
    (coop, post) = (add_coop(), add_person("post", :client))
    picture = coop.add_picture(coop.derby, coop.ann)
    expect report(post, picture, "front_page", "2027-03-01").status() == 201
    expect report(post, picture, "front_page", "2027-03-02").text_at("code") == "future_use"
    wait(1h)  // It's now past 10:00 in UTC, which is midnight in Kiribati.
    expect report(post, picture, "front_page", "2027-03-02").status() == 201
    expect report(post, picture, "front_page", "9999-12-31").text_at("code") == "future_use"
  })
}

test "a client sees and withdraws only its own uses" {
  with_server(() => {
    (coop, post, echo) = (add_coop(), add_person("post", :client), add_person("echo", :client))
    picture = coop.add_picture(coop.derby, coop.ann)
    id = added(report(post, picture, "front_page", "2027-01-31"))
    _ = added(report(post, picture, "front_page", "2027-02-01"))
    expect post.api.get("/uses?month=2027-01").int_at("items.size") == 1
    expect echo.api.get("/uses").int_at("items.size") == 0
    expect echo.api.delete("/uses/{id}").status() == 404
    expect post.api.delete("/uses/{id}").status() == 204
    expect treasurer().get("/uses?client_id={post.id}").int_at("items.size") == 1
  })
}
