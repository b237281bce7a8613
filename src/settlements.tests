import keys
import tasks
import server/scenarios { Reply, wait }
import ./races { race, race_settlement }
import ./scene {
  Season, add_coop, add_person, added, advance, begin_season, buy, pay_fee, report, settle,
  treasurer, with_server,
}
import ./shown { payouts, statement }

with scenarios, Keys, keys.KeyChecks = scene.fake_keys()

test "a fee goes to the pictures that its own client used in its own month" {
  with_server(() => {
    coop = add_coop()
    (post, echo, idle) =
      (add_person("post", :client), add_person("echo", :client), add_person("idle", :client))
    (anns, bobs) = (coop.add_picture(coop.derby, coop.ann), coop.add_picture(coop.derby, coop.bob))
    for kind in ["front_page", "web_article"] { _ = added(report(post, anns, kind)) }
    _ = added(report(post, bobs, "inside_page"))
    _ = added(report(echo, bobs, "web_thumbnail"))
    _ = added(report(idle, anns, "front_page", "2027-02-01"))
    fees = [post, echo, idle].map(client => added(pay_fee(client, "2027-01", 3000)))

    settled = settle("2027-01", unused_fees: [fees[2]])
    expect settled.int_at("receipts_cents") == 9000 and settled.int_at("unused_cents") == 3000
    expect payouts("2027-01") == [(coop.ann.id, 0, 2400), (coop.bob.id, 0, 3600)]
    expect treasurer().get("/settlements").json_at("items.0") == settled.body
  })
}

test "a fee of one cent goes to the lower id in a tie, and whoever got 0 has no statement" {
  with_server(() => {
    Season { coop, ann, bob, post } = begin_season()
    expect coop.editor.put("/pictures/2", scene.picture_json(1, bob.id)).status() == 204
    for picture_id in [2, 1] {
      _ = added(report(post, picture_id, "front_page", "2026-09-06"))
    }

    fee = added(pay_fee(post, "2026-09", 1))

    settled = settle("2026-09", 1000)
    expect settled.int_at("receipts_cents") == 1 and settled.int_at("payout_cents") == 1
    expect settled.int_at("commission_cents") == 0
    expect post.api.get("/receipts/{fee}/allocations").json_at("items")
      == `[{"picture_id":1,"weight":20,"cents":1},{"picture_id":2,"weight":20,"cents":0}]`
    expect payouts("2026-09") == [(ann.id, 0, 1)]
    expect statement(bob, "2026-09").status() == 404
  })
}

test "a sale goes whole to its picture, whatever else its buyer used" {
  with_server(() => {
    (coop, club) = (add_coop(), add_person("club", :client))
    (anns, bobs) = (coop.add_picture(coop.derby, coop.ann), coop.add_picture(coop.derby, coop.bob))
    _ = added(report(club, anns, "front_page"))
    _ = added(buy(club, bobs, "2027-01", 1000))
    expect settle("2027-01", 1500).int_at("commission_cents") == 150
    expect payouts("2027-01") == [(coop.bob.id, 0, 850)]
  })
}

test "an advance is recovered over the months, from its own match's pooled earnings" {
  with_server(() => {
    (coop, club) = (add_coop(), add_person("club", :client))
    (ann, bob) = (coop.ann.id, coop.bob.id)
    (derby, final) =
      (coop.add_picture(coop.derby, coop.bob), coop.add_picture(coop.final, coop.ann))
    expect coop.set_pool(coop.derby, [(ann, 1), (bob, 3)]).status() == 204
    for cents in [300, 100] { _ = added(advance(coop.derby, coop.ann, cents)) }
    for month in ["2026-11", "2026-12", "2027-01"] {
      _ = added(buy(club, derby, month, 1000))
      _ = added(buy(club, final, month, 5000))
      expect settle(month).status() == 201
    }

    expect payouts("2026-11") == [(ann, 250, 5000), (bob, 0, 750)]
    expect payouts("2026-12") == [(ann, 150, 5100), (bob, 0, 750)]
    expect payouts("2027-01") == [(ann, 0, 5250), (bob, 0, 750)]
  })
}

test "a late fee is divided by its own month's uses, and an early one waits" {
  with_server(() => {
    (coop, post) = (add_coop(), add_person("post", :client))
    _ = added(report(post, coop.add_picture(coop.derby, coop.ann), "front_page", "2026-12-31"))
    _ = added(report(post, coop.add_picture(coop.derby, coop.bob), "front_page", "2027-01-01"))
    _ = added(pay_fee(post, "2027-01", 700))
    _ = added(pay_fee(post, "2027-02", 10))
    expect settle("2026-12").int_at("receipts_cents") == 0

    _ = added(pay_fee(post, "2026-12", 500))
    expect settle("2027-01").int_at("receipts_cents") == 1200
    expect payouts("2027-01") == [(coop.ann.id, 0, 500), (coop.bob.id, 0, 700)]
    receipts = post.api.get("/receipts")
    expect receipts.json_at("items.1.settled_in") == "null"
    expect receipts.text_at("items.2.settled_in") == "2027-01"
  })
}

test "the treasurer settles months in order, once each, when they've ended everywhere" {
  with_server(() => {
    body = `{"month":"2027-01","commission_basis_points":0}`
    expect add_person("eve", :editor).api.post("/settlements", body).status() == 403
    expect treasurer().post("/settlements", `{"month":"2027-01"}`).status() == 400
    expect settle("2027-01", 10_001).status() == 400
    expect treasurer().get("/settlements/2027-01/payouts").status() == 404
    expect settle("2027-01").status() == 201
    for month in ["2027-01", "2026-12"] {
      expect settle(month).text_at("code") == "already_settled"
    }

    for month in ["2027-02", "9999-12"] { expect settle(month).text_at("code") == "month_not_over" }
    wait(3h)
    expect settle("2027-02").status() == 201
  })
}

test "once a fee is divided, it and its uses are fixed, but an unpaid month's aren't" {
  with_server(() => {
    (coop, post, late) = (add_coop(), add_person("post", :client), add_person("late", :client))
    picture = coop.add_picture(coop.derby, coop.ann)
    use = added(report(post, picture, "front_page"))
    fee = added(pay_fee(post, "2027-01", 500))
    _ = added(buy(late, picture, "2027-01", 100))
    expect settle("2027-01").status() == 201

    refused = report(post, picture, "front_page")
    expect refused.status() == 409 and refused.contains("has been divided")
    expect post.api.delete("/uses/{use}").status() == 409
    expect treasurer().delete("/receipts/{fee}").status() == 409
    expect report(post, picture, "front_page", "2027-02-01").status() == 201
    expect late.api.delete("/uses/{added(report(late, picture, "front_page"))}").status() == 204
  })
}

test "removing one of two advances gives back only what the other doesn't cover" {
  with_server(() => {
    (coop, club) = (add_coop(), add_person("club", :client))
    (large, small) =
      (added(advance(coop.derby, coop.ann, 500)), added(advance(coop.derby, coop.ann, 50)))
    _ = added(buy(club, coop.add_picture(coop.derby, coop.ann), "2027-01", 100))
    expect settle("2027-01").int_at("recovered_cents") == 100
    (removed, excess) = each((large, 50), (small, 0))
    expect treasurer().delete("/advances/{removed}").status() == 204
    wait(3h)
    expect settle("2027-02").int_at("payout_cents") == excess
  })
}

test "two settlements at once pay a receipt once" {
  with_server(() => {
    (coop, club) = (add_coop(), add_person("club", :client))
    _ = added(buy(club, coop.add_picture(coop.derby, coop.ann), "2026-12", 1000))
    months = ["2026-12", each("2026-12", "2027-01")]
    replies = simulate(only: [], () => tasks.map_index(2, at => settle(months[at])))
    expect replies.all(reply => reply.status() is 201 | 409)
    expect replies.filter(reply => reply.status() == 201).sum(reply => reply.int_at("payout_cents"))
      == 1000
  })
}

test "a use that races a settlement is either paid for or refused" {
  with_server(() => {
    (coop, post) = (add_coop(), add_person("post", :client))
    picture = coop.add_picture(coop.derby, coop.ann)
    fee = added(pay_fee(post, "2027-01", 1000))
    (settled, reported) = race(
      [0ms, 1ms * each(0..8)],
      () => settle("2027-01", unused_fees: [fee]),
      () => report(post, picture, "front_page"),
    )
    expect (reported.status(), settled.int_at("payout_cents")) is (201, 1000) | (409, 0)
  })
}

test "a use that's reported during a settlement is either paid for or refused" {
  with_server(() => {
    (coop, post) = (add_coop(), add_person("post", :client))
    picture = coop.add_picture(coop.derby, coop.ann)
    fee = added(pay_fee(post, "2027-01", 1000))
    (settled, reported) =
      race_settlement("2027-01", unused_fees: [fee], () => report(post, picture, "front_page"))
    expect (reported.status(), settled.int_at("payout_cents")) is (201, 1000) | (409, 0)
  })
}

test "a waiting fee whose use is reported during a settlement is paid once, then or next time" {
  with_server(() => {
    (coop, post) = (add_coop(), add_person("post", :client))
    picture = coop.add_picture(coop.derby, coop.ann)
    _ = added(pay_fee(post, "2027-01", 1000))
    (settled, reported) = race_settlement("2027-01", () => report(post, picture, "front_page"))
    expect reported.status() == 201
    wait(3h)
    paid_next = settle("2027-02").int_at("payout_cents")
    expect (settled.int_at("payout_cents"), settled.int_at("waiting_cents"), paid_next) is (
      1000,
      0,
      0,
    ) | (0, 1000, 1000)
  })
}

test "a use that's withdrawn during a settlement is either paid for or gone" {
  with_server(() => {
    (coop, post) = (add_coop(), add_person("post", :client))
    use = added(report(post, coop.add_picture(coop.derby, coop.ann), "front_page"))
    _ = added(pay_fee(post, "2027-01", 1000))
    (settled, withdrawn) = race_settlement("2027-01", () => post.api.delete("/uses/{use}"))
    expect (withdrawn.status(), settled.int_at("payout_cents")) is (204, 0) | (409, 1000)
  })
}

test "a receipt that's removed during a settlement is either paid out or gone" {
  with_server(() => {
    (coop, club) = (add_coop(), add_person("club", :client))
    sale = added(buy(club, coop.add_picture(coop.derby, coop.ann), "2027-01", 1000))
    (settled, removed) = race_settlement("2027-01", () => treasurer().delete("/receipts/{sale}"))
    expect (removed.status(), settled.int_at("payout_cents")) is (204, 0) | (409, 1000)
  })
}

test "an advance that's removed during a settlement is either gone or given back next time" {
  with_server(() => {
    (coop, club) = (add_coop(), add_person("club", :client))
    id = added(advance(coop.derby, coop.ann, 300))
    _ = added(buy(club, coop.add_picture(coop.derby, coop.ann), "2027-01", 1000))
    (settled, removed) = race_settlement("2027-01", () => treasurer().delete("/advances/{id}"))
    expect removed.status() == 204
    wait(3h)
    next = settle("2027-02")
    expect (settled.int_at("recovered_cents"), next.int_at("recovered_cents")) is (0, 0)
      | (300, -300)
  })
}

test "a picture that's removed during a settlement is paid for, though its photographer has left" {
  with_server(() => {
    (coop, club) = (add_coop(), add_person("club", :client))
    picture = coop.add_picture(coop.derby, coop.ann)
    _ = added(buy(club, picture, "2027-01", 1000))
    (settled, unassigned) = race_settlement("2027-01", () => {
      expect coop.editor.delete("/pictures/{picture}").status() == 204
      coop.editor.delete("/matches/{coop.derby}/photographers/{coop.ann.id}")
    })

    expect settled.status() == 201 and unassigned.status() == 204
    expect payouts("2027-01") == [(coop.ann.id, 0, 1000)]
  })
}

test "a settlement sees all or none of a correction that races it" {
  with_server(() => {
    (coop, club) = (add_coop(), add_person("club", :client))
    (ann, bob, picture) = (coop.ann.id, coop.bob.id, coop.add_picture(coop.derby, coop.ann))
    _ = added(buy(club, picture, "2027-01", 1000))
    correction = each("credit", "pool", "advance")
    (settled, corrected) = race_settlement("2027-01", () => match correction {
      "credit" => coop.editor.put("/pictures/{picture}", scene.picture_json(coop.derby, bob))
      "pool" => coop.set_pool(coop.derby, [(ann, 1), (bob, 3)])
      else => advance(coop.derby, coop.ann, 300)
    })

    with_correction: List<(Int, Int, Int)> = match correction {
      "credit" => [(bob, 0, 1000)]
      "pool" => [(ann, 0, 250), (bob, 0, 750)]
      else => [(ann, 300, 700)]
    }

    expect settled.status() == 201
    expect corrected.status() == if correction == "advance" { 201 } else { 204 }
    expect payouts("2027-01") == with_correction or payouts("2027-01") == [(ann, 0, 1000)]
  })
}

test "a settlement is saved whole and once, whatever fails while it's made" {
  with_server(() => {
    (coop, club) = (add_coop(), add_person("club", :client))
    _ = added(advance(coop.derby, coop.ann, 300))
    _ = added(buy(club, coop.add_picture(coop.derby, coop.ann), "2027-01", 1000))
    first = simulate(() => settle("2027-01"))
    again = settle("2027-01").status()
    expect again == 409 or (again == 201 and first.end is not :status(201))
    expect payouts("2027-01") == [(coop.ann.id, 300, 700)]
  })
}
