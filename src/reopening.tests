// The treasurer reopens a settled month, and the next settlement puts it right.
import json { Json }
import keys
import tasks
import server/scenarios { Reply, wait }
import ./credits { ann_at_derby, ann_at_final, bob_at_derby }
import ./races { race_settlement }
import ./scene {
  Person, Season, add_person, added, advance, begin_season, buy, pay_fee, picture_json, reopen,
  report, settle, treasurer, with_server,
}
import ./shown { AtMatch, Totals, earned, matches, paid, payouts, statement, totals }

with scenarios, Keys, keys.KeyChecks = scene.fake_keys()

// Picture 1 is Ann's and picture 2 is Bob's, both at match 1, and picture 3 is Ann's at match 2.
// Receipt 1 is the Post's, which paid for use 1. Receipt 2 is the Echo's, which used nothing.
// Returns the season and the Echo.
fn settle_september() -> (Season, Person) {
  season = begin_season([ann_at_derby, bob_at_derby, ann_at_final])
  (ann, post, echo) = (season.ann, season.post, add_person("echo", :client))
  _ = added(advance(1, ann, 12_000))
  _ = added(report(post, 1, "front_page", "2026-09-06"))
  _ = added(pay_fee(post, "2026-09", 50_000))
  _ = added(pay_fee(echo, "2026-09", 30_000))
  expect totals(settle("2026-09", 1000, [2])) == september_totals()
  (season, echo)
}

fn september_totals() -> Totals {
  Totals {
    receipts_cents: 80_000,
    payout_cents: 33_000,
    recovered_cents: 12_000,
    commission_cents: 5000,
    unused_cents: 30_000,
  }
}

// Picture 1 has become someone's, at that match.
fn gained(match_id: Int) -> AtMatch {
  AtMatch {
    match_id,
    earned_cents: 50_000,
    commission_cents: 5000,
    correction_cents: 45_000,
    payout_cents: 45_000,
    pictures: [earned(1, 50_000)],
  }
}

// It's no longer Ann's at match 1.
fn lost() -> AtMatch {
  AtMatch {
    earned_cents: -50_000,
    commission_cents: -5000,
    correction_cents: -45_000,
    recovered_cents: -12_000,
    payout_cents: -33_000,
    still_owed_cents: 12_000,
    pictures: [earned(1, -50_000)],
  }
}

fn advance_undone() -> Totals {
  Totals { payout_cents: 12_000, recovered_cents: -12_000, reworked: ["2026-09"] }
}

test "a wrong credit is put right, and the overpayment is withheld from another match" {
  with_server(() => {
    (Season { coop, ann, bob, post }, _) = settle_september()
    (old_list, old_statement) = (treasurer().get("/settlements"), statement(ann, "2026-09").body)
    expect coop.editor.put("/pictures/1", picture_json(1, bob.id)).status() == 204
    expect coop.editor.delete("/matches/1/photographers/{ann.id}").status() == 204
    for _ in 0..2 { expect reopen("2026-09").status() == 204 }
    expect treasurer().get("/settlements").json_at("items.0.reopened") == "true"

    expect totals(settle("2026-10", 2000)) == advance_undone()
    expect matches(ann, "2026-10") == [lost()] and paid(ann, "2026-10") == (-33_000, 0, 33_000)
    expect matches(bob, "2026-10") == [gained(1)] and paid(bob, "2026-10") == (45_000, 45_000, 0)
    owing = `{"match_id":1,"name":"Derby","played_on":"2026-09-05","status":"owing",`
      + `"earned_cents":50000,"advanced_cents":12000,"recovered_cents":0,"still_owed_cents":12000}`
    expect treasurer().get("/coverage").json_at("items.0") == owing

    list = treasurer().get("/settlements")
    expect list.json_at("items.0") == old_list.json_at("items.0")
    expect list.json_at("items.0.reopened") == "false" and list.json_at("items.0.reworked") == "[]"
    expect json.decode<Totals>(list.json_at("items.1")) == advance_undone()
    expect statement(ann, "2026-09").body == old_statement
    expect paid(ann, "2026-09") == (33_000, 33_000, 0)

    for month in ["2026-11", "2026-12"] { _ = added(buy(post, 3, month, 25_000)) }
    for month in ["2026-11", "2026-12"] { expect totals(settle(month, 2000)).reworked.is_empty() }
    expect paid(ann, "2026-11") == (20_000, 0, 13_000)
    expect paid(ann, "2026-12") == (20_000, 7000, 0)
    expect treasurer().get("/coverage").json_at("items.0") == owing
  })
}

fn allocations(receipt_id: Int) -> Text {
  treasurer().get("/receipts/{receipt_id}/allocations").json_at("items")
}

// A picture has gained what a back page earns of the Post's fee, or with a sign of -1, lost it.
fn back_page(picture_id: Int, sign: Int) -> AtMatch {
  AtMatch {
    earned_cents: sign * 18_750,
    commission_cents: sign * 1875,
    correction_cents: sign * 16_875,
    payout_cents: sign * 16_875,
    pictures: [earned(picture_id, sign * 18_750)],
  }
}

test "a forgotten use is paid for, and a month can be reworked again" {
  with_server(() => {
    (Season { ann, bob, post, .. }, _) = settle_september()
    expect report(post, 2, "back_page", "2026-09-07").status() == 409
    expect reopen("2026-09").status() == 204
    forgotten = added(report(post, 2, "back_page", "2026-09-07"))
    _ = added(buy(post, 1, "2026-10", 10_000))
    expect totals(settle("2026-10", 2000)) == Totals {
      receipts_cents: 10_000,
      payout_cents: 8000,
      commission_cents: 2000,
      reworked: ["2026-09"],
    }

    anns = AtMatch {
      earned_cents: -8750,
      commission_cents: 125,
      correction_cents: -16_875,
      payout_cents: -8875,
      pictures: [earned(1, -8750)],
    }

    expect matches(ann, "2026-10") == [anns] and paid(ann, "2026-10") == (-8875, 0, 8875)
    expect matches(bob, "2026-10") == [back_page(2, 1)]
    expect paid(bob, "2026-10") == (16_875, 16_875, 0)
    expect allocations(1)
      == `[{"picture_id":1,"weight":20,"cents":31250},{"picture_id":2,"weight":12,"cents":18750}]`
    expect report(post, 2, "back_page", "2026-09-07").status() == 409

    for month in ["2026-10", "2026-09"] { expect reopen(month).status() == 204 }
    expect totals(settle("2026-11", 2000)) == Totals { reworked: ["2026-09", "2026-10"] }
    expect payouts("2026-11").is_empty()
    for person in [ann, bob] { expect statement(person, "2026-11").status() == 404 }

    expect reopen("2026-09").status() == 204
    expect post.api.delete("/uses/{forgotten}").status() == 204
    refused = post.api.delete("/uses/1")
    expect refused.status() == 409 and refused.text_at("code") == "last_use"
    expect totals(settle("2026-12", 2000)) == Totals { reworked: ["2026-09"] }
    expect matches(ann, "2026-12") == [back_page(1, 1)]
    expect paid(ann, "2026-12") == (16_875, 8000, 0)
    expect matches(bob, "2026-12") == [back_page(2, -1)]
    expect paid(bob, "2026-12") == (-16_875, 0, 16_875)
    expect allocations(1) == `[{"picture_id":1,"weight":20,"cents":50000}]`
  })
}

test "a fee that wasn't unused after all comes back from the cooperative, for good" {
  with_server(() => {
    (Season { ann, bob, .. }, echo) = settle_september()
    expect reopen("2026-09").status() == 204
    first = added(report(echo, 2, "web_article", "2026-09-07"))
    expect echo.api.delete("/uses/{first}").status() == 204
    again = added(report(echo, 2, "web_article", "2026-09-07"))
    expect totals(settle("2026-10", 2000)) == Totals {
      payout_cents: 27_000,
      commission_cents: 3000,
      unused_cents: -30_000,
      reworked: ["2026-09"],
    }

    expect paid(bob, "2026-10") == (27_000, 27_000, 0) and statement(ann, "2026-10").status() == 404
    expect allocations(2) == `[{"picture_id":2,"weight":4,"cents":30000}]`
    expect echo.api.get("/receipts").text_at("items.0.settled_in") == "2026-09"

    expect echo.api.delete("/uses/{again}").contains("has been divided")
    expect reopen("2026-09").status() == 204
    expect echo.api.delete("/uses/{again}").text_at("code") == "last_use"
  })
}

test "a reopened month's receipts stay settled" {
  with_server(() => {
    _ = settle_september()
    expect reopen("2026-09").status() == 204
    for id in [1, 2] { expect treasurer().delete("/receipts/{id}").status() == 409 }
    expect treasurer().get("/receipts?waiting=true").json_at("items") == "[]"
    expect settle("2026-10", 2000, [2]).text_at("code") == "unknown_fee"
    expect settle("2026-09").text_at("code") == "already_settled"
    expect totals(settle("2026-10", 2000)) == Totals { reworked: ["2026-09"] }
  })
}

test "a late fee's uses open with the month that it was settled in, and are paid at its rate" {
  with_server(() => {
    (Season { bob, .. }, _) = settle_september()
    mail = add_person("mail", :client)
    _ = added(report(mail, 3, "web_thumbnail", "2026-09-06"))
    _ = added(pay_fee(mail, "2026-09", 1000))
    expect totals(settle("2026-10", 2000)).receipts_cents == 1000

    expect reopen("2026-09").status() == 204
    expect report(mail, 2, "web_thumbnail", "2026-09-07").status() == 409
    expect reopen("2026-10").status() == 204
    _ = added(report(mail, 2, "web_thumbnail", "2026-09-07"))
    expect settle("2026-11", 0).status() == 201
    expect paid(bob, "2026-11") == (400, 400, 0)
  })
}

test "a missed pool is shared out, and no picture's earnings change" {
  with_server(() => {
    (Season { coop, ann, bob, .. }, _) = settle_september()
    expect coop.set_pool(1, [(ann.id, 1), (bob.id, 4)]).status() == 204
    expect reopen("2026-09").status() == 204
    expect totals(settle("2026-10", 2000))
      == Totals { payout_cents: 3000, recovered_cents: -3000, reworked: ["2026-09"] }
    expect matches(ann, "2026-10") == [
      AtMatch {
        to_pool_cents: 45_000,
        from_pool_cents: 9000,
        correction_cents: -36_000,
        recovered_cents: -3000,
        payout_cents: -33_000,
        still_owed_cents: 3000,
      },
    ]
    expect matches(bob, "2026-10")
      == [AtMatch { from_pool_cents: 36_000, correction_cents: 36_000, payout_cents: 36_000 }]
    expect paid(ann, "2026-10") == (-33_000, 0, 33_000)
    expect paid(bob, "2026-10") == (36_000, 36_000, 0)
  })
}

test "a picture's money moves to the right match only once the treasurer reopens its month" {
  with_server(() => {
    (Season { coop, ann, post, .. }, _) = settle_september()
    expect coop.editor.put("/pictures/1", picture_json(2, ann.id)).status() == 204
    expect reopen("2026-08").status() == 404
    for caller in [coop.editor, ann.api, post.api] {
      expect caller.post("/settlements/2026-09/reopen", "").status() == 403
    }

    expect totals(settle("2026-10", 2000)) == Totals {}
    expect reopen("2026-09").status() == 204
    expect totals(settle("2026-11", 2000)) == advance_undone()
    expect matches(ann, "2026-11") == [lost(), gained(2)]
    expect paid(ann, "2026-11") == (12_000, 12_000, 0)
  })
}

test "a month that an older build settled can be reworked" {
  scene.with_old_september(() => {
    post = scene.with_token("post", treasurer().post("/accounts/4/token", "").text_at("token"))
    expect post.delete("/uses/1").status() == 409
    expect reopen("2026-09").status() == 204
    expect totals(settle("2026-10", 2000)) == Totals { reworked: ["2026-09"] }
    expect add_person("eve", :editor).api.put("/pictures/1", picture_json(1, 3)).status() == 204
    expect reopen("2026-09").status() == 204
    expect totals(settle("2026-11", 2000)) == advance_undone()
    expect payouts("2026-11") == [(2, -12_000, -33_000), (3, 0, 45_000)]
  })
}

// ## Races and crashes

test "a use that's reported during a rework is either paid for or refused" {
  with_server(() => {
    (_, echo) = settle_september()
    expect reopen("2026-09").status() == 204
    (october, reported) = race_settlement(
      "2026-10",
      2000,
      sweep: :with_rework,
      () => report(echo, 2, "web_article", "2026-09-07"),
    )
    expect (reported.status(), totals(october).payout_cents) is (201, 27_000) | (409, 0)
  })
}

test "a use that's withdrawn during a rework is either paid for or gone" {
  with_server(() => {
    (_, echo) = settle_september()
    expect reopen("2026-09").status() == 204
    use = added(report(echo, 2, "web_article", "2026-09-07"))
    (october, withdrawn) =
      race_settlement("2026-10", 2000, sweep: :with_rework, () => echo.api.delete("/uses/{use}"))
    expect (withdrawn.status(), totals(october).payout_cents) is (204, 0) | (409, 27_000)
  })
}

test "a month that's reopened during a settlement is reworked once, then or next time" {
  with_server(() => {
    (Season { coop, bob, .. }, _) = settle_september()
    expect coop.editor.put("/pictures/1", picture_json(1, bob.id)).status() == 204
    (october, reopened) =
      race_settlement("2026-10", 2000, sweep: :with_rework, () => reopen("2026-09"))
    expect reopened.status() == 204
    both = [totals(october), totals(settle("2026-11", 2000))]
    expect both.has(advance_undone()) and both.has(Totals {})
  })
}

test "two withdrawals at once leave a divided fee with one use" {
  with_server(() => {
    (Season { post, .. }, _) = settle_september()
    expect reopen("2026-09").status() == 204
    uses = [1, added(report(post, 2, "back_page", "2026-09-07"))]
    replies = simulate(only: [], () => tasks.map(uses, id => post.api.delete("/uses/{id}")))
    expect replies.count(reply => reply.status() == 204) == 1
    expect replies.count(reply => reply.status() == 409 and reply.contains("last_use")) == 1
  })
}

test "two settlements at once rework a month once" {
  with_server(() => {
    (Season { coop, bob, .. }, _) = settle_september()
    expect coop.editor.put("/pictures/1", picture_json(1, bob.id)).status() == 204
    expect reopen("2026-09").status() == 204
    replies = simulate(only: [], () => tasks.map_index(2, at => settle(["2026-10", "2026-11"][at])))
    expect replies.all(reply => reply.status() is 201 | 409)
    saved = replies.filter(reply => reply.status() == 201).map(totals)
    expect saved.filter(month => month != Totals {}) == [advance_undone()]
  })
}

test "a rework is saved whole and once, whatever fails while it's made" {
  with_server(() => {
    (Season { coop, ann, bob, .. }, _) = settle_september()
    expect coop.editor.put("/pictures/1", picture_json(1, bob.id)).status() == 204
    expect reopen("2026-09").status() == 204
    first = simulate(() => settle("2026-10", 2000))
    again = settle("2026-10", 2000).status()
    expect again == 409 or (again == 201 and first.end is not :status(201))
    expect matches(ann, "2026-10") == [lost()] and paid(bob, "2026-10") == (45_000, 45_000, 0)
    expect totals(settle("2026-11", 2000)) == Totals {}
  })
}
