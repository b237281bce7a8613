// A fee whose client hasn't reported waits, until it does or the treasurer names the fee as unused.
import keys
import sql
import server/scenarios { Reply, TestClient }
import ./database/table_steps
import ./scene {
  Person, Season, add_person, added, begin_season, buy, pay_fee, report, settle, treasurer,
  with_server,
}
import ./shown { Totals, listed_ids, payouts, statement, totals }

with scenarios, Keys, keys.KeyChecks = scene.fake_keys()

// Receipts 1 to 3 are the fees of the Post, the Echo and the Mail. Only the Post has reported: use
// 1, of Ann's picture 1.
// Returns the season, the Echo and the Mail.
fn record_september() -> (Season, Person, Person) {
  season = begin_season()
  (post, echo, mail) = (season.post, add_person("echo", :client), add_person("mail", :client))
  _ = added(report(post, 1, "front_page", "2026-09-06"))
  _ = added(pay_fee(post, "2026-09", 50_000))
  _ = added(pay_fee(echo, "2026-09", 30_000))
  _ = added(pay_fee(mail, "2026-09", 7000))
  (season, echo, mail)
}

test "the treasurer is shown every waiting fee, and a client its own" {
  with_server(() => {
    (Season { ann, post, .. }, echo, mail) = record_september()
    expect listed_ids(treasurer(), "/receipts?waiting=true") == [2, 3]
    expect listed_ids(treasurer(), "/receipts?waiting=false") == [1]
    expect listed_ids(echo.api, "/receipts?waiting=true") == [2]
    expect listed_ids(echo.api, "/receipts?waiting=false").is_empty()
    for viewer in [post, ann] {
      expect listed_ids(viewer.api, "/receipts?waiting=true").is_empty()
    }

    october = added(pay_fee(mail, "2026-10", 7000))
    expect listed_ids(treasurer(), "/receipts?waiting=true&client_id={mail.id}") == [3, october]
    expect listed_ids(treasurer(), "/receipts?waiting=true&month=2026-09") == [2, 3]
    expect listed_ids(echo.api, "/receipts?waiting=true&client_id={mail.id}").is_empty()
    next = treasurer().get("/receipts?waiting=true&limit=1").text_at("next")
    expect listed_ids(treasurer(), "/receipts?waiting=true&after={next}") == [3, october]
    expect treasurer().get("/receipts?waiting=maybe").status() == 400
  })
}

test "a paper that reports after its month is settled still pays its photographer" {
  with_server(() => {
    (Season { ann, .. }, echo, _) = record_september()
    september = settle("2026-09", 1000)
    expect totals(september) == Totals {
      receipts_cents: 50_000,
      payout_cents: 45_000,
      commission_cents: 5000,
      waiting_cents: 37_000,
    }

    for at in 1..=2 {
      expect treasurer().get("/receipts").json_at("items.{at}.settled_in") == "null"
    }

    expect report(echo, 1, "web_article", "2026-09-07").status() == 201
    expect totals(settle("2026-10", 1000)) == Totals {
      receipts_cents: 30_000,
      payout_cents: 27_000,
      commission_cents: 3000,
      waiting_cents: 7000,
    }

    expect payouts("2026-10") == [(ann.id, 0, 27_000)]
    expect statement(ann, "2026-10").int_at("payout_cents") == 27_000
    expect treasurer().get("/settlements").json_at("items.0") == september.body
  })
}

test "the treasurer gives the cooperative a waiting fee by naming it, and can name only fees that are due" {
  with_server(() => {
    (Season { post, .. }, echo, mail) = record_september()
    expect settle("2026-09", 1000).status() == 201
    _ = added(report(echo, 1, "web_article", "2026-09-07"))
    expect settle("2026-10", 1000).status() == 201
    (sale, early) = (added(buy(post, 1, "2026-11", 1000)), added(pay_fee(mail, "2026-12", 7000)))

    before = treasurer().get("/receipts").body
    for id in [1, sale, early, 99, 0, -1, Int.max_value()] {
      refused = settle("2026-11", 1000, [3, id])
      expect refused.status() == 400 and refused.text_at("code") == "unknown_fee"
    }

    expect treasurer().get("/receipts").body == before
    expect totals(settle("2026-11", 1000, [3, 3])) == Totals {
      receipts_cents: 8000,
      payout_cents: 900,
      commission_cents: 100,
      unused_cents: 7000,
    }

    expect report(mail, 1, "web_article", "2026-09-07").status() == 409
    expect listed_ids(treasurer(), "/receipts?waiting=true") == [early]
  })
}

test "a fee that's named as unused goes to its pictures if it has a use" {
  with_server(() => {
    (_, echo, _) = record_september()
    _ = added(report(echo, 1, "web_article", "2026-09-07"))
    expect totals(settle("2026-09", 1000, [2, 3])) == Totals {
      receipts_cents: 87_000,
      payout_cents: 72_000,
      commission_cents: 8000,
      unused_cents: 7000,
    }

    expect treasurer().get("/receipts/2/allocations").json_at("items")
      == `[{"picture_id":1,"weight":4,"cents":30000}]`
  })
}

test "a withdrawn use or another month's doesn't end the wait, and a waiting fee can be removed" {
  with_server(() => {
    (Season { post, .. }, echo, _) = record_september()
    expect post.api.delete("/uses/1").status() == 204
    _ = added(report(echo, 1, "web_article", "2026-10-01"))
    expect totals(settle("2026-09", 1000)) == Totals { waiting_cents: 87_000 }
    expect treasurer().delete("/receipts/3").status() == 204
    expect treasurer().get("/settlements").int_at("items.0.waiting_cents") == 87_000
  })
}

test "a month that was settled before fees could wait stays as it was" {
  inserts: List<Sql> = [
    """
      with client as (insert into account (name, role) values ('mail', 'client') returning id),
        settled as (insert into settlement values ('2026-09', 1000, 7000, 0, 0, 0, 7000))
      insert into receipt (client_id, month, cents, settled_in)
      select id, '2026-09', 7000, '2026-09' from client
      """,
  ]
  scene.with_upgraded_server(from_before: table_steps.add_waiting_cents, inserts, () => {
    old_month = treasurer().get("/settlements")
    expect old_month.int_at("items.0.unused_cents") == 7000
    expect old_month.int_at("items.0.waiting_cents") == 0
    expect totals(settle("2026-10", 1000)) == Totals {}
  })
}
