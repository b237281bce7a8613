// An advance turns out to have been recovered wrongly, and the next settlement puts it right.
import keys
import tasks
import server/scenarios
import ./scene {
  Season, added, advance, begin_season, buy, picture_json, reopen, settle, treasurer, with_server,
}
import ./shown { AtMatch, Totals, earned, matches, paid, payouts, statement, totals }

with scenarios, Keys, keys.KeyChecks = scene.fake_keys()

fn remove_advance(id: Int) { expect treasurer().delete("/advances/{id}").status() == 204 }

// Match 1's status, and what's advanced, recovered and still owed.
fn coverage() -> (Text, Int, Int, Int) {
  report = treasurer().get("/coverage")
  (
    report.text_at("items.0.status"),
    report.int_at("items.0.advanced_cents"),
    report.int_at("items.0.recovered_cents"),
    report.int_at("items.0.still_owed_cents"),
  )
}

// ## The advance was wrong

// Advance 1 is Ann's, of 120000, and September recovers 45000 of it.
fn recover_mistyped_advance() -> Season {
  season = begin_season()
  _ = added(advance(1, season.ann, 120_000))
  _ = added(buy(season.post, 1, "2026-09", 50_000))
  expect totals(settle("2026-09", 1000)).recovered_cents == 45_000
  season
}

fn given_back(cents: Int) -> Totals { Totals { payout_cents: cents, recovered_cents: -cents } }

test "what a mistyped advance recovered beyond the right one is given back, once" {
  with_server(() => {
    Season { ann, bob, .. } = recover_mistyped_advance()
    _ = added(advance(1, bob, 5000))
    _ = added(advance(1, ann, 12_000))
    remove_advance(1)
    expect coverage() == ("owing", 17_000, 12_000, 5000)

    expect totals(settle("2026-10", 1000)) == given_back(33_000)
    expect matches(ann, "2026-10") == [AtMatch { recovered_cents: -33_000, payout_cents: 33_000 }]
    expect paid(ann, "2026-10") == (33_000, 33_000, 0)
    expect coverage() == ("owing", 17_000, 12_000, 5000)
    expect matches(ann, "2026-09").map(line => (line.recovered_cents, line.still_owed_cents))
      == [(45_000, 75_000)]

    expect totals(settle("2026-11", 1000)) == Totals {} and payouts("2026-11").is_empty()
  })
}

// One of Ann's pictures at match 1, which was sold for 10000, has become Bob's.
fn lost(picture_id: Int) -> AtMatch {
  AtMatch {
    earned_cents: -10_000,
    commission_cents: -1000,
    correction_cents: -9000,
    pictures: [earned(picture_id, -10_000)],
  }
}

test "a rework's correction comes out of what's given back" {
  with_server(() => {
    Season { coop, ann, bob, post } = begin_season()
    _ = added(advance(1, ann, 120_000))
    _ = added(buy(post, 1, "2026-09", 40_000))
    _ = added(buy(post, 2, "2026-09", 10_000))
    expect settle("2026-09", 1000).status() == 201
    _ = added(advance(1, ann, 12_000))
    remove_advance(1)
    expect reopen("2026-09").status() == 204
    expect coop.editor.put("/pictures/2", picture_json(1, bob.id)).status() == 204

    expect totals(settle("2026-10", 1000)) == Totals { ..given_back(33_000), reworked: ["2026-09"] }
    expect matches(ann, "2026-10")
      == [AtMatch { ..lost(2), recovered_cents: -33_000, payout_cents: 24_000 }]
    expect paid(ann, "2026-10") == (24_000, 24_000, 0) and paid(bob, "2026-10") == (9000, 9000, 0)
    expect coverage() == ("repaid", 12_000, 12_000, 0)
  })
}

test "an overpayment uses up what's given back" {
  with_server(() => {
    season = begin_season()
    Season { ann, post, .. } = season
    _ = added(advance(2, ann, 5000))
    for picture_id in [1, 3] { _ = added(buy(post, picture_id, "2026-09", 10_000)) }
    expect settle("2026-09", 1000).status() == 201
    expect paid(ann, "2026-09") == (13_000, 13_000, 0)
    give_to_bob(season, 1, sold_in: "2026-09")
    expect settle("2026-10", 1000).status() == 201
    expect paid(ann, "2026-10") == (-9000, 0, 9000)

    remove_advance(1)
    expect totals(settle("2026-11", 1000)) == given_back(5000)
    expect payouts("2026-11") == [(ann.id, -5000, 5000)]
    expect paid(ann, "2026-11") == (5000, 0, 4000)
  })
}

test "nothing is given back if a removed advance is recorded again before the next settlement" {
  with_server(() => {
    ann = recover_mistyped_advance().ann
    remove_advance(1)
    expect coverage() == ("no_advance", 0, 0, 0)
    _ = added(advance(1, ann, 45_000))
    expect totals(settle("2026-10", 1000)) == Totals {}
      and statement(ann, "2026-10").status() == 404
    expect coverage() == ("repaid", 45_000, 45_000, 0)
  })
}

test "what an older build recovered is given back too" {
  scene.with_old_september(() => {
    remove_advance(1)
    expect totals(settle("2026-10", 1000)) == given_back(12_000)
    expect payouts("2026-10") == [(2, -12_000, 12_000)]
  })
}

test "two settlements at once give an excess back once" {
  with_server(() => {
    _ = recover_mistyped_advance()
    remove_advance(1)
    replies = simulate(only: [], () => tasks.map_index(2, at => settle(["2026-10", "2026-11"][at])))
    expect replies.all(reply => reply.status() is 201 | 409)
    saved = replies.filter(reply => reply.status() == 201).map(totals)
    expect saved.filter(month => month != Totals {}) == [given_back(45_000)]
  })
}

// ## The earnings that repaid it were wrong

// Picture 1 earns Ann 9000 in September, picture 2 does in October, and picture 3 will in November.
// She is advanced 9000 for match 1 just before one of the first two is settled.
fn settle_two_months(advanced_in: Str) -> Season {
  season = begin_season()
  for at, month in ["2026-09", "2026-10"] {
    if month == advanced_in { _ = added(advance(1, season.ann, 9000)) }
    _ = added(buy(season.post, at + 1, month, 10_000))
    expect totals(settle(month, 1000)).recovered_cents
      == if month == advanced_in { 9000 } else { 0 }
  }

  _ = added(buy(season.post, 3, "2026-11", 10_000))
  season
}

fn give_to_bob(season: Season, picture_id: Int, sold_in: Str) {
  expect season.coop.editor.put("/pictures/{picture_id}", picture_json(1, season.bob.id)).status()
    == 204
  expect reopen(sold_in).status() == 204
}

test "an advance that someone else's picture repaid is owed again, and costs no other match's payout" {
  with_server(() => {
    season = settle_two_months(advanced_in: "2026-10")
    give_to_bob(season, 2, sold_in: "2026-10")
    expect totals(settle("2026-11", 1000)) == Totals {
      receipts_cents: 10_000,
      payout_cents: 18_000,
      recovered_cents: -9000,
      commission_cents: 1000,
      reworked: ["2026-10"],
    }

    expect matches(season.ann, "2026-11")[0]
      == AtMatch { ..lost(2), recovered_cents: -9000, still_owed_cents: 9000 }
    for person in [season.ann, season.bob] { expect paid(person, "2026-11") == (9000, 9000, 0) }
    expect coverage() == ("owing", 9000, 0, 9000)
  })
}

test "an advance stays repaid if her own picture has earned enough since it was made" {
  with_server(() => {
    (advanced_in, picture_id, sold_in) = each(("2026-10", 1, "2026-09"), ("2026-09", 2, "2026-10"))
    season = settle_two_months(advanced_in)
    give_to_bob(season, picture_id, sold_in)
    expect totals(settle("2026-11", 1000)) == Totals {
      receipts_cents: 10_000,
      payout_cents: 9000,
      commission_cents: 1000,
      reworked: [sold_in],
    }

    expect matches(season.ann, "2026-11")[0] == AtMatch { ..lost(picture_id), payout_cents: -9000 }
    expect paid(season.ann, "2026-11") == (0, 0, 0)
    expect paid(season.bob, "2026-11") == (9000, 9000, 0)
    expect coverage() == ("repaid", 9000, 9000, 0)
  })
}

test "a rework doesn't recover an advance that was recorded after its month was settled" {
  with_server(() => {
    Season { ann, post, .. } = begin_season()
    _ = added(buy(post, 1, "2026-09", 10_000))
    expect settle("2026-09", 1000).status() == 201
    _ = added(advance(1, ann, 4000))
    expect reopen("2026-09").status() == 204
    expect totals(settle("2026-10", 1000)) == Totals { reworked: ["2026-09"] }
    expect payouts("2026-10").is_empty()
    expect coverage() == ("owing", 4000, 0, 4000)
    expect treasurer().get("/coverage").int_at("items.0.earned_cents") == 10_000
  })
}

test "an earlier statement counts the advances of its time, even one that has been removed" {
  with_server(() => {
    season = settle_two_months(advanced_in: "2026-09")
    remove_advance(1)
    _ = added(advance(1, season.ann, 9000))
    give_to_bob(season, 2, sold_in: "2026-10")
    expect totals(settle("2026-11", 1000)).recovered_cents == 0
      and coverage() == ("repaid", 9000, 9000, 0)
  })
}

test "an excess is paid out even if the same settlement makes the advance owed again" {
  with_server(() => {
    season = begin_season()
    Season { coop, ann, post, .. } = season
    for (picture_id, cents) in [(1, 10_000), (3, 9000)] {
      _ = added(buy(post, picture_id, "2026-09", cents))
    }

    expect settle("2026-09", 1000).status() == 201
    for cents in [5000, 4000] { _ = added(advance(1, ann, cents)) }
    _ = added(buy(post, 2, "2026-10", 10_000))
    expect totals(settle("2026-10", 1000)).recovered_cents == 9000

    // At match 1, she gains 8100 for September and loses 9000 for October.
    remove_advance(1)
    expect coop.editor.put("/pictures/3", picture_json(1, ann.id)).status() == 204
    expect reopen("2026-09").status() == 204
    give_to_bob(season, 2, sold_in: "2026-10")
    expect totals(settle("2026-11", 1000)).recovered_cents == -5900
    line = matches(ann, "2026-11")[0]
    expect (line.correction_cents, line.payout_cents, line.still_owed_cents) == (-900, 5000, 900)
  })
}

// What happens at match 1 before a month is settled.
type Amount = Int where 1 <= it <= 1000
data Month { advance: Amount?, anns_sale: Amount?, bobs_sale: Amount? }

const months: List<Text> = ["2026-09", "2026-10", "2026-11"]

// Picture 2 is Bob's. If that's only found out afterwards, each month is reworked in December or,
// if it's late, in January. Returns all that Ann is sent, and what she still owes.
fn outcome(history: [Month; 3], is_late: [Bool; 3], is_right_at_first: Bool) -> (Int, Int) {
  var sent = 0, owed = 0
  with_server(() => {
    season = begin_season()
    Season { coop, ann, bob, post } = season
    if is_right_at_first {
      expect coop.editor.put("/pictures/2", picture_json(1, bob.id)).status() == 204
    }

    for at, month in history {
      if month.advance is some(cents) { _ = added(advance(1, ann, cents)) }
      if month.anns_sale is some(cents) { _ = added(buy(post, 1, months[at], cents)) }
      if month.bobs_sale is some(cents) { _ = added(buy(post, 2, months[at], cents)) }
      expect settle(months[at], 1000).status() == 201
    }

    // Match 2 earns more than could ever be withheld.
    _ = added(buy(post, 3, "2027-01", 10_000))
    for (later, is_january) in [("2026-12", false), ("2027-01", true)] {
      for at, month in months {
        if not is_right_at_first and is_late[at] == is_january { give_to_bob(season, 2, month) }
      }

      expect settle(later, 1000).status() == 201
    }

    page = ann.api.get("/photographers/{ann.id}/statements")
    for at in 0..page.int_at("items.size") { sent += page.int_at("items.{at}.to_pay_cents") }
    owed = coverage().3
  })

  (sent, owed)
}

test "once she loses what was never hers, she's sent and owes what she would have all along" (
  history: [Month; 3],
  is_late: [Bool; 3],
) {
  set_time_limit(120s)
  expect outcome(history, is_late, is_right_at_first: false)
    == outcome(history, is_late, is_right_at_first: true)
}
