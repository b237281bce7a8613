import time
import ./credits { ann_at_derby, ann_at_final, bob_at_derby }
import ./division { Receipt, Usage }
import ./reckoning { reckon }
import ./sharing { Member }

fn month(text: Str) -> YearMonth { YearMonth.parse(text) else panic("it's a month") }

fn sale(id: Int, credit: Credit, cents: Int) -> Receipt {
  Receipt { id, cents, used: [Usage { picture_id: id, credit, weight: 1 }] }
}

// Each of the team is a credit, its shares and what it owes. Returns each line's credit, what it
// recovered and what it paid.
fn outcomes(receipts: [Receipt], team: [(Credit, Int, Int)]) -> List<(Credit, Int, Int)> {
  members = team.map(((credit, pool_shares, _)) => Member { credit, pool_shares })
  standings = Map.of(
    team,
    ((credit, _, owed)) => (credit, Standing { advanced: owed, recovered: 0, paid: 0 }),
  )
  january = month("2027-01")
  entries = reckon(receipts, members, 0).entries.map(entry => MonthEntry { month: january, entry })
  draw_up(january, entries, standings)
    .map(line => (line.entry.credit, line.recovered_cents, line.payout_cents))
}

test "an advance is recovered after pooling, and not from a teammate" {
  expect outcomes([sale(1, ann_at_derby, 1000)], [(ann_at_derby, 1, 800), (bob_at_derby, 1, 100)])
    == [(ann_at_derby, 500, 0), (bob_at_derby, 100, 400)]
}

test "one match's earnings don't repay another's advance" {
  receipt = Receipt {
    id: 1,
    cents: 1000,
    used: [
      Usage { picture_id: 1, credit: ann_at_derby, weight: 1 },
      Usage { picture_id: 2, credit: ann_at_final, weight: 9 },
    ],
  }

  expect outcomes([receipt], [(ann_at_derby, 0, 500), (ann_at_final, 0, 0)])
    == [(ann_at_derby, 100, 0), (ann_at_final, 0, 900)]
}

test "an advance is recovered once, however many receipts paid for its match" {
  receipts = [sale(1, ann_at_derby, 400), sale(2, ann_at_final, 50), sale(3, ann_at_derby, 400)]
  expect outcomes(receipts, [(ann_at_derby, 0, 300), (ann_at_final, 0, 0)])
    == [(ann_at_derby, 300, 500), (ann_at_final, 0, 50)]
}

test "a month with no receipts recovers nothing" {
  expect outcomes([], [(ann_at_derby, 0, 500)]).is_empty()
}

// Ann's parts at the derby are from January and the months before it, and she has repaid 1000.
// Returns her correction, what she repaid, her payout and what she still owes.
fn corrected(
  parts: [Int],
  owed: Int,
  paid: Cents,
  limits: [RecoveryLimit] = [],
) -> (Int, Int, Int, Int) {
  entries = List.filled_by(parts.size, at => MonthEntry {
    month: month(["2027-01", "2026-12", "2026-11"][at]),
    entry: Entry { ..Entry.sum_of(ann_at_derby, []), earned_cents: parts[at] },
  })

  standings = Map.of_pairs([
    (
      ann_at_derby,
      Standing { advanced: 1000 + owed, recovered: 1000, paid, limits_for_loss: limits },
    ),
  ])
  [line] = draw_up(month("2027-01"), entries, standings) else panic("she has one line")
  (line.correction_cents, line.recovered_cents, line.payout_cents, line.still_owed_cents)
}

test "corrections are added to the month's own part before it repays anything" {
  expect corrected([100, 500], owed: 200, paid: 0) == (500, 200, 400, 0)
  expect corrected([500, -100, -300], owed: 200, paid: 900) == (-400, 100, 0, 100)
  expect corrected([500, -500], owed: 200, paid: 900) == (-500, 0, 0, 200)
}

test "a negative part takes back payouts, and then makes the advance owed again" {
  expect corrected([0, -300], owed: 50, paid: 300) == (-300, 0, -300, 50)
  expect corrected([0, -301], owed: 50, paid: 300) == (-301, -1, -300, 51)
  expect corrected([100, -300], owed: 0, paid: 0) == (-300, -200, 0, 200)
}

test "an excess is given back first, and a negative part can then take it like any payout" {
  expect corrected([], owed: -400, paid: 0) == (0, -400, 400, 0)
  expect corrected([70], owed: -400, paid: 0) == (0, -400, 470, 0)
  expect corrected([0, -450], owed: -400, paid: 50) == (-450, -400, -50, 0)
  expect corrected([0, -451], owed: -400, paid: 50) == (-451, -401, -50, 1)
}

test "what the corrected months couldn't have recovered is owed again before any payout goes" {
  // November paid her 500. She was then advanced 1000, and December's 1200 repaid it.
  limits = [
    RecoveryLimit { month: month("2026-12"), advanced: 1000, later_parts: 0 },
    RecoveryLimit { month: month("2026-11"), advanced: 0, later_parts: 1200 },
  ]
  expect corrected([0, -200], owed: 0, paid: 700, limits) == (-200, 0, -200, 0)
  expect corrected([0, -201], owed: 0, paid: 700, limits) == (-201, -1, -200, 1)
  expect corrected([0, 0, -500], owed: 0, paid: 700, limits) == (-500, 0, -500, 0)

  // January's own part counts as earned since. November's gain only makes the loss smaller.
  expect corrected([300, -1200, -100], owed: 0, paid: 700, limits) == (-1300, -700, -300, 700)
  expect corrected([0, -1200, 1100], owed: 0, paid: 700, limits) == (-100, -100, 0, 100)
  expect corrected([0, -1200, 1200], owed: 0, paid: 700, limits) == (0, 0, 0, 0)

  // What's given back isn't owed again as well.
  expect corrected([0, -700], owed: -400, paid: 700, limits) == (-700, -500, -200, 100)
}
