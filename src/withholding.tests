import ./division { Credit }
import ./sharing { Entry }

// Each payout is a photographer's id and an amount, at a match of its own. Returns each
// photographer's id, what they're sent and what they're then overpaid.
fn transfers(payouts: [(Int, Int)], overpaid: [(Int, Cents)]) -> List<(Int, Int, Int)> {
  lines = List.filled_by(payouts.size, match_id => {
    (photographer_id, payout_cents) = payouts[match_id]
    entry = Entry.sum_of(Credit { match_id, photographer_id }, [])
    Line { entry, correction_cents: 0, recovered_cents: 0, payout_cents, still_owed_cents: 0 }
  })

  withhold(lines, Map.of(overpaid, pair => pair))
    .map(sent => (sent.photographer_id, Int(sent.to_pay_cents), Int(sent.overpaid_cents)))
}

test "a negative payout is set against other matches, and the rest is overpaid" {
  expect transfers([(1, -300), (2, 300), (1, 100)], []) == [(1, 0, 200), (2, 300, 0)]
  expect transfers([(1, -300)], [(1, 200)]) == [(1, 0, 500)]
}

test "an overpayment is withheld only from its own photographer" {
  expect transfers([(1, 199), (2, 50)], [(1, 200)]) == [(1, 0, 1), (2, 50, 0)]
  expect transfers([(1, 200)], [(1, 200)]) == [(1, 0, 0)]
  expect transfers([(1, 201)], [(1, 200)]) == [(1, 1, 0)]
}

test "someone who's overpaid and has no line has no transfer" {
  expect transfers([], [(1, 200)]).is_empty()
}
