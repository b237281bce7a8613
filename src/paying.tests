import ./division { Receipt, Usage }
import ./reckoning { reckon }
import ./sharing { Member }

const ann_at_derby = Credit { match_id: 1, photographer_id: 1 }
const bo_at_derby = Credit { match_id: 1, photographer_id: 2 }
const ann_at_final = Credit { match_id: 2, photographer_id: 1 }

fn sale(id: Int, credit: Credit, cents: Int) -> Receipt {
  Receipt { id, cents, used: [Usage { picture_id: id, credit, weight: 1 }] }
}

// Each of the team is a credit, its shares and what it owes. Returns each line's credit, what it
// recovered and what it paid.
fn outcomes(receipts: [Receipt], team: [(Credit, Int, Int)]) -> List<(Credit, Int, Int)> {
  members = team.map(((credit, pool_shares, _)) => Member { credit, pool_shares })
  standings = Map.of(team, ((credit, _, owed)) => (credit, Standing { owed }))
  draw_up(reckon(receipts, members, 0).entries, standings)
    .map(line => (line.entry.credit, line.recovered_cents, line.payout_cents))
}

test "an advance is recovered after pooling, and not from a teammate" {
  expect outcomes([sale(1, ann_at_derby, 1000)], [(ann_at_derby, 1, 800), (bo_at_derby, 1, 100)])
    == [(ann_at_derby, 500, 0), (bo_at_derby, 100, 400)]
}

test "one match's earnings don't repay another's advance" {
  receipt = Receipt {
    id: 1,
    cents: 1000,
    used: [
      Usage { picture_id: 1, credit: ann_at_derby, weight: 1 },
      Usage { picture_id: 2, credit: ann_at_final, weight: 9 },
    ],
  }

  expect outcomes([receipt], [(ann_at_derby, 0, 500), (ann_at_final, 0, 0)])
    == [(ann_at_derby, 100, 0), (ann_at_final, 0, 900)]
}

test "an advance is recovered once, however many receipts paid for its match" {
  receipts = [sale(1, ann_at_derby, 400), sale(2, ann_at_final, 50), sale(3, ann_at_derby, 400)]
  expect outcomes(receipts, [(ann_at_derby, 0, 300), (ann_at_final, 0, 0)])
    == [(ann_at_derby, 300, 500), (ann_at_final, 0, 50)]
}

test "a month with no receipts recovers nothing" {
  expect outcomes([], [(ann_at_derby, 0, 500)]).is_empty()
}
