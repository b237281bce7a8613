import ./division { Usage, Weight }

const ann_at_derby = Credit { match_id: 1, photographer_id: 1 }
const bo_at_derby = Credit { match_id: 1, photographer_id: 2 }
const ann_at_final = Credit { match_id: 2, photographer_id: 1 }

fn used(picture_id: Int, credit: Credit, weight: Weight) -> Usage {
  Usage { picture_id, credit, weight }
}

fn member(credit: Credit, pool_shares: Int = 0, owed: Cents = 0) -> Member {
  Member { credit, pool_shares, owed }
}

// Each line's credit, what it recovered and what it paid.
fn Reckoning.outcomes(self) -> List<(Credit, Int, Int)> {
  @lines.map(line => (line.credit, Int(line.recovered_cents), Int(line.payout_cents)))
}

test "each client's fee is divided apart from the others'" {
  receipts = [
    Receipt { id: 1, cents: 900, used: [used(1, ann_at_derby, 1), used(2, bo_at_derby, 2)] },
    Receipt { id: 2, cents: 50, used: [used(2, bo_at_derby, 1000)] },
    Receipt { id: 3, cents: 70, used: [], is_named_unused: true },
    Receipt { id: 4, cents: 5, used: [] },
  ]
  reckoning = reckon(receipts, [member(ann_at_derby), member(bo_at_derby)], 0)
  expect reckoning.outcomes() == [(ann_at_derby, 0, 300), (bo_at_derby, 0, 650)]
  expect reckoning.unused_cents == 70 and reckoning.waiting_cents == 5
}

test "one match's earnings don't repay another's advance" {
  receipt = Receipt {
    id: 1,
    cents: 1000,
    used: [used(1, ann_at_derby, 1), used(2, ann_at_final, 9)],
  }

  reckoning = reckon([receipt], [member(ann_at_derby, owed: 500), member(ann_at_final)], 0)
  expect reckoning.outcomes() == [(ann_at_derby, 100, 0), (ann_at_final, 0, 900)]
}

test "an advance is recovered once, however many receipts paid for its match" {
  receipts = [
    Receipt { id: 1, cents: 400, used: [used(1, ann_at_derby, 1)] },
    Receipt { id: 2, cents: 50, used: [used(2, ann_at_final, 1)] },
    Receipt { id: 3, cents: 400, used: [used(3, ann_at_derby, 1)] },
  ]
  reckoning = reckon(receipts, [member(ann_at_derby, owed: 300), member(ann_at_final)], 0)
  expect reckoning.outcomes() == [(ann_at_derby, 300, 500), (ann_at_final, 0, 50)]
}

test "a member with no pictures has a line only if they're in the pool" {
  receipts = [Receipt { id: 1, cents: 100, used: [used(1, ann_at_derby, 1)] }]
  apart = [member(ann_at_derby), member(bo_at_derby)]
  pooled = [member(ann_at_derby, pool_shares: 1), member(bo_at_derby, pool_shares: 1)]
  expect reckon(receipts, apart, 0).outcomes() == [(ann_at_derby, 0, 100)]
  expect reckon(receipts, pooled, 0).outcomes() == [(ann_at_derby, 0, 50), (bo_at_derby, 0, 50)]
}

test "each match's pool is divided by its own shares" {
  bo_at_final = Credit { match_id: 2, photographer_id: 2 }
  receipt = Receipt {
    id: 1,
    cents: 800,
    used: [used(1, ann_at_derby, 1), used(2, ann_at_final, 1)],
  }

  members = [
    member(ann_at_derby, pool_shares: 1),
    member(ann_at_final, pool_shares: 7),
    member(bo_at_final, pool_shares: 1),
    member(bo_at_derby, pool_shares: 3),
  ]
  expect reckon([receipt], members, 0).outcomes()
    == [(ann_at_derby, 0, 100), (bo_at_derby, 0, 300), (ann_at_final, 0, 350), (bo_at_final, 0, 50)]
}

test "a month with no receipts pays nothing" {
  reckoning = reckon([], [member(ann_at_derby, owed: 500)], 1500)
  expect reckoning.lines.is_empty() and reckoning.unused_cents == 0
}
