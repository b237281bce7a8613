import ./credits { ann_at_derby, ann_at_final, bob_at_derby, bob_at_final }
import ./division { Usage, Weight }

fn used(picture_id: Int, credit: Credit, weight: Weight) -> Usage {
  Usage { picture_id, credit, weight }
}

fn member(credit: Credit, pool_shares: Int = 0) -> Member { Member { credit, pool_shares } }

// Each entry's credit and part.
fn Reckoning.outcomes(self) -> List<(Credit, Int)> {
  @entries.map(entry => (entry.credit, entry.part_cents()))
}

test "each client's fee is divided apart from the others'" {
  receipts = [
    Receipt { id: 1, cents: 900, used: [used(1, ann_at_derby, 1), used(2, bob_at_derby, 2)] },
    Receipt { id: 2, cents: 50, used: [used(2, bob_at_derby, 1000)] },
    Receipt { id: 3, cents: 70, used: [], is_named_unused: true },
    Receipt { id: 4, cents: 5, used: [] },
  ]
  reckoning = reckon(receipts, [member(ann_at_derby), member(bob_at_derby)], 0)
  expect reckoning.outcomes() == [(ann_at_derby, 300), (bob_at_derby, 650)]
  expect reckoning.unused_cents == 70 and reckoning.waiting_cents == 5
}

test "a member with no pictures has an entry only if they're in the pool" {
  receipts = [Receipt { id: 1, cents: 100, used: [used(1, ann_at_derby, 1)] }]
  apart = [member(ann_at_derby), member(bob_at_derby)]
  pooled = [member(ann_at_derby, pool_shares: 1), member(bob_at_derby, pool_shares: 1)]
  expect reckon(receipts, apart, 0).outcomes() == [(ann_at_derby, 100)]
  expect reckon(receipts, pooled, 0).outcomes() == [(ann_at_derby, 50), (bob_at_derby, 50)]
}

test "each match's pool is divided by its own shares" {
  receipt = Receipt {
    id: 1,
    cents: 800,
    used: [used(1, ann_at_derby, 1), used(2, ann_at_final, 1)],
  }

  members = [
    member(ann_at_derby, pool_shares: 1),
    member(ann_at_final, pool_shares: 7),
    member(bob_at_final, pool_shares: 1),
    member(bob_at_derby, pool_shares: 3),
  ]
  expect reckon([receipt], members, 0).outcomes()
    == [(ann_at_derby, 100), (bob_at_derby, 300), (ann_at_final, 350), (bob_at_final, 50)]
}

test "a month with no receipts pays nothing" {
  reckoning = reckon([], [member(ann_at_derby)], 1500)
  expect reckoning.entries.is_empty() and reckoning.unused_cents == 0
}
