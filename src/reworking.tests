import ./credits { ann_at_derby, bob_at_derby }
import ./division { Receipt, Usage }
import ./reckoning { reckon }
import ./sharing { Member }

// Each use is a picture's id, its credit and a weight.
fn fee(id: Int, cents: Int, uses: [(Int, Credit, Int)]) -> Receipt {
  used = uses.map(((picture_id, credit, weight)) => Usage { picture_id, credit, weight })
  Receipt { id, cents, used, is_named_unused: true }
}

fn month(receipts: [Receipt], pool_shares: Int = 0) -> Reckoning {
  reckon(receipts, [ann_at_derby, bob_at_derby].map(credit => Member { credit, pool_shares }), 1000)
}

fn change(before: Reckoning, after: Reckoning) -> Differences {
  differences(Counted { allocations: before.allocations, entries: before.entries }, after)
}

// Each entry's credit, earnings, commission and part.
fn Differences.figures(self) -> List<(Credit, Int, Int, Int)> {
  @entries.map(it => (it.credit, it.earned_cents, it.commission_cents, it.part_cents()))
}

const no_differences = Differences { reallocations: [], entries: [], unused_cents: 0 }

test "a month in which nothing changed has no differences" {
  settled = month(
    [fee(1, 999, [(1, ann_at_derby, 20), (2, bob_at_derby, 1)]), fee(2, 50, [])],
    pool_shares: 1,
  )
  expect change(settled, settled) == no_differences
  expect change(month([]), month([])) == no_differences
}

test "a corrected credit takes a picture's earnings from one photographer to the other" {
  found = change(
    month([fee(1, 1000, [(1, ann_at_derby, 20)])]),
    month([fee(1, 1000, [(1, bob_at_derby, 20)])]),
  )
  expect found.figures() == [(bob_at_derby, 1000, 100, 900), (ann_at_derby, -1000, -100, -900)]
  expect found.reallocations.map(it => (it.credit, it.weight, it.cents))
    == [(ann_at_derby, -20, -1000), (bob_at_derby, 20, 1000)]
}

test "commission is rounded on the month's earnings, and not on the difference" {
  before = month([fee(1, 20, [(1, ann_at_derby, 1), (2, bob_at_derby, 1)])])
  after = month([fee(1, 20, [(1, ann_at_derby, 9), (2, bob_at_derby, 11)])])
  expect change(before, after).figures() == [(ann_at_derby, -1, -1, 0), (bob_at_derby, 1, 0, 1)]
}

test "a fee that now has a use comes back from the cooperative" {
  found = change(month([fee(1, 1000, [])]), month([fee(1, 1000, [(1, bob_at_derby, 4)])]))
  expect found.figures() == [(bob_at_derby, 1000, 100, 900)] and found.unused_cents == -1000
}

test "an earlier rework's entries have been counted too" {
  receipts = [fee(1, 1000, [(1, ann_at_derby, 20)])]
  (first, pooled) = (month(receipts), month(receipts, pool_shares: 1))
  corrections = change(first, pooled)
  expect corrections.figures() == [(ann_at_derby, 0, 0, -450), (bob_at_derby, 0, 0, 450)]

  counted = Counted { allocations: first.allocations, entries: first.entries + corrections.entries }
  expect differences(counted, pooled) == no_differences
}

test "a photographer has an entry of 0 only if one of their pictures earns more or less" {
  before = month([fee(1, 1000, [(1, ann_at_derby, 1)]), fee(2, 1000, [(2, ann_at_derby, 1)])])
  moved = month([fee(1, 1000, [(2, ann_at_derby, 1)]), fee(2, 1000, [(2, ann_at_derby, 1)])])
  expect change(before, moved).figures() == [(ann_at_derby, 0, 0, 0)]

  swapped = month([fee(1, 1000, [(2, ann_at_derby, 1)]), fee(2, 1000, [(1, ann_at_derby, 1)])])
  heavier = month([fee(1, 1000, [(1, ann_at_derby, 5)]), fee(2, 1000, [(2, ann_at_derby, 1)])])
  for after in [swapped, heavier] {
    found = change(before, after)
    expect found.entries.is_empty() and not found.reallocations.is_empty()
  }
}
