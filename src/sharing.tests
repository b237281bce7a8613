fn earner(cents: Cents, pool_shares: PoolShares = 0) -> Earner {
  credit = Credit { match_id: 1, photographer_id: 1 }
  Earner { member: Member { credit, pool_shares }, cents }
}

fn parts(team: [Earner], rate: BasisPoints = 0) -> List<Int> {
  share(team, rate).map(entry => entry.part_cents())
}

test "with no pool, each keeps what their own pictures earned" {
  expect parts([earner(700), earner(300), earner(0)]) == [700, 300, 0]
}

test "commission is rounded down" {
  expect parts([earner(999)], rate: 1000) == [900]
  expect parts([earner(999)], rate: 10_000) == [0]
}

test "a pool is divided by its shares, and leaves out whoever isn't in it" {
  team = [earner(900, pool_shares: 1), earner(500), earner(0, pool_shares: 2)]
  expect parts(team) == [300, 500, 600]
  expect parts(team, rate: 1000) == [270, 450, 540]
}

test "a pool's spare cent goes to the earlier member, and never to an outsider" {
  expect parts([earner(0), earner(0, pool_shares: 1), earner(1, pool_shares: 1)]) == [0, 1, 0]
}

test "a match with no team has no entries" { expect parts([]).is_empty() }
