fn earner(cents: Cents, pool_shares: PoolShares = 0, owed: Cents = 0) -> Earner {
  credit = Credit { match_id: 1, photographer_id: 1 }
  Earner { member: Member { credit, pool_shares, owed }, cents }
}

fn payouts(team: [Earner], rate: BasisPoints = 0) -> List<Int> {
  share(team, rate).map(line => Int(line.payout_cents))
}

test "with no pool, each keeps what their own pictures earned" {
  expect payouts([earner(700), earner(300), earner(0)]) == [700, 300, 0]
}

test "commission is rounded down" {
  expect payouts([earner(999)], rate: 1000) == [900]
  expect payouts([earner(999)], rate: 10_000) == [0]
}

test "a pool is divided by its shares, and leaves out whoever isn't in it" {
  team = [earner(900, pool_shares: 1), earner(500), earner(0, pool_shares: 2)]
  expect payouts(team) == [300, 500, 600]
  expect payouts(team, rate: 1000) == [270, 450, 540]
}

test "a pool's spare cent goes to the earlier member, and never to an outsider" {
  expect payouts([earner(0), earner(0, pool_shares: 1), earner(1, pool_shares: 1)]) == [0, 1, 0]
}

test "an advance is recovered after pooling, and not from a teammate" {
  lines = share([earner(1000, pool_shares: 1, owed: 800), earner(0, pool_shares: 1, owed: 100)], 0)
  expect lines.map(line => Int(line.recovered_cents)) == [500, 100]
  expect lines.map(line => Int(line.payout_cents)) == [0, 400]
}

test "a match with no team has no lines" { expect payouts([]).is_empty() }
