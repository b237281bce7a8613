fn parts(cents: Payment, weights: [Weight]) -> List<Int> {
  credit = Credit { match_id: 1, photographer_id: 1 }
  used = List.filled_by(weights.size, at => Usage { picture_id: at, credit, weight: weights[at] })
  divide(Receipt { id: 1, cents, used }).map(allocation => Int(allocation.cents))
}

test "a fee is divided by weight" {
  expect parts(42_000, [20, 1]) == [40_000, 2_000]
  expect parts(500, [7]) == [500]
}

test "a spare cent goes to the picture that lost the most, and then to the earliest" {
  expect parts(100, [1, 2]) == [33, 67]
  expect parts(100, [1, 1, 1]) == [34, 33, 33]
  expect parts(2, [1, 1, 1]) == [1, 1, 0]
}

test "no picture gets a fee whose client used none" { expect parts(100, []).is_empty() }

test "the largest fee is divided exactly among heavy weights" {
  expect parts(10_000_000_000, [3 << 40, 1 << 40]) == [7_500_000_000, 2_500_000_000]
}
