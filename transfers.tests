fn found(changes: [Int]) -> List<(Int, Int, Int)> {
  find(changes).map(transfer => (Int(transfer.from), Int(transfer.to), transfer.count))
}

test "nothing moves if nothing changes" {
  expect found([]) == []
  expect found([0, 0, 0]) == []
}

test "one place can supply several, or take from several" {
  expect found([4, 0, 6, -10]) == [(3, 0, 4), (3, 2, 6)]
  expect found([-4, 10, -6]) == [(0, 1, 4), (2, 1, 6)]
}

test "places that match exactly are paired, which saves a transfer" {
  expect found([-5, -3, 3, 5]) == [(1, 2, 3), (0, 3, 5)]
  expect found([-7, -2, -2, 2, 2, 3, 4]) == [(1, 3, 2), (2, 4, 2), (0, 5, 3), (0, 6, 4)]
}

test "without a match, a giver fills one place and goes on to the next" {
  expect found([-5, -5, 3, 7]) == [(0, 2, 3), (0, 3, 2), (1, 3, 5)]
}
