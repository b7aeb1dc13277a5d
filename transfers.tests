fn found(changes: [Int]) -> List<(Int, Int, Int)> {
  find(changes).map(transfer => (Int(transfer.from), Int(transfer.to), transfer.count))
}

test "nothing moves if nothing changes" {
  expect found([]) == []
  expect found([0, 0, 0]) == []
}

test "one place can supply several, or take from several" {
  expect found([4, 0, 6, -10]) == [(3, 0, 4), (3, 2, 6)]
  expect found([-4, 10, -6]) == [(0, 1, 4), (2, 1, 6)]
}

test "places that match exactly are paired, which saves a transfer" {
  expect found([-5, -3, 3, 5]) == [(1, 2, 3), (0, 3, 5)]
  expect found([-7, -2, -2, 2, 2, 3, 4]) == [(1, 3, 2), (2, 4, 2), (0, 5, 3), (0, 6, 4)]
}

test "without a match, a giver fills one place and goes on to the next" {
  expect found([-5, -5, 3, 7]) == [(0, 2, 3), (0, 3, 2), (1, 3, 5)]
}

// The range is small, so that places often match.
type SmallChange = Int where -4 <= it <= 4

test "every exact match is settled by one transfer" (some_changes: List<SmallChange>) {
  changes = some_changes.map(change => Int(change)) + [-some_changes.sum(change => Int(change))]

  var unmatched = List<Int>(), matches = 0
  for change in changes {
    if change == 0 { continue }
    if unmatched.find(-change) is some(at) {
      _ = unmatched.remove(at)
      matches += 1
    } else {
      unmatched.push(change)
    }
  }

  transfers = find(changes)
  expect transfers.count(each => changes[each.from] == -changes[each.to]) == matches
  expect transfers.size <= matches + max(unmatched.size - 1, 0)
}
