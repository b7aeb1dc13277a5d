// Shows that asking the tills in turn changes as few of them as any other choice would.

part of float_rules

pub proof fn none_change_fewer(
  floats: [Int],
  other: [Int],
  tills: [Leeway],
  total: Int,
  is_scarce: Bool,
) {
  spec all = range_list(0, tills.size)

  require stay_near(floats, tills, total, is_scarce)
  require give_in_turn(floats, tills), take_in_turn(floats, tills)
  require other.size == tills.size, every i, till in tills { till.low <= other[i] <= till.high }
  require other.sum() <= total, not is_scarce or other.sum() == total

  claim all.count(i => floats[i] != tills[i].counted)
    <= all.count(i => other[i] != tills[i].counted)

  spec is_changing = have_to_change(tills)
  if tills.sum(till => till.nearest()) > total {
    spec ours = all.map(i => tills[i].nearest() - floats[i])
    spec theirs = all.map(i => tills[i].nearest() - other[i])
    prove ours.sum() == tills.sum(till => till.nearest()) - floats.sum()
    prove theirs.sum() == tills.sum(till => till.nearest()) - other.sum()
    turns_touch_fewest(ours, theirs, tills.map(till => till.nearest() - till.low), is_changing)
    prove touched(ours, is_changing) == all.count(i => floats[i] != tills[i].counted)
    prove touched(theirs, is_changing) == all.count(i => other[i] != tills[i].counted)
  } else if is_scarce {
    spec ours = all.map(i => floats[i] - tills[i].nearest())
    spec theirs = all.map(i => other[i] - tills[i].nearest())
    prove ours.sum() == floats.sum() - tills.sum(till => till.nearest())
    prove theirs.sum() == other.sum() - tills.sum(till => till.nearest())
    turns_touch_fewest(ours, theirs, tills.map(till => till.high - till.nearest()), is_changing)
    prove touched(ours, is_changing) == all.count(i => floats[i] != tills[i].counted)
    prove touched(theirs, is_changing) == all.count(i => other[i] != tills[i].counted)
  }
}

// How many tills have a move, either anyway or for their portion.
spec fn touched(portions: [Int], is_changing: [Bool]) -> Int {
  require portions.size == is_changing.size

  range_list(0, portions.size).count(i => is_changing[i] or portions[i] != 0)
}

// Of the first `n` tills, the last in turn that has a move only for its portion, or -1 if none has.
spec fn last_asked(portions: [Int], limits: [Int], is_changing: [Bool], n: Int) -> Int {
  require 0 <= n <= limits.size, portions.size == limits.size, is_changing.size == limits.size

  claim -1 <= result < n
  claim result < 0 or (not is_changing[result] and portions[result] != 0)
  claim every i in 0..n {
    is_changing[i]
      or portions[i] == 0
      or i == result
      or (result >= 0 and is_ahead(i, result, limits, is_changing))
  }

  if n == 0 { return -1 }
  earlier = last_asked(portions, limits, is_changing, n - 1)
  if is_changing[n - 1] or portions[n - 1] == 0 { return earlier }
  if earlier >= 0 and limits[earlier] < limits[n - 1] { earlier } else { n - 1 }
}

// Take the limit of the last till that we asked as the price of a till. Each till that they leave
// out costs them at least that, and each that they add brings at most that. All that we left unused
// is less than one price, so they can't do with a till fewer.
proof fn turns_touch_fewest(ours: [Int], theirs: [Int], limits: [Int], is_changing: [Bool]) {
  require are_in_turn(ours, limits, is_changing), theirs.size == limits.size
  require every i, limit in limits { 0 <= ours[i] <= limit and theirs[i] <= limit }
  require theirs.sum() >= ours.sum()

  claim touched(ours, is_changing) <= touched(theirs, is_changing)

  spec last = last_asked(ours, limits, is_changing, limits.size)
  if last >= 0 {
    difference_is_priced(ours, theirs, limits, is_changing, last, limits.size)
  }
}

// That argument, for the difference between their portions and ours in the first `n` tills.
proof fn difference_is_priced(
  ours: [Int],
  theirs: [Int],
  limits: [Int],
  is_changing: [Bool],
  last: Int,
  n: Int,
) {
  spec all = range_list(0, n)

  require are_in_turn(ours, limits, is_changing), theirs.size == limits.size
  require every i, limit in limits { 0 <= ours[i] <= limit and theirs[i] <= limit }
  require 0 <= n <= limits.size,
    last >= 0,
    last == last_asked(ours, limits, is_changing, limits.size)

  claim theirs[..n].sum() - ours[..n].sum()
    <= limits[last] * (
      all.count(i => is_changing[i] or theirs[i] != 0)
        - all.count(i => is_changing[i] or ours[i] != 0)
    ) + (if last < n { limits[last] - 1 } else { 0 })

  if n > 0 {
    difference_is_priced(ours, theirs, limits, is_changing, last, n - 1)
  }
}
