// The rules for which tills are disturbed, for one denomination. Only claims use this file, and it
// shares nothing with floats.stet's code, so that a slip there can't change the rules too.

part proofs/fewest

// What a till holds, and the least and the most that it may start with.
pub spec data Leeway { counted: Int, low: Int, high: Int }

// `total` is all that the shop has, including what's in the safe.
pub spec fn leeways(counts: [Int], minimums: [Int], total: Int) -> List<Leeway> {
  opaque

  needed = minimums.sum()
  range_list(0, min(counts.size, minimums.size)).map(i => if 0 <= total < needed {
    Leeway { counted: counts[i], low: minimums[i] * total / needed, high: minimums[i] }
  } else {
    Leeway { counted: counts[i], low: minimums[i], high: 2 * minimums[i] }
  })
}

// What the till would start with if no other till mattered.
pub spec fn Leeway.nearest(self) -> Int { max(@low, min(@counted, @high)) }

// Tills only go below their nearest amounts if the shop hasn't enough for those, and only above
// them to use up a scarce denomination. Either way, they then hold all that there is.
pub spec fn stay_near(floats: [Int], tills: [Leeway], total: Int, is_scarce: Bool) -> Bool {
  floats.size == tills.size
    and if tills.sum(till => till.nearest()) > total {
      floats.sum() == total and every i, till in tills { till.low <= floats[i] <= till.nearest() }
    } else if is_scarce {
      floats.sum() == total and every i, till in tills { till.nearest() <= floats[i] <= till.high }
    } else {
      every i, till in tills { floats[i] == till.nearest() }
    }
}

// Whether till `a` is asked before till `b`. `limits` is the most that each could give, or take.
pub spec fn is_ahead(a: Int, b: Int, limits: [Int], is_changing: [Bool]) -> Bool {
  require 0 <= a < limits.size, 0 <= b < limits.size, is_changing.size == limits.size

  if is_changing[a] != is_changing[b] {
    is_changing[a]
  } else if limits[a] != limits[b] {
    limits[a] > limits[b]
  } else {
    a < b
  }
}

// No till has a portion until all those ahead of it have reached their limits.
pub spec fn are_in_turn(portions: [Int], limits: [Int], is_changing: [Bool]) -> Bool {
  portions.size == limits.size
    and is_changing.size == limits.size
    and every b, portion in portions {
      portion <= 0 or every a, limit in limits {
        not is_ahead(a, b, limits, is_changing) or portions[a] == limit
      }
    }
}

pub spec fn have_to_change(tills: [Leeway]) -> List<Bool> {
  tills.map(till => till.nearest() != till.counted)
}

pub spec fn give_in_turn(floats: [Int], tills: [Leeway]) -> Bool {
  floats.size == tills.size
    and are_in_turn(
      range_list(0, tills.size).map(i => tills[i].nearest() - floats[i]),
      tills.map(till => till.nearest() - till.low),
      have_to_change(tills),
    )
}

pub spec fn take_in_turn(floats: [Int], tills: [Leeway]) -> Bool {
  floats.size == tills.size
    and are_in_turn(
      range_list(0, tills.size).map(i => floats[i] - tills[i].nearest()),
      tills.map(till => till.high - till.nearest()),
      have_to_change(tills),
    )
}

pub spec fn disturb_little(floats: [Int], counts: [Int], minimums: [Int], total: Int) -> Bool {
  tills = leeways(counts, minimums, total)
  stay_near(floats, tills, total, total < minimums.sum())
    and give_in_turn(floats, tills)
    and take_in_turn(floats, tills)
}
