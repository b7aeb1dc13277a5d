// The rules for which tills are disturbed, for one denomination. Only claims use this file, and it
// shares nothing with floats.stet's code, so that a slip there can't change the rules too.

// What a till holds, and the least and the most that it may start with.
pub spec data Leeway { counted: Int, low: Int, high: Int }

// `total` is all that the shop has, including what's in the safe.
pub spec fn leeways(counts: [Int], minimums: [Int], total: Int) -> List<Leeway> {
  opaque

  needed = minimums.sum()
  range_list(0, min(counts.size, minimums.size)).map(i => if 0 <= total < needed {
    Leeway { counted: counts[i], low: minimums[i] * total / needed, high: minimums[i] }
  } else {
    Leeway { counted: counts[i], low: minimums[i], high: 2 * minimums[i] }
  })
}

// What the till would start with if no other till mattered.
pub spec fn Leeway.nearest(self) -> Int { max(@low, min(@counted, @high)) }

// Tills only go below their nearest amounts if the shop hasn't enough for those, and only above
// them to use up a scarce denomination. Either way, they then hold all that there is.
pub spec fn stay_near(floats: [Int], tills: [Leeway], total: Int, is_scarce: Bool) -> Bool {
  floats.size == tills.size
    and if tills.sum(till => till.nearest()) > total {
      floats.sum() == total and every i, till in tills { till.low <= floats[i] <= till.nearest() }
    } else if is_scarce {
      floats.sum() == total and every i, till in tills { till.nearest() <= floats[i] <= till.high }
    } else {
      every i, till in tills { floats[i] == till.nearest() }
    }
}

pub spec fn disturb_little(floats: [Int], counts: [Int], minimums: [Int], total: Int) -> Bool {
  stay_near(floats, leeways(counts, minimums, total), total, total < minimums.sum())
}
