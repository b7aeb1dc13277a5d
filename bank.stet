// Decides what can go to the bank and what to order from it, for one denomination.

must not panic

import ./cash { max_count, max_tills }
import ./shop { Wait }

pub type BagSize = Int where 1 <= it <= max_count

// A number of pieces for the whole shop, which is the tills and the safe.
pub type Total = Int where 0 <= it <= max_count * (max_tills + 1)

// Returns the surplus, which is what we'd deposit with no limit. It comes out of `left_over`, which
// is what the floats didn't take. `needed` is the sum of the tills' minimums, and the safe keeps
// that much for each day of the wait as a reserve.
pub fn surplus(
  left_over: Total,
  needed: Total,
  wait: Wait,
  bag_size: BagSize,
  is_coin: Bool,
) -> Total {
  // It never dips into the reserve, and takes all that it can above it.
  claim result == 0 or left_over - result >= wait * needed
  claim if is_coin {
    result % bag_size == 0 and left_over - result < wait * needed + bag_size
  }

  claim if not is_coin { left_over - result <= wait * needed }

  above_reserve = max(left_over - wait * needed, 0)
  if is_coin { above_reserve / bag_size * bag_size } else { above_reserve }
}

// Returns how many pieces to order, so that the shop has the tills' minimums and the safe's
// reserve. `expected` is its stock tonight, plus the deliveries that are due within the wait.
pub fn order(expected: Int, needed: Total, wait: Wait, bag_size: BagSize) -> Int {
  require expected >= 0

  // It's the fewest full bags that are enough.
  claim result >= 0 and result % bag_size == 0
  claim expected + result >= (wait + 1) * needed
  claim result == 0 or expected + result - bag_size < (wait + 1) * needed

  shortfall = max((wait + 1) * needed - expected, 0)
  shortfall.ceil_div(bag_size) * bag_size
}
