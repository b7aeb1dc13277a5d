// Decides how many pieces of one denomination each till starts with.

part proofs/floats

must not panic

import ./cash { Count, max_count, max_tills }
import ./float_rules { Leeway }

// One till's compartment for the denomination.
pub data Drawer { counted: Count, minimum: Count }

// The least and the most that a drawer may start with.
data Band { low: Count, high: Int } where low <= high <= 2 * max_count

// Returns each drawer's float. Whatever that leaves over is for the safe and the bank.
pub fn make_up(drawers: [Drawer], in_safe: Count) -> List<Int> {
  require drawers.size <= max_tills

  spec all = in_safe + drawers.sum(drawer => drawer.counted)
  spec wanted = drawers.sum(drawer => drawer.minimum)
  spec counts = drawers.map(drawer => Int(drawer.counted))
  spec minimums = drawers.map(drawer => Int(drawer.minimum))

  claim result.size == drawers.size
  claim every float in result { float >= 0 }
  claim min(wanted, all) <= result.sum() <= all

  // If there's enough, each drawer gets from its minimum to twice that.
  claim if all >= wanted {
    every i, drawer in drawers { drawer.minimum <= result[i] <= 2 * drawer.minimum }
  }

  // Otherwise none gets extra, and each gets at least its share of what there is, rounded down.
  claim if all < wanted {
    every i, drawer in drawers {
      result[i] <= drawer.minimum and (result[i] + 1) * wanted > drawer.minimum * all
    }
  }

  claim float_rules.disturb_little(result, counts, minimums, all)

  total = in_safe + drawers.sum(drawer => drawer.counted)
  needed = drawers.sum(drawer => drawer.minimum)
  bands = if total >= needed { roomy_bands(drawers) } else { fair_bands(drawers, total, needed) }

  // A drawer that's already within its band is left alone, unless the floats wouldn't add up.
  count = drawers.size
  nearest = List.filled_by(count, i => Int(drawers[i].counted).clamp(bands[i].low, bands[i].high))
  is_changing = List.filled_by(count, i => nearest[i] != drawers[i].counted)
  handed_out = nearest.sum()

  // These steps match the lists here with those in the rules.
  prove bands.sum(band => band.low) <= total
  proof bands_are_leeways(drawers, bands, nearest, total)
  spec tills = float_rules.leeways(counts, minimums, all)
  prove float_rules.have_to_change(tills) == is_changing

  if handed_out > total {
    spare = List.filled_by(count, i => nearest[i] - bands[i].low)
    prove spare.sum() == handed_out - bands.sum(band => band.low)
    prove tills.map(till => till.nearest() - till.low) == spare
    cuts = spread(handed_out - total, spare, is_changing)
    return List.filled_by(count, i => nearest[i] - cuts[i])
  }

  if total >= needed { return nearest }

  // The shares were rounded down, and a scarce piece is of no use in the safe.
  room = List.filled_by(count, i => bands[i].high - nearest[i])
  prove room.sum() == needed - handed_out
  prove tills.map(till => till.high - till.nearest()) == room
  additions = spread(total - handed_out, room, is_changing)
  List.filled_by(count, i => nearest[i] + additions[i])
}

// A wide band saves transfers, since most drawers are already within it.
fn roomy_bands(drawers: [Drawer]) -> List<Band> {
  drawers.map(drawer => Band { low: drawer.minimum, high: 2 * drawer.minimum })
}

// Shares a shortage in proportion to the minimums, so that the tills run out at about the same
// time.
fn fair_bands(drawers: [Drawer], total: Int, needed: Int) -> List<Band> {
  require 0 <= total < needed
  proved require needed == drawers.sum(drawer => drawer.minimum)

  claim result.size == drawers.size
  claim result.sum(band => band.low) <= total
  claim every i, drawer in drawers {
    result[i].high == drawer.minimum and (result[i].low + 1) * needed > drawer.minimum * total
  }

  claim every i, drawer in drawers { result[i].low == drawer.minimum * total / needed }

  var bands = List<Band>()
  for at, drawer in drawers {
    invariant bands.sum(band => band.low) * needed
      <= drawers[..at].sum(each => each.minimum) * total

    share = i128(drawer.minimum) * total / needed
    bands.push(Band { low: Int(share), high: drawer.minimum })
  }

  bands
}

// Splits an amount among the drawers, with a limit for each. To disturb few of them, it begins with
// those that have a transfer anyway, and then goes from the largest limit down. The sort is
// stable, so a tie goes to the earlier drawer.
fn spread(amount: Int, limits: [Int], is_changing: [Bool]) -> List<Int> {
  require amount >= 0, limits.size == is_changing.size, every limit in limits { limit >= 0 }
  proved require amount <= limits.sum()

  claim result.size == limits.size and result.sum() == amount
  claim every i, limit in limits { 0 <= result[i] <= limit }
  claim float_rules.are_in_turn(result, limits, is_changing)

  order = List.filled_by(limits.size, i => i).sorted_by(i => (not is_changing[i], -limits[i]))

  // The sort key puts the drawers in just the order that the rule asks for.
  prove every b in 0..order.size {
    every a in 0..b {
      float_rules.is_ahead(order[a], order[b], limits, is_changing)
    }
  }

  var portions = List.filled(limits.size, 0), left = amount
  for at, i in order {
    invariant left >= 0 and portions.sum() + left == amount
    invariant every j, limit in limits { 0 <= portions[j] <= limit }
    invariant left == 0 or every j in order[..at] { portions[j] == limits[j] }

    portion = min(left, limits[i] - portions[i])
    portions[i] += portion
    left -= portion
  }

  portions
}
