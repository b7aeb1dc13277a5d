// Divides one denomination into the stock, which the tills and the safe keep to give as change, and
// the surplus, which is what we'd deposit with no limit. The limit comes later, and only decides
// how much of the surplus is deposited and how much is held back.
//
// Each denomination is decided by itself, since one never stands in for another. Change on its way
// isn't cash in hand, so nothing here looks at the deliveries.

must not panic

import ./bank
import ./cash { Denomination, max_tills }
import ./float_rules
import ./floats { Drawer }
import ./moves { Changes }
import ./shop { Shop }

pub data Division {
  minimums: List<Int>,
  floats: List<Int>,

  // The safe's part of the stock, which is its reserve and any coins that don't fill a bag.
  safe_stock: bank.Total,
  surplus: bank.Total,

  // These send the whole surplus to the deposit.
  changes: Changes,

  // The floats and `safe_stock` together.
  stock: bank.Total,

  // The sum of the minimums.
  needed: bank.Total,
}

pub spec fn Division.is_right_for(self, shop: Shop, d: Denomination) -> Bool {
  total = shop.safe.count(d) + shop.tills.sum(till => till.counted.count(d))
  needed = @minimums.sum()
  bag_size = shop.bag_sizes.count(d)
  wait = shop.wait(d)

  @minimums.size == shop.tills.size
    and @floats.size == shop.tills.size
    and (every i, till in shop.tills { @minimums[i] == till.minimum(d) })
    and (every float in @floats { float >= 0 })
    and @safe_stock >= 0
    and @surplus >= 0
    and bag_size > 0
    and @floats.sum() + @safe_stock + @surplus == total
    and (not d.is_coin or @surplus % bag_size == 0)
    and (total < needed or every i, float in @floats { @minimums[i] <= float <= 2 * @minimums[i] })
    and (total >= needed or every i, float in @floats { float <= @minimums[i] })
    and (total >= needed
      or every i, float in @floats { (float + 1) * needed > @minimums[i] * total })
    and (total >= needed or @safe_stock + @surplus == 0)
    and (@surplus == 0 or @safe_stock >= wait * needed)
    and @safe_stock < wait * needed + (if d.is_coin { bag_size } else { 1 })
    and @stock == total - @surplus
    and @needed == needed
}

pub spec fn Division.disturbs_little(self, shop: Shop, d: Denomination) -> Bool {
  opaque

  total = shop.safe.count(d) + shop.tills.sum(till => till.counted.count(d))
  float_rules.disturb_little(@floats, shop.counts(d), @minimums, total)
}

// The changes take each place from what was counted there to what it should have.
pub spec fn Division.is_reached(self, shop: Shop, d: Denomination) -> Bool {
  @changes.tills.size == shop.tills.size
    and @floats.size == shop.tills.size
    and (every i, till in shop.tills { @changes.tills[i] == @floats[i] - till.counted.count(d) })
    and @changes.safe == @safe_stock - shop.safe.count(d)
    and @changes.deposit == @surplus
    and @changes.can_be_made()
}

pub fn divide(shop: Shop, d: Denomination) -> Division {
  require shop.tills.size <= max_tills
  proved require shop.is_valid()

  claim result.is_right_for(shop, d)
  claim result.disturbs_little(shop, d)
  claim result.is_reached(shop, d)

  count = shop.tills.size
  minimums = List.filled_by(count, i => shop.tills[i].minimum(d))
  drawers = List.filled_by(count, i => Drawer {
    counted: shop.tills[i].counted.count(d),
    minimum: minimums[i],
  })

  total = shop.safe.count(d) + drawers.sum(drawer => drawer.counted)
  needed = drawers.sum(drawer => drawer.minimum)
  bag_size = shop.bag_sizes.count(d)
  wait = shop.wait(d)

  // These steps match the drawers with the lists in the rules.
  prove drawers.map(drawer => Int(drawer.counted)) == shop.counts(d)
  prove drawers.map(drawer => Int(drawer.minimum)) == minimums

  made_up = floats.make_up(drawers, shop.safe.count(d))
  left_over = total - made_up.sum()
  surplus = bank.surplus(left_over, needed, wait, bag_size, d.is_coin)
  safe_stock = left_over - surplus

  changes = Changes {
    tills: List.filled_by(count, i => made_up[i] - drawers[i].counted),
    safe: safe_stock - shop.safe.count(d),
    deposit: surplus,
  }

  stock = total - surplus
  Division { minimums, floats: made_up, safe_stock, surplus, changes, stock, needed }
}
