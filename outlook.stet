// Looks ahead over one denomination's wait, once tonight's cash has been divided, to say what to
// order and whether the shop could run out in the meantime.

must not panic

import ./bank { Total }
import ./cash { Denomination, max_deliveries }
import ./shop { Shop }

pub data Outlook { order: Int, gap: Int, first_gap_day: Int }

pub spec fn lack_on(shop: Shop, d: Denomination, stock: Int, needed: Int, day: Int) -> Int {
  day * needed - stock - shop.due_before(d, day)
}

pub spec fn Outlook.has_order_for(
  self,
  shop: Shop,
  d: Denomination,
  stock: Int,
  needed: Int,
) -> Bool {
  shortfall = lack_on(shop, d, stock, needed, shop.wait(d) + 1)
  bag_size = shop.bag_sizes.count(d)
  bag_size > 0
    and @order >= max(shortfall, 0)
    and @order % bag_size == 0
    and (@order == 0 or @order - bag_size < shortfall)
}

// The gap is right for the days from 1 to `last`.
pub spec fn Outlook.has_gap_for(
  self,
  shop: Shop,
  d: Denomination,
  stock: Int,
  needed: Int,
  last: Int,
) -> Bool {
  (every day in 1..=last { lack_on(shop, d, stock, needed, day) <= @gap })
    and if @gap == 0 {
      @first_gap_day == 0
    } else {
      (any day in 1..=last { lack_on(shop, d, stock, needed, day) == @gap })
        and 1 <= @first_gap_day <= last
        and lack_on(shop, d, stock, needed, @first_gap_day) > 0
        and every day in 1..@first_gap_day { lack_on(shop, d, stock, needed, day) <= 0 }
    }
}

// `needed` is the sum of the tills' minimums. `stock` is all that the shop has but its surplus, so
// it leaves out what's held back. That changes no answer, since a shop with a surplus has its whole
// reserve, and so has no order and no gap.
pub fn look_ahead(shop: Shop, d: Denomination, stock: Total, needed: Total) -> Outlook {
  require shop.deliveries.size <= max_deliveries
  proved require shop.is_valid()

  claim result.has_order_for(shop, d, stock, needed)
  claim result.has_gap_for(shop, d, stock, needed, shop.wait(d))

  wait = shop.wait(d)
  order = bank.order(stock + due_by(shop, d, wait), needed, wait, shop.bag_sizes.count(d))

  // A delivery first serves the day after it's due, so tonight's order may serve none of these.
  var gap = 0, first_gap_day = 0
  for day in 1..wait + 1 {
    invariant Outlook { order, gap, first_gap_day }.has_gap_for(shop, d, stock, needed, day - 1)

    lacking = day * needed - stock - due_by(shop, d, day - 1)
    if gap == 0 and lacking > 0 { first_gap_day = day }
    gap = max(gap, lacking)
  }

  Outlook { order, gap, first_gap_day }
}

// The pieces that will have reached the safe by a day's closing count.
fn due_by(shop: Shop, d: Denomination, day: Int) -> Total {
  require shop.deliveries.size <= max_deliveries
  proved require shop.is_valid()

  claim result == shop.due_before(d, day + 1)

  shop.deliveries.sum(delivery => if delivery.due_day <= day { delivery.cash.count(d) } else { 0 })
}
