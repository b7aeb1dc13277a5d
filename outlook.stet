// Looks ahead over one denomination's wait, once tonight's cash has been divided, to say what to
// order and whether the shop could run out in the meantime.

must not panic

import ./bank { Total }
import ./cash { Denomination, max_deliveries }
import ./shop { Shop }

pub data Outlook { order: Int, gap: Int, first_gap_day: Int }

// `kept` is what stays in the shop tonight, and `needed` is the sum of the tills' minimums.
pub fn look_ahead(shop: Shop, d: Denomination, kept: Total, needed: Total) -> Outlook {
  require shop.deliveries.size <= max_deliveries
  proved require shop.is_valid()

  wait = shop.wait(d)
  order = bank.order(kept + due_by(shop, d, wait), needed, wait, shop.bag_sizes.count(d))

  // A delivery first serves the day after it's due, so tonight's order may serve none of these.
  var gap = 0, first_gap_day = 0
  for day in 1..=wait {
    lacking = day * needed - kept - due_by(shop, d, day - 1)
    if gap == 0 and lacking > 0 { first_gap_day = day }
    gap = max(gap, lacking)
  }

  Outlook { order, gap, first_gap_day }
}

// The pieces that will have reached the safe by a day's closing count.
fn due_by(shop: Shop, d: Denomination, day: Int) -> Total {
  require shop.deliveries.size <= max_deliveries
  proved require shop.is_valid()

  shop.deliveries.sum(delivery => if delivery.due_day <= day { delivery.cash.count(d) } else { 0 })
}
