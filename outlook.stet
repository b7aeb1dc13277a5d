// Looks ahead over one denomination's wait, once tonight's cash has been divided.

must not panic

import ./bank { Total }
import ./cash { Denomination, max_deliveries }
import ./shop { Shop }

pub data Outlook { order: Int }

// `kept` is what stays in the shop tonight, and `needed` is the sum of the tills' minimums.
pub fn look_ahead(shop: Shop, d: Denomination, kept: Total, needed: Total) -> Outlook {
  require shop.deliveries.size <= max_deliveries
  proved require shop.is_valid()

  wait = shop.wait(d)
  Outlook { order: bank.order(kept + due_by(shop, d, wait), needed, wait, shop.bag_sizes.count(d)) }
}

// The pieces that will have reached the safe by a day's closing count.
fn due_by(shop: Shop, d: Denomination, day: Int) -> Total {
  require shop.deliveries.size <= max_deliveries
  proved require shop.is_valid()

  shop.deliveries.sum(delivery => if delivery.due_day <= day { delivery.cash.count(d) } else { 0 })
}
