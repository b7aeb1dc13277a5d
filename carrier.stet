// Keeps the deposit within what the carrier insures. The denominations share the limit, so this is
// the one decision that looks at them together.

must not panic

import ./cash { Cash, Denomination, denomination_count }

// Returns the part of `surplus` that can't go within `limit`, which is in cents. `surplus` is what
// we'd deposit with no limit, and a limit of zero means that there's none.
pub fn hold_back(surplus: Cash, bag_sizes: Cash, limit: Int) -> Cash {
  proved require limit >= 0
  proved require every d: Denomination { surplus.count(d) >= 0 and bag_sizes.count(d) > 0 }

  var held_back = Cash { pieces: [0; denomination_count] }
  if limit == 0 { return held_back }

  var room = limit
  for d in reverse Denomination.all {
    // The surplus may be worth more than 64 bits can hold, so it's the room that's put in pieces.
    lot_size = if d.is_coin { bag_sizes.count(d) } else { 1 }
    going = min(surplus.count(d), room / d.cents / lot_size * lot_size)
    held_back.pieces[Int(d)] = surplus.count(d) - going
    room -= going * d.cents
  }

  held_back
}
