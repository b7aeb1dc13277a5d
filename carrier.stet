// Keeps the deposit within what the carrier insures. The denominations share the limit, so this is
// the one decision that looks at them together.

part proofs/worth

must not panic

import ./cash { Cash, Denomination, denomination_count }

// Some of a denomination is only held back if one more note or bag, on top of what goes of it and
// the larger ones, would be over the limit.
pub spec fn is_trimmed(
  surplus: Cash,
  held_back: Cash,
  bag_sizes: Cash,
  limit: Int,
  d: Denomination,
) -> Bool {
  opaque

  held = held_back.count(d)
  lot_size = if d.is_coin { bag_sizes.count(d) } else { 1 }
  going = surplus.worth_from(Int(d)) - held_back.worth_from(Int(d))
  lot_size > 0
    and (held == 0 or (surplus.count(d) - held) % lot_size == 0)
    and (held == 0 or (limit > 0 and going + lot_size * d.cents > limit))
}

// Returns the part of `surplus` that can't go within `limit`, which is in cents. `surplus` is what
// we'd deposit with no limit, and a limit of zero means that there's none.
pub fn hold_back(surplus: Cash, bag_sizes: Cash, limit: Int) -> Cash {
  proved require limit >= 0
  proved require every d: Denomination { surplus.count(d) >= 0 and bag_sizes.count(d) > 0 }

  claim every d: Denomination { 0 <= result.count(d) <= surplus.count(d) }
  claim limit == 0 or surplus.worth() - result.worth() <= limit
  claim every d: Denomination { is_trimmed(surplus, result, bag_sizes, limit, d) }

  var held_back = Cash { pieces: [0; denomination_count] }
  if limit == 0 { return held_back }

  var room = limit
  for at, d in reverse Denomination.all {
    invariant 0 <= room and room == limit - surplus.worth_from(at) + held_back.worth_from(at)
    invariant every each: Denomination { 0 <= held_back.count(each) <= surplus.count(each) }
    invariant every each: Denomination {
      Int(each) < at or is_trimmed(surplus, held_back, bag_sizes, limit, each)
    }

    spec before = held_back
    lot_size = if d.is_coin { bag_sizes.count(d) } else { 1 }
    going = most_within(room, surplus.count(d), d.cents, lot_size)
    held_back.pieces[at] = surplus.count(d) - going
    room -= going * d.cents

    proof adds_to_the_larger(surplus, d)
    proof adds_to_the_larger(held_back, d)
    proof leaves_the_larger(before, held_back, d)
  }

  held_back
}

// Returns how many of the pieces can go within `room` cents, in lots of `lot_size`.
fn most_within(room: Int, pieces: Int, cents: Int, lot_size: Int) -> Int {
  proved require room >= 0, pieces >= 0, cents > 0, lot_size > 0

  claim 0 <= result <= pieces and result * cents <= room
  claim result == pieces or (result % lot_size == 0 and (result + lot_size) * cents > room)

  // The pieces may be worth more than 64 bits can hold, so this divides the room.
  min(pieces, room / cents / lot_size * lot_size)
}
