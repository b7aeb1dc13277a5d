// Divides a shop's counted cash into tomorrow's till floats, the safe and a bank deposit, and says
// what change to order. It keeps nothing between calls.

part rules, comparisons, nights, proofs/plan, proofs/comparisons, proofs/nights

must not panic

import ./carrier
import ./cash { Cash, Denomination, denomination_count, max_count, max_deliveries, max_tills }
import ./division { Division }
import ./float_rules
import ./moves { Changes, Move, Place }
import ./outlook { Outlook }
import ./shop { Problem, Shop }

// A till's starting cash. Where `cash` is below `minimum`, the shop doesn't have enough.
pub data Float { cash: Cash, minimum: Cash }

pub data Plan {
  // One for each till, in the order that they were passed in.
  floats: List<Float>,

  // What stays in the safe, including what's held back.
  safe: Cash,

  // What goes to the bank.
  deposit: Cash,

  // What to ask the bank for, in pieces and not bags. None of it is counted in the floats or safe.
  order: Cash,

  // How to get from the counts to the floats, the safe and the deposit. All the moves from one
  // place to another are listed together. The way back is a separate trip. Any order works.
  moves: List<Move>,

  // The most pieces that the shop may lack on any day from 1 to the wait, with what it keeps and
  // the deliveries, but not tonight's order. They may have to be fetched by hand.
  gap: Cash,

  // For each denomination, the first day on which the shop may lack any, or zero if it has no gap.
  // Day 1 is tomorrow.
  first_gap_day: [Int; denomination_count],

  // What would have gone to the bank but for the deposit limit. It's already counted in `safe`.
  held_back: Cash,
}

// Makes tomorrow's plan from tonight's counts.
export fn plan(shop: Shop) -> Plan fails Problem {
  require shop.tills.size <= max_tills, shop.deliveries.size <= max_deliveries

  // The promises to callers come first. README.md puts them in words.
  claim terminates
  claim succeeds == shop.is_valid()
  claim if fails problem { shop.has_first(problem) }
  claim if succeeds { result.floats.size == shop.tills.size }
  claim if succeeds { moves.are_listed_by_trip(result.moves) }
  claim if succeeds { is_insured(shop, result) }
  claim if succeeds {
    every d: Denomination { keeps_the_rules(shop, result, d) }
  }

  // These last two aren't promises to callers. They say which helpers the plan comes from, so that
  // comparisons.stet can show that two plans agree by showing that those helpers' answers do.
  claim if succeeds { result.is_made_from(divide_all(shop)) }
  claim if succeeds {
    result.held_back
      == carrier.hold_back(surplus_of(divide_all(shop)), shop.bag_sizes, shop.deposit_limit)
  }

  shop.validate()

  divisions = divide_all(shop)
  outlooks = List.filled_by(denomination_count, i => {
    outlook.look_ahead(shop, Denomination.all[i], divisions[i].stock, divisions[i].needed)
  })

  surplus = surplus_of(divisions)
  held_back = carrier.hold_back(surplus, shop.bag_sizes, shop.deposit_limit)

  all_moves = gather_moves(divisions, held_back)
  spec unsorted = all_moves  // Sorting takes the list, and the proof below still needs it.
  made = Plan {
    floats: gather_floats(divisions, shop.tills.size),
    safe: Cash.filled_by(d => divisions[Int(d)].safe_stock).plus(held_back),
    deposit: surplus.minus(held_back),
    order: Cash.filled_by(d => outlooks[Int(d)].order),
    moves: moves.in_working_order(all_moves),
    gap: Cash.filled_by(d => outlooks[Int(d)].gap),
    first_gap_day: gather_first_gap_days(outlooks),
    held_back,
  }

  prove every d: Denomination { keeps_the_rules(shop, made, d) } by {
    permutation_filter(made.moves, unsorted, move => move.denomination == d)
    limit_rules_hold(shop, made, d, surplus)
    amount_rules_hold(shop, made, d, divisions[Int(d)])
    outlook_rules_hold(shop, made, d, divisions[Int(d)], outlooks[Int(d)])
    warning_rule_holds(shop, made, d)
    float_rules_hold(shop, made, d, divisions[Int(d)])
    fewest_tills_rule_holds(shop, made, d)
    move_rules_hold(shop, made, d, divisions[Int(d)], moves_of(unsorted, d))
  }

  made
}

fn divide_all(shop: Shop) -> List<Division> {
  require shop.tills.size <= max_tills
  proved require shop.is_valid()

  List.filled_by(denomination_count, i => division.divide(shop, Denomination.all[i]))
}

// The surplus is what we'd deposit with no limit.
fn surplus_of(divisions: [Division]) -> Cash {
  proved require divisions.size == denomination_count

  Cash.filled_by(d => divisions[Int(d)].surplus)
}

fn gather_floats(divisions: [Division], till_count: Size) -> List<Float> {
  proved require divisions.size == denomination_count
  proved require every divided in divisions {
    divided.floats.size == till_count and divided.minimums.size == till_count
  }

  List.filled_by(till_count, till => Float {
    cash: Cash.filled_by(d => divisions[Int(d)].floats[till]),
    minimum: Cash.filled_by(d => divisions[Int(d)].minimums[till]),
  })
}

fn gather_first_gap_days(outlooks: [Outlook]) -> [Int; denomination_count] {
  proved require outlooks.size == denomination_count

  claim every i, ahead in outlooks { result[i] == ahead.first_gap_day }

  var first_gap_days = [0; denomination_count]
  for i, ahead in outlooks { first_gap_days[i] = ahead.first_gap_day }
  first_gap_days
}

fn gather_moves(divisions: [Division], held_back: Cash) -> List<Move> {
  proved require can_hold_back(divisions, held_back)

  claim every d: Denomination {
    divisions[Int(d)].changes.holding_back(held_back.count(d)).are_made_by(moves_of(result, d))
  }

  var all = List<Move>()
  for at, divided in divisions {
    invariant every d: Denomination {
      Int(d) >= at
        or divisions[Int(d)].changes.holding_back(held_back.count(d)).are_made_by(moves_of(all, d))
    }

    invariant every d: Denomination { Int(d) < at or moves_of(all, d).size == 0 }

    all.extend(divided.changes.holding_back(held_back.pieces[at]).moves(Denomination.all[at]))
  }

  all
}
