// Divides a shop's counted cash into tomorrow's till floats, the safe and a bank deposit, and says
// what change to order. It keeps nothing between calls.

part rules

must not panic

import ./cash { Cash, Denomination, denomination_count, max_tills }
import ./division { Division }
import ./shop { Problem, Shop }

// A till's starting cash. Where `cash` is below `minimum`, the shop doesn't have enough.
pub data Float { cash: Cash, minimum: Cash }

pub data Plan {
  // One for each till, in the order that they were passed in.
  floats: List<Float>,

  // What stays in the safe.
  safe: Cash,

  // What goes to the bank.
  deposit: Cash,

  // What to ask the bank for, in pieces and not bags. None of it is counted in the floats or safe.
  order: Cash,
}

// Makes tomorrow's plan from tonight's counts.
export fn plan(shop: Shop) -> Plan fails Problem {
  require shop.tills.size <= max_tills

  claim succeeds == shop.is_valid()
  claim if succeeds { result.floats.size == shop.tills.size }
  claim if succeeds {
    every d: Denomination { keeps_the_rules(shop, result, d) }
  }

  shop.validate()

  divisions = List.filled_by(denomination_count, i => division.divide(shop, Denomination.all[i]))
  made = Plan {
    floats: List.filled_by(shop.tills.size, till => Float {
      cash: Cash.filled_by(d => divisions[Int(d)].floats[till]),
      minimum: Cash.filled_by(d => divisions[Int(d)].minimums[till]),
    }),
    safe: Cash.filled_by(d => divisions[Int(d)].safe),
    deposit: Cash.filled_by(d => divisions[Int(d)].deposit),
    order: Cash.filled_by(d => divisions[Int(d)].order),
  }

  prove every d: Denomination { keeps_the_rules(shop, made, d) } by {
    rules_follow(shop, made, d, divisions[Int(d)])
  }

  made
}
