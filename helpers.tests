import ./cash { Cash, Denomination }
import ./cashup { Plan }
import ./shop { Delivery, Shop, Till }

// Returns the given number for some denominations, and zero for the rest.
pub fn by_denomination(given: [(Denomination, Int)]) -> [Int; 11] {
  var numbers = [0; 11]
  for (denomination, number) in given { numbers[Int(denomination)] += number }
  numbers
}

// Returns cash that has the given counts, and none of anything else.
pub fn cash_of(counts: [(Denomination, Int)]) -> Cash { Cash { pieces: by_denomination(counts) } }

pub const no_cash = Cash { pieces: [0; 11] }

// Coins come in bags of 20 to 100, and notes in bundles of 100.
pub const usual_bags = Cash { pieces: [100, 100, 100, 50, 50, 20, 100, 100, 100, 100, 100] }

pub fn r5s(count: Int) -> Cash { cash_of([(:r5, count)]) }

// Plans for one till, which gave `used` on its one recent day.
pub fn plan_one_till(
  counted: Cash,
  used: Cash,
  safe: Cash,
  waits: [Int; 11] = [0; 11],
  deliveries: [Delivery] = [],
  deposit_limit: Int = 0,
) -> Plan {
  days = [used]
  tills = [Till { counted, recent_days: days }]
  cashup.plan(Shop { tills, safe, bag_sizes: usual_bags, waits, deliveries, deposit_limit })
}

// The plan has this gap of R5s, and no gap of anything else.
pub fn has_gap(made: Plan, pieces: Int, from_day: Int) -> Bool {
  made.gap == r5s(pieces) and made.first_gap_day == by_denomination([(:r5, from_day)])
}

pub fn has_no_gap(made: Plan) -> Bool { has_gap(made, 0, from_day: 0) }

// Returns the line that the clerk is shown for a shop that gets no plan.
pub fn refusal_of(refused: Shop) -> Text {
  _ = cashup.plan(refused) catch problem { return shop.describe(problem) }
  panic("the shop got a plan")
}
