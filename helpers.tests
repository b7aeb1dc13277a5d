import ./cash { Cash, Denomination }
import ./cashup
import ./shop { Shop }

// Returns cash that has the given counts, and none of anything else.
pub fn cash_of(counts: [(Denomination, Int)]) -> Cash {
  Cash.filled_by(wanted => counts.sum(((each, count)) => if each == wanted { count } else { 0 }))
}

pub const no_cash = Cash { pieces: [0; 11] }

// Coins come in bags of 20 to 100, and notes in bundles of 100.
pub const usual_bags = Cash { pieces: [100, 100, 100, 50, 50, 20, 100, 100, 100, 100, 100] }

// Returns the given number of days for some denominations, and zero for the rest.
pub fn days_of(days: [(Denomination, Int)]) -> [Int; 11] { cash_of(days).pieces }

pub fn r5s(count: Int) -> Cash { cash_of([(:r5, count)]) }

// Returns the line that the clerk is shown for a shop that gets no plan.
pub fn refusal_of(refused: Shop) -> Text {
  _ = cashup.plan(refused) catch problem { return shop.describe(problem) }
  panic("the shop got a plan")
}
