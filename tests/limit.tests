// Plans whose deposit has to stay within what the carrier insures.

import /cash { Cash }
import /cashup { Plan }
import /helpers {
  by_denomination, cash_of, has_gap, has_no_gap, no_cash, plan_one_till, r5s, refusal_of,
  usual_bags,
}
import /moves { Move }
import /shop { Delivery, Shop }

// Plans for a shop with no tills.
fn plan_safe(safe: Cash, deposit_limit: Int) -> Plan {
  cashup.plan(Shop { tills: [], safe, bag_sizes: usual_bags, deposit_limit })
}

fn r100s(count: Int) -> Cash { cash_of([(:r100, count)]) }
fn r200s(count: Int) -> Cash { cash_of([(:r200, count)]) }

const large_notes = cash_of([(:r100, 5), (:r200, 10)])

test "a deposit that's worth exactly the limit is within it" {
  whole = cashup.plan(Shop { tills: [], safe: large_notes, bag_sizes: usual_bags })
  expect whole.deposit == large_notes and whole.held_back == no_cash
  expect plan_safe(large_notes, each(0, 250_000)) == whole

  trimmed = plan_safe(large_notes, 249_999)
  expect trimmed.deposit == cash_of([(:r100, 4), (:r200, 10)]) and trimmed.held_back == r100s(1)
}

test "what's held back stays in the safe, and isn't moved" {
  made = plan_safe(large_notes, 130_000)
  expect made.moves == [
    Move { from: :safe, to: :deposit, denomination: :r100, count: 1 },
    Move { from: :safe, to: :deposit, denomination: :r200, count: 6 },
  ]
  expect made.held_back == cash_of([(:r100, 4), (:r200, 4)]) and made.safe == made.held_back
}

const small_notes = cash_of([(:r20, 3), (:r50, 1)])

test "the largest notes go first, even where another mix would come closer" {
  expect plan_safe(small_notes, 6_000).deposit == cash_of([(:r50, 1)])
}

test "smaller notes still go where none of a larger one can" {
  expect plan_safe(small_notes, 4_000).deposit == cash_of([(:r20, 2)])
}

test "a limit of 1 cent holds everything back" {
  made = plan_safe(small_notes, 1)
  expect made.deposit == no_cash and made.moves.is_empty() and made.held_back == small_notes
}

test "with no collection, a till that's closed for good is emptied into the safe" {
  counted = cash_of([(:r5, 47), (:r200, 3)])
  made = plan_one_till(counted, no_cash, no_cash, deposit_limit: 1)
  expect made.moves == [
    Move { from: :till(0), to: :safe, denomination: :r5, count: 47 },
    Move { from: :till(0), to: :safe, denomination: :r200, count: 3 },
  ]
  expect made.safe == counted and made.deposit == no_cash and made.order == no_cash
  expect made.held_back == cash_of([(:r5, 40), (:r200, 3)])
}

test "the safe has what's held back on top of its reserve" {
  waits = by_denomination([(:r100, 2)])
  made = plan_one_till(r100s(50), r100s(10), r100s(15), waits, deposit_limit: 100_000)
  expect made.floats[0].cash == r100s(20) and made.deposit == r100s(10)
  expect made.safe == r100s(35) and made.held_back == r100s(15)
  expect made.order == no_cash and has_no_gap(made)
}

test "coins go after the notes, if there's room" {
  safe = cash_of([(:r5, 130), (:r200, 5)])
  expect plan_one_till(r5s(30), r5s(30), safe, deposit_limit: 150_000).deposit
    == cash_of([(:r5, 100), (:r200, 5)])

  made = plan_one_till(r5s(30), r5s(30), safe, deposit_limit: 100_000)
  expect made.deposit == r200s(5) and made.safe == r5s(130) and made.held_back == r5s(100)
}

test "notes that are held back go straight to the safe, and don't stand in for scarce coins" {
  made = plan_one_till(cash_of([(:r5, 10), (:r200, 8)]), r5s(30), no_cash, deposit_limit: 100_000)
  expect made.floats[0].cash == r5s(10) and made.deposit == r200s(5)
  expect made.held_back == r200s(3) and made.safe == r200s(3)
  expect made.order == r5s(60) and has_gap(made, 20, from_day: 1)
  expect made.moves == [
    Move { from: :till(0), to: :safe, denomination: :r200, count: 3 },
    Move { from: :till(0), to: :deposit, denomination: :r200, count: 5 },
  ]
}

test "the largest limit trims the largest count" {
  made = plan_safe(r200s(1_000_000_000), 1_000_000_000)
  expect made.deposit == r200s(50_000) and made.held_back == r200s(999_950_000)
}

test "a bad limit is named after every other problem" {
  deposit_limit = each(-1, 1_000_000_001)
  bad = Shop { tills: [], safe: no_cash, bag_sizes: usual_bags, deposit_limit }
  expect refusal_of(bad) == "the deposit limit has to be from 0 to 1000000000"

  deliveries = [Delivery { cash: no_cash, due_day: 0 }]
  expect refusal_of(Shop { ..bad, deliveries })
    == "delivery 1's due day has to be from 1 to 1000000000"
}
