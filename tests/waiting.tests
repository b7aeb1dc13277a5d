// Plans for change that takes days to come.

import /cashup { Float, Plan }
import /helpers {
  by_denomination, cash_of, has_gap, has_no_gap, no_cash, plan_one_till, r5s, refusal_of,
  usual_bags,
}
import /moves { Move }
import /shop { Delivery, Shop, Till }

fn r5s_due(count: Int, day: Int) -> Delivery { Delivery { cash: r5s(count), due_day: day } }

// The shop has nothing but R5s, and its till's day is 30 of them.
fn plan_r5s(in_till: Int, in_safe: Int, wait: Int, deliveries: [Delivery] = []) -> Plan {
  plan_one_till(r5s(in_till), r5s(30), r5s(in_safe), by_denomination([(:r5, wait)]), deliveries)
}

test "the safe keeps the minimums for each day of the wait" {
  made = plan_r5s(in_till: 30, in_safe: 130, wait: 3)
  expect made.floats == [Float { cash: r5s(30), minimum: r5s(30) }]
  expect made.safe == r5s(90) and made.deposit == r5s(40) and made.order == no_cash
  expect has_no_gap(made)
}

test "no wait is a wait of 1" {
  made = plan_r5s(in_till: 30, in_safe: 130, wait: each(0, 1))
  expect made.safe == r5s(30) and made.deposit == r5s(100) and made.order == no_cash
}

test "the order lasts until the day after the wait" {
  made = plan_r5s(in_till: 30, in_safe: 15, wait: 3)
  expect made.moves.is_empty() and made.order == r5s(80)
  expect has_gap(made, 45, from_day: 2)
}

test "a delivery that's due within the wait isn't ordered again" {
  made = plan_r5s(in_till: 30, in_safe: 15, wait: 3, deliveries: [r5s_due(80, day: each(1, 2, 3))])
  expect made.moves.is_empty() and made.order == no_cash
}

test "a delivery only closes the gap from the day after it's due" {
  expect has_no_gap(plan_r5s(30, 15, 3, [r5s_due(80, day: 1)]))
  expect has_gap(plan_r5s(30, 15, 3, [r5s_due(80, day: 2)]), 15, from_day: 2)
  expect has_gap(plan_r5s(30, 15, 3, [r5s_due(80, day: 3)]), 45, from_day: 2)
}

test "a gap that closes and opens again has its first day, and the larger of the two lacks" {
  // The shop lacks 10 on day 1, none on day 2, 5 on day 3 and 35 on day 4.
  deliveries = [r5s_due(65, day: 1)]
  expect has_gap(plan_r5s(20, 0, 3, deliveries), 10, from_day: 1)
  expect has_gap(plan_r5s(20, 0, 4, deliveries), 35, from_day: 1)
}

test "just enough to last the wait is no gap" {
  expect has_no_gap(plan_r5s(in_till: 30, in_safe: 180, wait: 7))
  expect has_gap(plan_r5s(in_till: 30, in_safe: 179, wait: 7), 1, from_day: 7)
}

test "a delivery that's due after the wait changes nothing" {
  deliveries = [r5s_due(80, day: each(4, 8, 1_000_000_000))]
  expect plan_r5s(30, 15, 3, deliveries) == plan_r5s(30, 15, 3)
}

test "with no wait, only tomorrow's delivery counts, wherever it's listed" {
  deliveries = [r5s_due(100, day: 2), r5s_due(20, day: 1)]
  made = plan_r5s(in_till: 10, in_safe: 0, wait: 0, deliveries: deliveries)
  expect made.floats[0].cash == r5s(10) and made.order == r5s(40)
  expect has_gap(made, 20, from_day: 1)
}

test "a shortage is shared out without the change that's on its way" {
  busy_days = [r5s(30)]
  quiet_days = [r5s(10)]
  tills = [
    Till { counted: no_cash, recent_days: busy_days },
    Till { counted: r5s(20), recent_days: quiet_days },
  ]
  waits = by_denomination([(:r5, 2)])
  deliveries = [r5s_due(40, day: 1), r5s_due(25, day: 2)]
  made = cashup.plan(Shop { tills, safe: no_cash, bag_sizes: usual_bags, waits, deliveries })
  expect made.floats.map(float => float.cash) == [r5s(15), r5s(5)]
  expect made.moves == [Move { from: :till(1), to: :till(0), denomination: :r5, count: 15 }]
  expect made.order == r5s(40) and has_gap(made, 20, from_day: 1)
}

test "each denomination has its own reserve, and a delivery doesn't stand in for it" {
  tens = cash_of([(:r20, 10), (:r100, 10)])
  safe = cash_of([(:r20, 55), (:r100, 55)])
  waits = by_denomination([(:r20, 3)])
  deliveries = [Delivery { cash: cash_of([(:r20, 100)]), due_day: 1 }]
  made = plan_one_till(tens, tens, safe, waits, deliveries)
  expect made.safe == cash_of([(:r20, 30), (:r100, 10)])
  expect made.deposit == cash_of([(:r20, 25), (:r100, 45)])
  expect made.order == no_cash and has_no_gap(made)
}

test "each denomination has its own order and gap, though they share a delivery" {
  counted = cash_of([(:r2, 50), (:r5, 30)])
  safe = cash_of([(:r2, 60), (:r5, 15)])
  waits = by_denomination([(:r2, 4), (:r5, 2)])
  deliveries = [Delivery { cash: cash_of([(:r2, 50), (:r5, 20)]), due_day: 3 }]
  made = plan_one_till(counted, counted, safe, waits, deliveries)
  expect made.moves.is_empty() and made.order == cash_of([(:r2, 100), (:r5, 60)])
  expect made.gap == cash_of([(:r2, 40), (:r5, 15)])
  expect made.first_gap_day == by_denomination([(:r2, 3), (:r5, 2)])
}

test "the largest floor with the longest wait is ordered eight times over" {
  tills = [Till { counted: no_cash, recent_days: [], floor: r5s(1_000_000_000) }]
  waits = by_denomination([(:r5, 7)])
  made = cashup.plan(Shop { tills, safe: no_cash, bag_sizes: usual_bags, waits })
  expect made.order == r5s(8_000_000_000) and has_gap(made, 7_000_000_000, from_day: 1)

  // That's more than one delivery can hold, so it's passed back as eight.
  deliveries = List.filled(8, r5s_due(1_000_000_000, day: 7))
  again = cashup.plan(Shop { tills, safe: no_cash, bag_sizes: usual_bags, waits, deliveries })
  expect again.order == no_cash
}

test "a refusal goes through the bag sizes, the waits, and then a delivery's counts and due day" {
  deliveries = [r5s_due(20, day: 1), r5s_due(-1, day: 0)]
  waits = by_denomination([(:r2, -1), (:r5, 8)])
  bad = Shop { tills: [], safe: no_cash, bag_sizes: usual_bags, waits, deliveries }

  var bag_sizes = usual_bags
  bag_sizes.pieces[10] = 0
  expect refusal_of(Shop { ..bad, bag_sizes })
    == "the bag size for R200 has to be from 1 to 1000000000"
  expect refusal_of(bad) == "the wait for R2 has to be from 0 to 7"

  no_waits = Shop { ..bad, waits: by_denomination([]) }
  expect refusal_of(no_waits) == "delivery 2's count of R5 has to be from 0 to 1000000000"
  expect refusal_of(Shop { ..no_waits, deliveries: [r5s_due(20, day: 1), r5s_due(0, day: 0)] })
    == "delivery 2's due day has to be from 1 to 1000000000"
}

test "a refusal names the first bad delivery, and its smallest denomination" {
  miscounted = Delivery { cash: cash_of([(:c20, -1), (:r5, -1)]), due_day: 1 }
  undated = r5s_due(20, day: 0)
  empty = Shop { tills: [], safe: no_cash, bag_sizes: usual_bags }
  expect refusal_of(Shop { ..empty, deliveries: [miscounted, undated] })
    == "delivery 1's count of 20c has to be from 0 to 1000000000"
  expect refusal_of(Shop { ..empty, deliveries: [undated, miscounted] })
    == "delivery 1's due day has to be from 1 to 1000000000"
}
