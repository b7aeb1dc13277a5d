// Plans for change that takes days to come.

import /cashup { Float, Plan }
import /helpers { cash_of, days_of, no_cash, r5s, usual_bags }
import /shop { Shop, Till }

// Plans for one till, which gave 30 R5s on its one recent day.
fn plan_r5s(in_till: Int, in_safe: Int, wait: Int) -> Plan {
  days = [r5s(30)]
  tills = [Till { counted: r5s(in_till), recent_days: days }]
  waits = days_of([(:r5, wait)])
  cashup.plan(Shop { tills, safe: r5s(in_safe), bag_sizes: usual_bags, waits })
}

test "the safe keeps the minimums for each day of the wait" {
  made = plan_r5s(in_till: 30, in_safe: 130, wait: 3)
  expect made.floats == [Float { cash: r5s(30), minimum: r5s(30) }]
  expect made.safe == r5s(90) and made.deposit == r5s(40) and made.order == no_cash
}

test "no wait is a wait of 1" {
  made = plan_r5s(in_till: 30, in_safe: 130, wait: each(0, 1))
  expect made.safe == r5s(30) and made.deposit == r5s(100) and made.order == no_cash
}

test "the order lasts until the day after the wait" {
  made = plan_r5s(in_till: 30, in_safe: 15, wait: 3)
  expect made.moves.is_empty() and made.order == r5s(80)
}

test "the largest floor with the longest wait is ordered eight times over" {
  tills = [Till { counted: no_cash, recent_days: [], floor: r5s(1_000_000_000) }]
  waits = days_of([(:r5, 7)])
  made = cashup.plan(Shop { tills, safe: no_cash, bag_sizes: usual_bags, waits })
  expect made.order == r5s(8_000_000_000)
}

fn refusal(refused: Shop) -> Text {
  _ = cashup.plan(refused) catch problem { return shop.describe(problem) }
  panic("the shop got a plan")
}

test "a refusal names the waits after the bag sizes, and the smallest denomination" {
  waits = days_of([(:r2, -1), (:r5, 8)])
  var bad = Shop { tills: [], safe: no_cash, bag_sizes: usual_bags, waits }
  expect refusal(bad) == "the wait for R2 has to be from 0 to 7"

  bad.bag_sizes.pieces[10] = 0
  expect refusal(bad) == "the bag size for R200 has to be from 1 to 1000000000"
}
