// Plans for tills that have a floor, which is the least that their minimum can be.

import /cashup { Float }
import /helpers {
  by_denomination, cash_of, has_gap, has_no_gap, no_cash, r5s, refusal_of, usual_bags,
}
import /moves { Move }
import /shop { Shop, Till }

test "a floor keeps a till that had no R5s to give from having them all banked" {
  days = [no_cash, no_cash]
  till = Till { counted: no_cash, recent_days: days, floor: r5s(30) }
  made = cashup.plan(Shop { tills: [till], safe: r5s(100), bag_sizes: usual_bags })
  expect made.floats == [Float { cash: r5s(30), minimum: r5s(30) }]
  expect made.safe == r5s(30) and made.deposit == r5s(40) and made.order == no_cash

  without = Till { counted: no_cash, recent_days: days }
  expect cashup.plan(Shop { tills: [without], safe: r5s(100), bag_sizes: usual_bags }).deposit
    == r5s(100)
}

test "a floor that the shop can't meet is ordered" {
  days = [no_cash, no_cash]
  tills = [Till { counted: no_cash, recent_days: days, floor: r5s(30) }]
  made = cashup.plan(Shop { tills, safe: no_cash, bag_sizes: usual_bags })
  expect made.floats == [Float { cash: no_cash, minimum: r5s(30) }]
  expect made.moves.is_empty() and made.order == r5s(60)
}

test "a day that's busier than the floor sets the minimum" {
  days = [r5s(45), r5s(20)]
  tills = [Till { counted: r5s(100), recent_days: days, floor: r5s(30) }]
  made = cashup.plan(Shop { tills, safe: no_cash, bag_sizes: usual_bags })
  expect made.floats == [Float { cash: r5s(90), minimum: r5s(45) }]
  expect made.moves == [Move { from: :till(0), to: :safe, denomination: :r5, count: 10 }]
  expect made.deposit == no_cash and made.order == no_cash
}

test "raising a floor raises the float, the order and the gap at once" {
  days = [r5s(30)]
  till = Till { counted: r5s(30), recent_days: days }
  waits = by_denomination([(:r5, 3)])
  before = cashup.plan(Shop { tills: [till], safe: r5s(90), bag_sizes: usual_bags, waits })
  expect before.moves.is_empty() and before.order == no_cash
  expect has_no_gap(before)

  raised = Till { ..till, floor: r5s(60) }
  after = cashup.plan(Shop { tills: [raised], safe: r5s(90), bag_sizes: usual_bags, waits })
  expect after.floats[0].cash == r5s(60) and after.safe == r5s(60) and after.order == r5s(120)
  expect has_gap(after, 60, from_day: 3)
}

test "a floor counts toward a till's share in a shortage" {
  quiet_days = [no_cash]
  busy_days = [r5s(10)]
  tills = [
    Till { counted: no_cash, recent_days: quiet_days, floor: r5s(30) },
    Till { counted: r5s(20), recent_days: busy_days },
  ]
  made = cashup.plan(Shop { tills, safe: no_cash, bag_sizes: usual_bags })
  expect made.floats
    == [Float { cash: r5s(15), minimum: r5s(30) }, Float { cash: r5s(5), minimum: r5s(10) }]
  expect made.moves == [Move { from: :till(1), to: :till(0), denomination: :r5, count: 15 }]
  expect made.order == r5s(60)
}

test "one freak day draws the other tills below their floors, and shows in its till's minimum" {
  usual_days = [r5s(30)]
  freak_days = [r5s(30), r5s(3_000)]
  tills = List.filled_by(6, i => Till {
    counted: r5s(30),
    recent_days: if i < 5 { usual_days[..] } else { freak_days[..] },
    floor: r5s(30),
  })

  made = cashup.plan(Shop { tills, safe: r5s(180), bag_sizes: usual_bags })
  expect made.floats.map(float => float.minimum) == [30, 30, 30, 30, 30, 3_000].map(r5s)
  expect made.floats.map(float => float.cash) == [3, 3, 3, 3, 6, 342].map(r5s)
  expect made.order == r5s(5_940)
  expect has_gap(made, 2_790, from_day: 1)
}

test "a new till's float comes from its floor alone" {
  r200s = cash_of([(:r200, 3)])
  till = Till { counted: r200s, recent_days: [], floor: r5s(10) }
  made = cashup.plan(Shop { tills: [till], safe: r5s(25), bag_sizes: usual_bags })
  expect made.floats == [Float { cash: r5s(10), minimum: r5s(10) }]
  expect made.safe == r5s(15) and made.deposit == r200s and made.order == no_cash

  floorless = Till { ..till, floor: no_cash }
  expect refusal_of(Shop { tills: [floorless], safe: r5s(25), bag_sizes: no_cash })
    == "till 1 has no recent days to base its float on"
}

test "the largest floor is accepted, and ordered twice over" {
  days = [no_cash]
  tills = [Till { counted: no_cash, recent_days: days, floor: r5s(1_000_000_000) }]
  expect cashup.plan(Shop { tills, safe: no_cash, bag_sizes: usual_bags }).order
    == r5s(2_000_000_000)
}

test "in a till, a refusal names the floor after the count and before the days" {
  quiet_days = [no_cash]
  bad_days = [cash_of([(:c10, -1)])]
  good = Till { counted: no_cash, recent_days: quiet_days }
  floor = cash_of([(:r2, -1), (:r5, 1_000_000_001)])
  bad = Till { counted: no_cash, recent_days: bad_days, floor }
  refused = Shop { tills: [], safe: no_cash, bag_sizes: no_cash }

  floor_refusal = "till 2's floor of R2 has to be from 0 to 1000000000"
  expect refusal_of(Shop { ..refused, tills: [good, bad] }) == floor_refusal
  expect refusal_of(Shop { ..refused, tills: [good, Till { ..bad, recent_days: [] }] })
    == floor_refusal

  miscounted = Till { ..bad, counted: cash_of([(:r200, -1)]) }
  expect refusal_of(Shop { ..refused, tills: [good, miscounted] })
    == "till 2's count of R200 has to be from 0 to 1000000000"
}
