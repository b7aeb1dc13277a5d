import ./helpers {
  by_denomination, cash_of, has_gap, has_no_gap, no_cash, plan_one_till, r5s, refusal_of,
  usual_bags,
}
import ./shop { CountAt, Till, UseAt }

// Two tills on an evening with plenty of large notes and 10c coins, and too few R5 coins.
fn evening_plan() -> Plan {
  front_days = [cash_of([(:c10, 20), (:r5, 40), (:r20, 6)]), cash_of([(:c10, 30), (:r20, 10)])]
  back_days = [cash_of([(:c10, 10), (:r5, 20), (:r20, 5)])]
  tills = [
    Till {
      counted: cash_of([(:c10, 45), (:r5, 2), (:r20, 3), (:r200, 31)]),
      recent_days: front_days,
    },
    Till {
      counted: cash_of([(:c10, 4), (:r5, 25), (:r20, 17), (:r200, 12)]),
      recent_days: back_days,
    },
  ]
  plan(Shop { tills, safe: cash_of([(:c10, 250), (:r5, 3), (:r20, 15)]), bag_sizes: usual_bags })
}

test "an evening's cash is divided" {
  made = evening_plan()
  expect made.floats[0].minimum == cash_of([(:c10, 30), (:r5, 40), (:r20, 10)])
  expect made.floats[0].cash == cash_of([(:c10, 45), (:r5, 20), (:r20, 10)])
  expect made.floats[1].cash == cash_of([(:c10, 10), (:r5, 10), (:r20, 10)])
  expect made.safe == cash_of([(:c10, 44), (:r20, 15)])
  expect made.deposit == cash_of([(:c10, 200), (:r200, 43)])
  expect made.order == cash_of([(:r5, 100)])
}

test "an evening's moves are listed a drawer at a time" {
  lines = evening_plan().moves
    .map(move => "{move.count} {move.denomination.label}: {move.from} to {move.to}")
  expect lines == [
    "31 R200: till(0) to deposit",
    "15 R5: till(1) to till(0)",
    "7 R20: till(1) to till(0)",
    "12 R200: till(1) to deposit",
    "3 R5: safe to till(0)",
    "6 10c: safe to till(1)",
    "200 10c: safe to deposit",
  ]
}

test "the way back is a separate trip, and other trips can come between the two" {
  front_days = [cash_of([(:r2, 10), (:r5, 30)])]
  back_days = [r5s(30)]
  tills = [
    Till { counted: r5s(70), recent_days: front_days },
    Till { counted: r5s(70), recent_days: back_days },
  ]
  expect plan(Shop { tills, safe: cash_of([(:r2, 20)]), bag_sizes: usual_bags }).moves == [
    Move { from: :till(0), to: :safe, denomination: :r5, count: 10 },
    Move { from: :till(1), to: :safe, denomination: :r5, count: 10 },
    Move { from: :safe, to: :till(0), denomination: :r2, count: 10 },
  ]
}

test "what's skimmed from two tills makes up a bag, and goes straight to the deposit" {
  days = [r5s(30)]
  tills = List.filled(2, Till { counted: r5s(70), recent_days: days })
  made = plan(Shop { tills, safe: r5s(65), bag_sizes: usual_bags })
  expect made.floats.map(float => float.cash) == [r5s(60), r5s(60)]
  expect made.safe == r5s(65) and made.deposit == r5s(20)
  expect made.moves == [
    Move { from: :till(0), to: :deposit, denomination: :r5, count: 10 },
    Move { from: :till(1), to: :deposit, denomination: :r5, count: 10 },
  ]
}

test "a note is ordered by the bundle, unless its bag size is 1" {
  one = cash_of([(:r200, 1)])
  days = [one]
  tills = [Till { counted: one, recent_days: days }]
  made = plan(Shop { tills, safe: no_cash, bag_sizes: usual_bags })
  expect made.order == cash_of([(:r200, 100)])
  expect has_no_gap(made)

  var bag_sizes = usual_bags
  bag_sizes.pieces[Int(Denomination.r200)] = 1
  expect plan(Shop { tills, safe: no_cash, bag_sizes }).order == one
}

test "with no tills, all but the loose coins goes to the bank" {
  made = plan(Shop { tills: [], safe: cash_of([(:r5, 47), (:r10, 47)]), bag_sizes: usual_bags })
  expect made.deposit == cash_of([(:r5, 40), (:r10, 47)])
  expect made.safe == cash_of([(:r5, 7)]) and made.order == no_cash
}

test "a shop with no cash orders two busy days of change" {
  made = plan_one_till(counted: no_cash, used: cash_of([(:r1, 60), (:r10, 20)]), safe: no_cash)
  expect made.floats[0].cash == no_cash
  expect made.order == cash_of([(:r1, 150), (:r10, 100)])
}

test "a shop with a bad number gets no plan" {
  expect plan(Shop { tills: [], safe: no_cash, bag_sizes: no_cash }) fails :bad_bag_size(:c10)
}

test "a refusal goes through the tills in turn, the safe and then the bag sizes" {
  bad = cash_of([(:r5, -1)])
  days = [no_cash]
  good = Till { counted: no_cash, recent_days: days }
  new = Till { counted: no_cash, recent_days: [] }
  miscounted = Till { counted: bad, recent_days: days }
  tills = [good, good, good]
  refused = Shop { tills, safe: bad, bag_sizes: no_cash }

  expect plan(Shop { ..refused, tills: [good, new, miscounted] }) fails :no_recent_days(1)
  expect plan(Shop { ..refused, tills: [good, good, miscounted] }) fails :bad_till_count(CountAt {
    till: 2,
    denomination: :r5,
  })

  expect plan(refused) fails :bad_safe_count(:r5)
  expect plan(Shop { ..refused, safe: no_cash }) fails :bad_bag_size(:c10)
}

test "in a till, a refusal names the count before the days, and the smallest denomination" {
  bad = cash_of([(:r2, -1), (:r50, -1)])
  days = [no_cash, cash_of([(:r100, -1), (:r200, -1)]), bad]
  refused = Shop { tills: [], safe: no_cash, bag_sizes: no_cash }

  for till in [Till { counted: bad, recent_days: days }, Till { counted: bad, recent_days: [] }] {
    expect plan(Shop { ..refused, tills: [till] }) fails :bad_till_count(CountAt {
      till: 0,
      denomination: :r2,
    })
  }

  misused = [Till { counted: no_cash, recent_days: days }]
  expect plan(Shop { ..refused, tills: misused }) fails :bad_use(UseAt {
    till: 0,
    day: 1,
    denomination: :r100,
  })
}

test "a floor keeps a till that had no R5s to give from having them all banked" {
  days = [no_cash, no_cash]
  till = Till { counted: no_cash, recent_days: days, floor: r5s(30) }
  made = plan(Shop { tills: [till], safe: r5s(100), bag_sizes: usual_bags })
  expect made.floats == [Float { cash: r5s(30), minimum: r5s(30) }]
  expect made.safe == r5s(30) and made.deposit == r5s(40) and made.order == no_cash

  without = Till { counted: no_cash, recent_days: days }
  expect plan(Shop { tills: [without], safe: r5s(100), bag_sizes: usual_bags }).deposit == r5s(100)
}

test "a floor that the shop can't meet is ordered" {
  days = [no_cash, no_cash]
  tills = [Till { counted: no_cash, recent_days: days, floor: r5s(30) }]
  made = plan(Shop { tills, safe: no_cash, bag_sizes: usual_bags })
  expect made.floats == [Float { cash: no_cash, minimum: r5s(30) }]
  expect made.moves.is_empty() and made.order == r5s(60)
}

test "a day that's busier than the floor sets the minimum" {
  days = [r5s(45), r5s(20)]
  tills = [Till { counted: r5s(100), recent_days: days, floor: r5s(30) }]
  made = plan(Shop { tills, safe: no_cash, bag_sizes: usual_bags })
  expect made.floats == [Float { cash: r5s(90), minimum: r5s(45) }]
  expect made.moves == [Move { from: :till(0), to: :safe, denomination: :r5, count: 10 }]
  expect made.deposit == no_cash and made.order == no_cash
}

test "raising a floor raises the float, the order and the gap at once" {
  days = [r5s(30)]
  till = Till { counted: r5s(30), recent_days: days }
  waits = by_denomination([(:r5, 3)])
  before = plan(Shop { tills: [till], safe: r5s(90), bag_sizes: usual_bags, waits })
  expect before.moves.is_empty() and before.order == no_cash
  expect has_no_gap(before)

  raised = Till { ..till, floor: r5s(60) }
  after = plan(Shop { tills: [raised], safe: r5s(90), bag_sizes: usual_bags, waits })
  expect after.floats[0].cash == r5s(60) and after.safe == r5s(60) and after.order == r5s(120)
  expect has_gap(after, 60, from_day: 3)
}

test "a floor counts toward a till's share in a shortage" {
  quiet_days = [no_cash]
  busy_days = [r5s(10)]
  tills = [
    Till { counted: no_cash, recent_days: quiet_days, floor: r5s(30) },
    Till { counted: r5s(20), recent_days: busy_days },
  ]
  made = plan(Shop { tills, safe: no_cash, bag_sizes: usual_bags })
  expect made.floats
    == [Float { cash: r5s(15), minimum: r5s(30) }, Float { cash: r5s(5), minimum: r5s(10) }]
  expect made.moves == [Move { from: :till(1), to: :till(0), denomination: :r5, count: 15 }]
  expect made.order == r5s(60)
}

test "one freak day draws the other tills below their floors, and shows in its till's minimum" {
  usual_days = [r5s(30)]
  freak_days = [r5s(30), r5s(3_000)]
  tills = List.filled_by(6, i => Till {
    counted: r5s(30),
    recent_days: if i < 5 { usual_days[..] } else { freak_days[..] },
    floor: r5s(30),
  })

  made = plan(Shop { tills, safe: r5s(180), bag_sizes: usual_bags })
  expect made.floats.map(float => float.minimum) == [30, 30, 30, 30, 30, 3_000].map(r5s)
  expect made.floats.map(float => float.cash) == [3, 3, 3, 3, 6, 342].map(r5s)
  expect made.order == r5s(5_940)
  expect has_gap(made, 2_790, from_day: 1)
}

test "a new till's float comes from its floor alone" {
  r200s = cash_of([(:r200, 3)])
  till = Till { counted: r200s, recent_days: [], floor: r5s(10) }
  made = plan(Shop { tills: [till], safe: r5s(25), bag_sizes: usual_bags })
  expect made.floats == [Float { cash: r5s(10), minimum: r5s(10) }]
  expect made.safe == r5s(15) and made.deposit == r200s and made.order == no_cash

  floorless = Till { ..till, floor: no_cash }
  expect refusal_of(Shop { tills: [floorless], safe: r5s(25), bag_sizes: no_cash })
    == "till 1 has no recent days to base its float on"
}

test "the largest floor is accepted, and ordered twice over" {
  days = [no_cash]
  tills = [Till { counted: no_cash, recent_days: days, floor: r5s(1_000_000_000) }]
  expect plan(Shop { tills, safe: no_cash, bag_sizes: usual_bags }).order == r5s(2_000_000_000)
}

test "in a till, a refusal names the floor after the count and before the days" {
  quiet_days = [no_cash]
  bad_days = [cash_of([(:c10, -1)])]
  good = Till { counted: no_cash, recent_days: quiet_days }
  floor = cash_of([(:r2, -1), (:r5, 1_000_000_001)])
  bad = Till { counted: no_cash, recent_days: bad_days, floor }
  refused = Shop { tills: [], safe: no_cash, bag_sizes: no_cash }

  floor_refusal = "till 2's floor of R2 has to be from 0 to 1000000000"
  expect refusal_of(Shop { ..refused, tills: [good, bad] }) == floor_refusal
  expect refusal_of(Shop { ..refused, tills: [good, Till { ..bad, recent_days: [] }] })
    == floor_refusal

  miscounted = Till { ..bad, counted: cash_of([(:r200, -1)]) }
  expect refusal_of(Shop { ..refused, tills: [good, miscounted] })
    == "till 2's count of R200 has to be from 0 to 1000000000"
}
