import ./helpers { cash_of, has_no_gap, no_cash, plan_one_till, r5s, usual_bags }
import ./shop { CountAt, Till, UseAt }

// Two tills on an evening with plenty of large notes and 10c coins, and too few R5 coins.
fn evening_plan() -> Plan {
  front_days = [cash_of([(:c10, 20), (:r5, 40), (:r20, 6)]), cash_of([(:c10, 30), (:r20, 10)])]
  back_days = [cash_of([(:c10, 10), (:r5, 20), (:r20, 5)])]
  tills = [
    Till {
      counted: cash_of([(:c10, 45), (:r5, 2), (:r20, 3), (:r200, 31)]),
      recent_days: front_days,
    },
    Till {
      counted: cash_of([(:c10, 4), (:r5, 25), (:r20, 17), (:r200, 12)]),
      recent_days: back_days,
    },
  ]
  plan(Shop { tills, safe: cash_of([(:c10, 250), (:r5, 3), (:r20, 15)]), bag_sizes: usual_bags })
}

test "an evening's cash is divided" {
  made = evening_plan()
  expect made.floats[0].minimum == cash_of([(:c10, 30), (:r5, 40), (:r20, 10)])
  expect made.floats[0].cash == cash_of([(:c10, 45), (:r5, 20), (:r20, 10)])
  expect made.floats[1].cash == cash_of([(:c10, 10), (:r5, 10), (:r20, 10)])
  expect made.safe == cash_of([(:c10, 44), (:r20, 15)])
  expect made.deposit == cash_of([(:c10, 200), (:r200, 43)])
  expect made.order == cash_of([(:r5, 100)])
}

test "an evening's moves are listed a drawer at a time" {
  lines = evening_plan().moves
    .map(move => "{move.count} {move.denomination.label}: {move.from} to {move.to}")
  expect lines == [
    "31 R200: till(0) to deposit",
    "15 R5: till(1) to till(0)",
    "7 R20: till(1) to till(0)",
    "12 R200: till(1) to deposit",
    "3 R5: safe to till(0)",
    "6 10c: safe to till(1)",
    "200 10c: safe to deposit",
  ]
}

test "the way back is a separate trip, and other trips can come between the two" {
  front_days = [cash_of([(:r2, 10), (:r5, 30)])]
  back_days = [r5s(30)]
  tills = [
    Till { counted: r5s(70), recent_days: front_days },
    Till { counted: r5s(70), recent_days: back_days },
  ]
  expect plan(Shop { tills, safe: cash_of([(:r2, 20)]), bag_sizes: usual_bags }).moves == [
    Move { from: :till(0), to: :safe, denomination: :r5, count: 10 },
    Move { from: :till(1), to: :safe, denomination: :r5, count: 10 },
    Move { from: :safe, to: :till(0), denomination: :r2, count: 10 },
  ]
}

test "what's skimmed from two tills makes up a bag, and goes straight to the deposit" {
  days = [r5s(30)]
  tills = List.filled(2, Till { counted: r5s(70), recent_days: days })
  made = plan(Shop { tills, safe: r5s(65), bag_sizes: usual_bags })
  expect made.floats.map(float => float.cash) == [r5s(60), r5s(60)]
  expect made.safe == r5s(65) and made.deposit == r5s(20)
  expect made.moves == [
    Move { from: :till(0), to: :deposit, denomination: :r5, count: 10 },
    Move { from: :till(1), to: :deposit, denomination: :r5, count: 10 },
  ]
}

test "a note is ordered by the bundle, unless its bag size is 1" {
  one = cash_of([(:r200, 1)])
  days = [one]
  tills = [Till { counted: one, recent_days: days }]
  made = plan(Shop { tills, safe: no_cash, bag_sizes: usual_bags })
  expect made.order == cash_of([(:r200, 100)])
  expect has_no_gap(made)

  var bag_sizes = usual_bags
  bag_sizes.pieces[Int(Denomination.r200)] = 1
  expect plan(Shop { tills, safe: no_cash, bag_sizes }).order == one
}

test "with no tills, all but the loose coins goes to the bank" {
  made = plan(Shop { tills: [], safe: cash_of([(:r5, 47), (:r10, 47)]), bag_sizes: usual_bags })
  expect made.deposit == cash_of([(:r5, 40), (:r10, 47)])
  expect made.safe == cash_of([(:r5, 7)]) and made.order == no_cash
}

test "a shop with no cash orders two busy days of change" {
  made = plan_one_till(counted: no_cash, used: cash_of([(:r1, 60), (:r10, 20)]), safe: no_cash)
  expect made.floats[0].cash == no_cash
  expect made.order == cash_of([(:r1, 150), (:r10, 100)])
}

test "a shop with a bad number gets no plan" {
  expect plan(Shop { tills: [], safe: no_cash, bag_sizes: no_cash }) fails :bad_bag_size(:c10)
}

test "a refusal goes through the tills in turn, the safe and then the bag sizes" {
  bad = cash_of([(:r5, -1)])
  days = [no_cash]
  good = Till { counted: no_cash, recent_days: days }
  new = Till { counted: no_cash, recent_days: [] }
  miscounted = Till { counted: bad, recent_days: days }
  tills = [good, good, good]
  refused = Shop { tills, safe: bad, bag_sizes: no_cash }

  expect plan(Shop { ..refused, tills: [good, new, miscounted] }) fails :no_recent_days(1)
  expect plan(Shop { ..refused, tills: [good, good, miscounted] }) fails :bad_till_count(CountAt {
    till: 2,
    denomination: :r5,
  })

  expect plan(refused) fails :bad_safe_count(:r5)
  expect plan(Shop { ..refused, safe: no_cash }) fails :bad_bag_size(:c10)
}

test "in a till, a refusal names the count before the days, and the smallest denomination" {
  bad = cash_of([(:r2, -1), (:r50, -1)])
  days = [no_cash, cash_of([(:r100, -1), (:r200, -1)]), bad]
  refused = Shop { tills: [], safe: no_cash, bag_sizes: no_cash }

  for till in [Till { counted: bad, recent_days: days }, Till { counted: bad, recent_days: [] }] {
    expect plan(Shop { ..refused, tills: [till] }) fails :bad_till_count(CountAt {
      till: 0,
      denomination: :r2,
    })
  }

  misused = [Till { counted: no_cash, recent_days: days }]
  expect plan(Shop { ..refused, tills: misused }) fails :bad_use(UseAt {
    till: 0,
    day: 1,
    denomination: :r100,
  })
}
