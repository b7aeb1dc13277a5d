import ./helpers { by_denomination, cash_of, no_cash, usual_bags }

const quiet_day = [no_cash]

fn validate_with(till: Till, safe: Cash = no_cash, bag_sizes: Cash = usual_bags) {
  Shop {
    tills: [Till { counted: no_cash, recent_days: quiet_day }, till],
    safe,
    bag_sizes,
  }.validate()
}

test "a number that's out of range is refused, with where it is" {
  bad = cash_of([(:r5, each(-1, max_count + 1, Int.min_value(), Int.max_value()))])
  quiet = Till { counted: no_cash, recent_days: quiet_day }

  expect validate_with(Till { ..quiet, counted: bad }) fails :bad_till_count(CountAt {
    till: 1,
    denomination: :r5,
  })

  expect validate_with(Till { ..quiet, floor: bad }) fails :bad_floor(CountAt {
    till: 1,
    denomination: :r5,
  })

  expect validate_with(Till { ..quiet, recent_days: [no_cash, no_cash, bad] }) fails :bad_use(
    UseAt { till: 1, day: 2, denomination: :r5 }
  )
  expect validate_with(quiet, safe: bad) fails :bad_safe_count(:r5)
}

test "a bag has to hold something" {
  var bag_sizes = usual_bags
  bag_sizes.pieces[Int(Denomination.r20)] = each(0, -1, max_count + 1)
  quiet = Till { counted: no_cash, recent_days: quiet_day }
  expect validate_with(quiet, no_cash, bag_sizes) fails :bad_bag_size(:r20)
}

test "a wait has to be from 0 to 7" {
  d = each(Denomination.all)
  empty = Shop { tills: [], safe: no_cash, bag_sizes: usual_bags }
  expect Shop { ..empty, waits: by_denomination([(d, each(0, 1, 7))]) }.validate() succeeds

  waits = by_denomination([(d, each(-1, 8, Int.min_value(), Int.max_value()))])
  expect Shop { ..empty, waits }.validate() fails :bad_wait(d)
}

fn validate_second(delivery: Delivery) {
  deliveries = [Delivery { cash: no_cash, due_day: 1 }, delivery]
  Shop { tills: [], safe: no_cash, bag_sizes: usual_bags, deliveries }.validate()
}

test "a delivery's counts have to be from 0 to a billion" {
  denomination = each(Denomination.all)
  good = cash_of([(denomination, each(0, max_count))])
  expect validate_second(Delivery { cash: good, due_day: 1 }) succeeds

  bad = cash_of([(denomination, each(-1, max_count + 1, Int.min_value(), Int.max_value()))])
  expect validate_second(Delivery { cash: bad, due_day: 1 }) fails :bad_delivery_count(DeliveryAt {
    delivery: 1,
    denomination,
  })
}

test "a due day has to be from 1 to a billion, even if the delivery is empty" {
  expect validate_second(Delivery { cash: no_cash, due_day: each(1, max_count) }) succeeds

  due_day = each(0, -1, max_count + 1, Int.min_value(), Int.max_value())
  expect validate_second(Delivery { cash: no_cash, due_day }) fails :bad_due_day(1)
}

test "a deposit limit has to be from 0 to a billion" {
  empty = Shop { tills: [], safe: no_cash, bag_sizes: usual_bags }
  expect Shop { ..empty, deposit_limit: each(0, 1, 1_000_000_000) }.validate() succeeds

  deposit_limit = each(-1, 1_000_000_001, Int.min_value(), Int.max_value())
  expect Shop { ..empty, deposit_limit }.validate() fails :bad_deposit_limit
}

test "a till with no recent days and no floor is refused" {
  expect validate_with(Till { counted: no_cash, recent_days: [] }) fails :no_recent_days(1)
}

test "a till needs no recent days if its floor has one piece of anything" {
  floor = cash_of([(each(Denomination.all), 1)])
  expect validate_with(Till { counted: no_cash, recent_days: [], floor }) succeeds
}

test "the largest numbers are accepted" {
  most = Cash { pieces: [max_count; 11] }
  expect validate_with(
    Till { counted: most, recent_days: [most], floor: most },
    most,
    most,
  ) succeeds
}

test "each denomination's minimum comes from its own busiest day" {
  days = [cash_of([(:r1, 4), (:r2, 9)]), cash_of([(:r1, 7), (:r2, 1)]), cash_of([(:r1, 5)])]
  till = Till { counted: no_cash, recent_days: days }
  expect (till.minimum(:r1), till.minimum(:r2), till.minimum(:r200)) == (7, 9, 0)
}

test "each denomination's minimum is the larger of its floor and its busiest day" {
  days = [cash_of([(:r1, 4), (:r2, 9), (:r5, 6)]), cash_of([(:r1, 7), (:r2, 1)])]
  floor = cash_of([(:r1, 8), (:r2, 8), (:r5, 6), (:r10, 3)])
  till = Till { counted: no_cash, recent_days: days, floor }
  expect Cash.filled_by(d => till.minimum(d)) == cash_of([(:r1, 8), (:r2, 9), (:r5, 6), (:r10, 3)])
}

test describe {
  :bad_till_count(CountAt { till: 0, denomination: :r5 }) => "till 1's count of R5 has to be from 0 to 1000000000"
  :bad_floor(CountAt { till: 1, denomination: :r5 }) => "till 2's floor of R5 has to be from 0 to 1000000000"
  :bad_use(UseAt { till: 1, day: 2, denomination: :c20 }) => "till 2's use of 20c on day 3 has to be from 0 to 1000000000"
  :no_recent_days(3)                                 => "till 4 has no recent days to base its float on"
  :bad_safe_count(:r200)                             => "the safe's count of R200 has to be from 0 to 1000000000"
  :bad_bag_size(:r1)                                 => "the bag size for R1 has to be from 1 to 1000000000"
  :bad_wait(:r5)                                     => "the wait for R5 has to be from 0 to 7"
}
