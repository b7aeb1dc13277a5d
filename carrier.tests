import ./helpers { cash_of, no_cash, r5s, usual_bags }

test "coins are held back in full bags, though more would fit loose" {
  expect hold_back(r5s(100), usual_bags, 50_000) == no_cash
  expect hold_back(r5s(100), usual_bags, each(40_000, 49_999)) == r5s(20)
  expect hold_back(r5s(100), usual_bags, 9_999) == r5s(100)
}

test "a bag of smaller coins goes where a larger one can't" {
  surplus = cash_of([(:c10, 300), (:r5, 20), (:r200, 1)])
  expect hold_back(surplus, usual_bags, 22_500) == cash_of([(:c10, 100), (:r5, 20)])
}

test "a surplus that's worth more than 64 bits can hold is trimmed too" {
  most = 1_000_000_001_000_000_000
  surplus = Cash { pieces: [most; 11] }
  bag_sizes = Cash { pieces: [1_000_000_000; 11] }
  expect hold_back(surplus, bag_sizes, 0) == no_cash
  expect hold_back(surplus, bag_sizes, 1_000_000_000)
    == Cash.filled_by(d => if d == :r200 { most - 50_000 } else { most })
}
