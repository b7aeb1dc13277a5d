// What the caller passes in, and the checks on it.

must not panic

import ./cash { Cash, Count, Denomination, denomination_count, max_count }

// The most days that an order can take to come.
export const max_wait = 7

pub type Wait = Int where 1 <= it <= max_wait

// The largest deposit limit, in cents.
export const max_deposit_limit = 1_000_000_000

pub data Till {
  // What's in the drawer at closing time.
  counted: Cash,

  // The pieces that the till gave as change on each recent day, in any order. A new till needs no
  // days if its floor has at least one piece.
  // - A till that will open again is passed with its usual days and its floor, whether or not it
  //   trades tomorrow. After a long closing, those are the last days on which it traded.
  // - Only a till that's closed for good is passed as one day of zeros and no floor. That empties
  //   it, and takes it out of the reserve, the order and the gap.
  recent_days: [Cash],

  // The least that the till's minimum can be, however little change it gave. It's zero if it isn't
  // set.
  floor: Cash = Cash { pieces: [0; denomination_count] },
}

// Change that's on its way from the bank, and isn't in tonight's counts.
pub data Delivery {
  cash: Cash,

  // It's in the safe at this day's closing count, so it first serves the day after. Day 1 is
  // tomorrow.
  due_day: Int,
}

pub data Shop {
  tills: [Till],

  // What's in the safe at closing time.
  safe: Cash,

  // The pieces in one of the bank's bags of coins or bundles of notes. Use 1 for a note that the
  // bank supplies loose.
  bag_sizes: Cash,

  // For each denomination, the latest day on which tonight's order can be due, up to max_wait. Days
  // are counted in closings, and day 1 is tomorrow. A wait that's zero or isn't set is 1.
  waits: [Int; denomination_count] = [0; denomination_count],

  // The change that's on its way, in any order. There's none if this isn't set.
  deliveries: [Delivery] = [],

  // The most that the deposit may be worth, in cents, up to max_deposit_limit. There's no limit if
  // this is zero or isn't set. For a night with no collection, pass 1.
  deposit_limit: Int = 0,
}

// Where a bad number is. Tills, days and deliveries are indexes into what the caller passed, so
// they start at 0.
pub data CountAt { till: Size, denomination: Denomination }
pub data UseAt { till: Size, day: Size, denomination: Denomination }
pub data DeliveryAt { delivery: Size, denomination: Denomination }

// Why no plan was made. A count, a floor or a day's use has to be from 0 to max_count, and a bag
// size or a due day from 1. A wait has to be from 0 to max_wait, and the deposit limit from 0 to
// max_deposit_limit. New cases go last, so that the others keep their numbers in C.
pub type Problem =
  | bad_till_count(CountAt)
  | bad_use(UseAt)
  | no_recent_days(Size)
  | bad_safe_count(Denomination)
  | bad_bag_size(Denomination)
  | bad_floor(CountAt)
  | bad_wait(Denomination)
  | bad_delivery_count(DeliveryAt)
  | bad_due_day(Size)
  | bad_deposit_limit

// Returns a line to show the clerk. It numbers the tills, the days and the deliveries from 1.
export fn describe(problem: Problem) -> Text {
  allowed = "has to be from 0 to {max_count}"
  match problem {
    :bad_till_count(at) => "till {at.till + 1}'s count of {at.denomination.label} {allowed}"
    :bad_floor(at) => "till {at.till + 1}'s floor of {at.denomination.label} {allowed}"
    :bad_use(at) =>
      "till {at.till + 1}'s use of {at.denomination.label} on day {at.day + 1} {allowed}"
    :no_recent_days(till) => "till {till + 1} has no recent days to base its float on"
    :bad_safe_count(denomination) => "the safe's count of {denomination.label} {allowed}"
    :bad_bag_size(denomination) =>
      "the bag size for {denomination.label} has to be from 1 to {max_count}"
    :bad_wait(denomination) => "the wait for {denomination.label} has to be from 0 to {max_wait}"
    :bad_delivery_count(at) =>
      "delivery {at.delivery + 1}'s count of {at.denomination.label} {allowed}"
    :bad_due_day(delivery) => "delivery {delivery + 1}'s due day has to be from 1 to {max_count}"
    :bad_deposit_limit => "the deposit limit has to be from 0 to {max_deposit_limit}"
  }
}

// What was counted in each till.
pub spec fn Shop.counts(self, d: Denomination) -> List<Int> {
  @tills.map(till => till.counted.count(d))
}

pub spec fn Shop.due_before(self, d: Denomination, day: Int) -> Int {
  @deliveries.sum(delivery => if delivery.due_day < day { delivery.cash.count(d) } else { 0 })
}

pub spec fn is_within(cash: Cash, least: Int) -> Bool {
  every denomination: Denomination { least <= cash.count(denomination) <= max_count }
}

pub spec fn has_a_piece(cash: Cash) -> Bool {
  any denomination: Denomination { cash.count(denomination) > 0 }
}

pub spec fn Till.is_valid(self) -> Bool {
  is_within(@counted, 0)
    and is_within(@floor, 0)
    and (@recent_days.size > 0 or has_a_piece(@floor))
    and every day in @recent_days { is_within(day, 0) }
}

pub spec fn Delivery.is_valid(self) -> Bool { is_within(@cash, 0) and 1 <= @due_day <= max_count }

pub spec fn Shop.has_valid_wait(self, d: Denomination) -> Bool { 0 <= @waits[Int(d)] <= max_wait }

pub spec fn Shop.is_valid(self) -> Bool {
  (every till in @tills { till.is_valid() })
    and is_within(@safe, 0)
    and is_within(@bag_sizes, 1)
    and (every d: Denomination { @has_valid_wait(d) })
    and (every delivery in @deliveries { delivery.is_valid() })
    and 0 <= @deposit_limit <= max_deposit_limit
}

// The denomination's number is out of range, and no smaller denomination's is.
pub spec fn is_first_outside(cash: Cash, least: Int, named: Denomination) -> Bool {
  not least <= cash.count(named) <= max_count and every d: Denomination {
    d.cents >= named.cents or least <= cash.count(d) <= max_count
  }
}

// The till has this problem, and no earlier one. `till` is its index in the shop.
pub spec fn Till.has_first(self, problem: Problem, till: Int) -> Bool {
  match problem {
    :bad_till_count(at) => at.till == till and is_first_outside(@counted, 0, at.denomination)
    :bad_floor(at) =>
      at.till == till and is_within(@counted, 0) and is_first_outside(@floor, 0, at.denomination)
    :no_recent_days(at) => at == till
      and is_within(@counted, 0)
      and @recent_days.size == 0
      and every d: Denomination { @floor.count(d) == 0 }
    :bad_use(at) => at.till == till
      and is_within(@counted, 0)
      and is_within(@floor, 0)
      and at.day < @recent_days.size
      and (every day in 0..at.day { is_within(@recent_days[day], 0) })
      and is_first_outside(@recent_days[at.day], 0, at.denomination)
    :bad_safe_count(_) | :bad_bag_size(_) | :bad_wait(_) => false
    :bad_delivery_count(_) | :bad_due_day(_) | :bad_deposit_limit => false
  }
}

// The delivery has this problem, and no earlier one. `delivery` is its index in the shop.
pub spec fn Delivery.has_first(self, problem: Problem, delivery: Int) -> Bool {
  match problem {
    :bad_delivery_count(at) =>
      at.delivery == delivery and is_first_outside(@cash, 0, at.denomination)
    :bad_due_day(at) => at == delivery and is_within(@cash, 0) and not 1 <= @due_day <= max_count
    else => false
  }
}

// The shop has this problem, and no earlier one. The tills come first, then the safe, the bag
// sizes, the waits, the deliveries and the deposit limit.
pub spec fn Shop.has_first(self, problem: Problem) -> Bool {
  if any till in @tills { not till.is_valid() } {
    any i, till in @tills {
      till.has_first(problem, i) and every earlier in 0..i { @tills[earlier].is_valid() }
    }
  } else if not is_within(@safe, 0) {
    problem is :bad_safe_count(named) and is_first_outside(@safe, 0, named)
  } else if not is_within(@bag_sizes, 1) {
    problem is :bad_bag_size(named) and is_first_outside(@bag_sizes, 1, named)
  } else if any d: Denomination { not @has_valid_wait(d) } {
    problem is :bad_wait(named)
      and not @has_valid_wait(named)
      and every d: Denomination { d.cents >= named.cents or @has_valid_wait(d) }
  } else if any delivery in @deliveries { not delivery.is_valid() } {
    any i, delivery in @deliveries {
      delivery.has_first(problem, i) and every earlier in 0..i { @deliveries[earlier].is_valid() }
    }
  } else {
    problem is :bad_deposit_limit and not 0 <= @deposit_limit <= max_deposit_limit
  }
}

// Fails with the shop's first problem, if it has one.
pub fn Shop.validate(self) fails Problem {
  claim succeeds == @is_valid()
  claim if fails problem { @has_first(problem) }

  for index, till in @tills { till.validate(index) }
  if first_outside(@safe, 0) is some(denomination) { fail :bad_safe_count(denomination) }
  if first_outside(@bag_sizes, 1) is some(denomination) { fail :bad_bag_size(denomination) }
  for denomination in Denomination.all {
    if not 0 <= @waits[Int(denomination)] <= max_wait { fail :bad_wait(denomination) }
  }

  for index, delivery in @deliveries { delivery.validate(index) }
  if not 0 <= @deposit_limit <= max_deposit_limit { fail :bad_deposit_limit }
}

fn Till.validate(self, till: Size) fails Problem {
  claim succeeds == @is_valid()
  claim if fails problem { @has_first(problem, till) }

  if first_outside(@counted, 0) is some(denomination) {
    fail :bad_till_count(CountAt { till, denomination })
  }

  if first_outside(@floor, 0) is some(denomination) {
    fail :bad_floor(CountAt { till, denomination })
  }

  // With nothing to go by, the till would be emptied and open with no change.
  if @recent_days.is_empty() and @floor.pieces.all(count => count == 0) {
    fail :no_recent_days(till)
  }

  for day, used in @recent_days {
    if first_outside(used, 0) is some(denomination) {
      fail :bad_use(UseAt { till, day, denomination })
    }
  }
}

fn Delivery.validate(self, delivery: Size) fails Problem {
  claim succeeds == @is_valid()
  claim if fails problem { @has_first(problem, delivery) }

  if first_outside(@cash, 0) is some(denomination) {
    fail :bad_delivery_count(DeliveryAt { delivery, denomination })
  }

  if not 1 <= @due_day <= max_count { fail :bad_due_day(delivery) }
}

fn first_outside(cash: Cash, least: Int) -> Denomination? {
  claim (result is none) == is_within(cash, least)
  claim if result is some(denomination) { is_first_outside(cash, least, denomination) }

  Denomination.all.first_where(denomination => not least <= cash.count(denomination) <= max_count)
}

// A till's minimum is enough to get through its busiest recent day again. A till can't give change
// that it doesn't have, so the floor keeps a shortage from wearing the minimum away.
pub fn Till.minimum(self, denomination: Denomination) -> Int {
  claim every day in @recent_days { result >= day.count(denomination) }
  claim result >= @floor.count(denomination)
  claim result == @floor.count(denomination)
    or any day in @recent_days { result == day.count(denomination) }

  var most = @floor.count(denomination)
  for day in @recent_days { most = max(most, day.count(denomination)) }
  most
}

// A caller that sets no wait gets its order by tomorrow's count.
pub fn Shop.wait(self, denomination: Denomination) -> Int { max(@waits[Int(denomination)], 1) }
