// A shop that tests can generate, plan for and run from night to night. It has no tests of its own.
// It shares none of the library's arithmetic, so that a slip there can't change the tests too.

import random
import /cash { Cash }
import /cashup { Plan }
import /shop { Delivery, Shop, Till }

pub const cents = [10, 20, 50, 100, 200, 500, 1_000, 2_000, 5_000, 10_000, 20_000]

// A shop's numbers, in a form that owns its recent days. The last drawer is the safe.
pub data Evening {
  drawers: List<Cash>,
  days: List<List<Cash>>,
  floors: List<Cash>,
  bag_sizes: Cash,
  waits: [Int; 11] = [0; 11],
  deliveries: List<Delivery> = [],
  deposit_limit: Int = 0,
}

pub fn Evening.wait(self, d: Int) -> Int {
  if @waits[d] == 0 { 1 } else { @waits[d] }
}

pub fn Evening.due_on(self, d: Int, day: Int) -> Int {
  @deliveries.filter(delivery => delivery.due_day == day).sum(delivery => delivery.cash.pieces[d])
}

// At the largest scale, a drawer can end up with more than a caller may pass in.
pub fn Evening.has_overfull_drawer(self) -> Bool {
  @drawers.any(drawer => drawer.pieces.any(count => count > cash.max_count))
}

pub fn Evening.plan(self) -> Plan {
  tills = List.filled_by(@days.size, i => Till {
    counted: @drawers[i],
    recent_days: @days[i],
    floor: @floors[i],
  })

  cashup.plan(Shop {
    tills,
    safe: @drawers[@days.size],
    bag_sizes: @bag_sizes,
    waits: @waits,
    deliveries: @deliveries,
    deposit_limit: @deposit_limit,
  })
}

pub fn worth(amount: Cash) -> Int { List.filled_by(11, d => amount.pieces[d] * cents[d]).sum() }

fn random_cash(edit rng: random.Rng, least: Int, most: Int) -> Cash {
  var cash = Cash { pieces: [least; 11] }
  for edit count in cash.pieces { count += rng.below(most - least + 1) }
  cash
}

// A small scale makes ties and zeros common, and the largest reaches the limit on a count.
pub fn random_evening(seed: u32) -> Evening {
  var rng = random.new(seed)
  scale = [1, 4, 300, 1_000_000_000][rng.below(4)]
  till_count = rng.below(9)

  bag_sizes = random_cash(edit rng, 1, scale)
  var evening = Evening { drawers: [], days: [], floors: [], bag_sizes }
  for _ in 0..=till_count { evening.drawers.push(random_cash(edit rng, 0, scale)) }

  // Half of the shops have no floors. In the rest, some tills are new, and have only a floor.
  has_floors = rng.below(2) == 0
  for _ in 0..till_count {
    highest_floor = if has_floors { scale / (1 + rng.below(4)) } else { 0 }
    floor = random_cash(edit rng, 0, highest_floor)
    is_new = floor.pieces.sum() > 0 and rng.below(4) == 0

    var days = List<Cash>()
    busiest = scale / (1 + rng.below(4))
    day_count = if is_new { 0 } else { 1 + rng.below(3) }
    for _ in 0..day_count { days.push(random_cash(edit rng, 0, busiest)) }
    evening.days.push(days)
    evening.floors.push(floor)
  }

  // Two shops in three have waits, and two in three have deliveries, of which some are due too
  // late.
  if rng.below(3) > 0 { evening.waits = random_cash(edit rng, 0, 7).pieces }
  delivery_count = if rng.below(3) > 0 { 1 + rng.below(12) } else { 0 }
  for _ in 0..delivery_count {
    evening.deliveries.push(Delivery {
      cash: random_cash(edit rng, 0, scale),
      due_day: 1 + rng.below(9),
    })
  }

  // Half of the shops have a limit, which is near their whole deposit's worth or anywhere below it.
  if rng.below(2) == 0 {
    whole = worth(evening.plan().deposit)
    limit = if rng.below(4) == 0 { whole - 1 + rng.below(3) } else { rng.below(whole + 1) }
    evening.deposit_limit = if 1 <= limit <= 1_000_000_000 {
      limit
    } else {
      1 + rng.below(1_000_000_000)
    }
  }

  evening
}

// Lists an order as deliveries, each due on some day within its denomination's wait.
pub fn Evening.send_for(edit self, order: Cash, edit rng: random.Rng) {
  for d, ordered in order.pieces {
    var left = ordered
    while left > 0 {
      var part = Cash { pieces: [0; 11] }
      part.pieces[d] = min(left, cash.max_count)
      left -= part.pieces[d]
      @deliveries.push(Delivery { cash: part, due_day: 1 + rng.below(@wait(d)) })
    }
  }
}

// Returns the change that each till is asked for, on a day that's no busier than its minimums.
pub fn random_day(plan: Plan, edit rng: random.Rng) -> List<Cash> {
  var wanted = plan.floats.map(float => float.minimum)
  for edit till in wanted {
    for edit count in till.pieces {
      if rng.below(2) != 0 { count = rng.below(count + 1) }
    }
  }

  wanted
}

// Carries out the plan, and trades until the next closing. The tills give what they can of the
// change that's wanted, and take in none.
pub fn Evening.trade_for_a_day(edit self, plan: Plan, wanted: [Cash]) {
  @drawers = plan.floats.map(float => float.cash) + [plan.safe]
  for i, float in plan.floats {
    for d, count in float.cash.pieces { @drawers[i].pieces[d] -= min(wanted[i].pieces[d], count) }
  }

  // The deliveries are carried from night to night as README.md says.
  for d in 0..11 { @drawers[plan.floats.size].pieces[d] += @due_on(d, 1) }
  @deliveries.retain(delivery => delivery.due_day > 1)
  for edit delivery in @deliveries { delivery.due_day -= 1 }
}
