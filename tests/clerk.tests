// Plays a clerk who carries out plans for generated shops, and then checks each drawer.

import random
import /cash { Cash }
import /cashup { Plan }
import /moves { Place }
import /shop { Delivery, Shop, Till }

const first_note = 6
const cents = [10, 20, 50, 100, 200, 500, 1_000, 2_000, 5_000, 10_000, 20_000]

// A shop's numbers, in a form that owns its recent days. The last drawer is the safe.
pub data Evening {
  drawers: List<Cash>,
  days: List<List<Cash>>,
  floors: List<Cash>,
  bag_sizes: Cash,
  waits: [Int; 11] = [0; 11],
  deliveries: List<Delivery> = [],
  deposit_limit: Int = 0,
}

pub fn Evening.wait(self, d: Int) -> Int {
  if @waits[d] == 0 { 1 } else { @waits[d] }
}

fn Evening.due_on(self, d: Int, day: Int) -> Int {
  @deliveries.filter(delivery => delivery.due_day == day).sum(delivery => delivery.cash.pieces[d])
}

pub fn Evening.plan(self) -> Plan {
  tills = List.filled_by(@days.size, i => Till {
    counted: @drawers[i],
    recent_days: @days[i],
    floor: @floors[i],
  })

  cashup.plan(Shop {
    tills,
    safe: @drawers[@days.size],
    bag_sizes: @bag_sizes,
    waits: @waits,
    deliveries: @deliveries,
    deposit_limit: @deposit_limit,
  })
}

fn worth(amount: Cash) -> Int { List.filled_by(11, d => amount.pieces[d] * cents[d]).sum() }

fn random_cash(edit rng: random.Rng, least: Int, most: Int) -> Cash {
  var cash = Cash { pieces: [least; 11] }
  for edit count in cash.pieces { count += rng.below(most - least + 1) }
  cash
}

// A small scale makes ties and zeros common, and the largest reaches the limit on a count.
pub fn random_evening(seed: u32) -> Evening {
  var rng = random.new(seed)
  scale = [1, 4, 300, 1_000_000_000][rng.below(4)]
  till_count = rng.below(9)

  bag_sizes = random_cash(edit rng, 1, scale)
  var evening = Evening { drawers: [], days: [], floors: [], bag_sizes }
  for _ in 0..=till_count { evening.drawers.push(random_cash(edit rng, 0, scale)) }

  // Half of the shops have no floors. In the rest, some tills are new, and have only a floor.
  has_floors = rng.below(2) == 0
  for _ in 0..till_count {
    highest_floor = if has_floors { scale / (1 + rng.below(4)) } else { 0 }
    floor = random_cash(edit rng, 0, highest_floor)
    is_new = floor.pieces.sum() > 0 and rng.below(4) == 0

    var days = List<Cash>()
    busiest = scale / (1 + rng.below(4))
    day_count = if is_new { 0 } else { 1 + rng.below(3) }
    for _ in 0..day_count { days.push(random_cash(edit rng, 0, busiest)) }
    evening.days.push(days)
    evening.floors.push(floor)
  }

  // Two shops in three have waits, and two in three have deliveries, of which some are due too
  // late.
  if rng.below(3) > 0 { evening.waits = random_cash(edit rng, 0, 7).pieces }
  delivery_count = if rng.below(3) > 0 { 1 + rng.below(12) } else { 0 }
  for _ in 0..delivery_count {
    evening.deliveries.push(Delivery {
      cash: random_cash(edit rng, 0, scale),
      due_day: 1 + rng.below(9),
    })
  }

  // Half of the shops have a limit, which is near their whole deposit's worth or anywhere below it.
  if rng.below(2) == 0 {
    whole = worth(evening.plan().deposit)
    limit = if rng.below(4) == 0 { whole - 1 + rng.below(3) } else { rng.below(whole + 1) }
    evening.deposit_limit = if 1 <= limit <= 1_000_000_000 {
      limit
    } else {
      1 + rng.below(1_000_000_000)
    }
  }

  evening
}

// Returns the tills, the safe and the deposit after the moves, which are made in a shuffled order.
fn carry_out(evening: Evening, plan: Plan, seed: u32) -> List<Cash> {
  var drawers = evening.drawers + [Cash { pieces: [0; 11] }]
  var shuffled = copy plan.moves, rng = random.new(seed)
  rng.shuffle(edit shuffled)

  for move in shuffled {
    from = index_of(move.from, evening.days.size)
    to = index_of(move.to, evening.days.size)
    d = Int(move.denomination)
    if not 0 < move.count <= drawers[from].pieces[d] { panic("the cash isn't there to take") }
    drawers[from].pieces[d] -= move.count
    drawers[to].pieces[d] += move.count
  }

  drawers
}

fn index_of(place: Place, till_count: Int) -> Int {
  match place {
    :till(index) => index
    :safe => till_count
    :deposit => till_count + 1
  }
}

test "following the moves in any order gives the plan's amounts" (seed: u32) {
  evening = random_evening(seed)
  plan = evening.plan()
  expect carry_out(evening, plan, seed)
    == plan.floats.map(float => float.cash) + [plan.safe, plan.deposit]
}

test "the amounts are the ones that README.md describes" (seed: u32) {
  evening = random_evening(seed)
  plan = evening.plan()

  for d in 0..11 {
    busiest = evening.days.map(days => days.map(day => day.pieces[d]).max() else 0)
    minimums = List.filled_by(busiest.size, i => max(evening.floors[i].pieces[d], busiest[i]))
    floats = plan.floats.map(float => float.cash.pieces[d])
    (needed, total) = (minimums.sum(), evening.drawers.sum(cash => cash.pieces[d]))
    bag = evening.bag_sizes.pieces[d]

    for i, minimum in minimums {
      expect plan.floats[i].minimum.pieces[d] == minimum
      if total >= needed {
        expect minimum <= floats[i] <= 2 * minimum
      } else {
        expect i128(minimum) * total / needed <= floats[i] <= minimum
      }

      // While the safe still has some, no drawer within its band is touched.
      counted = evening.drawers[i].pieces[d]
      if plan.safe.pieces[d] > 0 and minimum <= counted <= 2 * minimum {
        expect floats[i] == counted
      }
    }

    wait = evening.wait(d)
    above_reserve = max(total - floats.sum() - needed * wait, 0)
    expect plan.deposit.pieces[d] + plan.held_back.pieces[d]
      == if d < first_note { above_reserve - above_reserve % bag } else { above_reserve }

    // The clerk runs the shop forward through the wait, with every day as busy as it could be.
    var balance = floats.sum() + plan.safe.pieces[d], gap = 0, first_gap_day = 0
    for day in 1..=wait {
      balance -= needed
      if balance < 0 and first_gap_day == 0 { first_gap_day = day }
      gap = max(gap, -balance)
      balance += evening.due_on(d, day)
    }

    expect plan.gap.pieces[d] == gap and plan.first_gap_day[d] == first_gap_day
    expect plan.order.pieces[d] == (max(needed - balance, 0) + bag - 1) / bag * bag
  }
}

test "the deposit is what a clerk would pack, a note or a bag at a time from R200 down" (
  seed: u32,
) {
  evening = random_evening(seed)
  var left = Evening { ..evening, deposit_limit: 0 }.plan().deposit
  var packed = Cash { pieces: [0; 11] }, packed_cents = 0

  if evening.deposit_limit == 0 { swap(edit left, edit packed) }
  for d in reverse 0..11 {
    lot = if d < first_note { evening.bag_sizes.pieces[d] } else { 1 }
    while left.pieces[d] > 0 and packed_cents + lot * cents[d] <= evening.deposit_limit {
      left.pieces[d] -= lot
      packed.pieces[d] += lot
      packed_cents += lot * cents[d]
    }
  }

  plan = evening.plan()
  expect plan.deposit == packed and plan.held_back == left
}

test "a limit changes only the safe, the deposit and the moves, and only if it's exceeded" (
  seed: u32,
) {
  evening = random_evening(seed)
  plan = evening.plan()
  without = Evening { ..evening, deposit_limit: 0 }.plan()
  expect without.held_back == Cash { pieces: [0; 11] }
  if evening.deposit_limit == 0 or worth(without.deposit) <= evening.deposit_limit {
    expect plan == without
  } else {
    expect worth(plan.deposit) <= evening.deposit_limit
    expect plan.floats == without.floats and plan.order == without.order
    expect plan.gap == without.gap and plan.first_gap_day == without.first_gap_day
    expect plan.safe == Cash.filled_by(d => without.safe.count(d) + plan.held_back.count(d))
  }
}

test "counting again after the moves finds nothing more to do, but bank what was held back" (
  seed: u32,
) {
  evening = random_evening(seed)
  plan = evening.plan()
  drawers = plan.floats.map(float => float.cash) + [plan.safe]

  // At the largest scale, a drawer can end up with more than a caller may pass in.
  if drawers.any(drawer => drawer.pieces.any(count => count > cash.max_count)) { return }

  again = Evening { ..evening, drawers, deposit_limit: 0 }.plan()
  expect again.deposit == plan.held_back and again.order == plan.order
  expect again.moves.all(move => move.from == :safe and move.to == :deposit)
  expect again.moves.size == plan.held_back.pieces.count(count => count > 0)
}

test "a floor gives the same plan as one more day of that much change" (seed: u32) {
  evening = random_evening(seed)
  days = List.filled_by(evening.days.size, i => evening.days[i] + [evening.floors[i]])
  floors = List.filled(days.size, Cash { pieces: [0; 11] })
  expect Evening { ..evening, days, floors }.plan() == evening.plan()
}

test "deliveries change only the order and the gap, however they're listed" (seed: u32) {
  evening = random_evening(seed)
  plan = evening.plan()
  without = Evening { ..evening, deliveries: [] }.plan()
  expect Plan { ..without, order: plan.order, gap: plan.gap, first_gap_day: plan.first_gap_day }
    == plan
  expect Evening { ..evening, deliveries: evening.deliveries.reversed() }.plan() == plan
}

test "the waits change no minimum and no float" (seed: u32) {
  evening = random_evening(seed)
  expect Evening { ..evening, waits: [0; 11] }.plan().floats == evening.plan().floats
}

// Lists an order as deliveries, each due on some day within its denomination's wait.
pub fn Evening.send_for(edit self, order: Cash, edit rng: random.Rng) {
  for d, ordered in order.pieces {
    var left = ordered
    while left > 0 {
      var part = Cash { pieces: [0; 11] }
      part.pieces[d] = min(left, cash.max_count)
      left -= part.pieces[d]
      @deliveries.push(Delivery { cash: part, due_day: 1 + rng.below(@wait(d)) })
    }
  }
}

test "nothing is ordered twice" (seed: u32) {
  var evening = random_evening(seed), rng = random.new(seed)
  order = evening.plan().order
  evening.send_for(order, edit rng)
  expect evening.plan().order == Cash { pieces: [0; 11] }
}

// Returns the change that each till is asked for, on a day that's no busier than its minimums.
pub fn random_day(plan: Plan, edit rng: random.Rng) -> List<Cash> {
  var wanted = plan.floats.map(float => float.minimum)
  for edit till in wanted {
    for edit count in till.pieces {
      if rng.below(2) != 0 { count = rng.below(count + 1) }
    }
  }

  wanted
}

// Carries out the plan, and trades until the next closing. The tills give what they can of the
// change that's wanted, and take in none.
pub fn Evening.trade_for_a_day(edit self, plan: Plan, wanted: [Cash]) {
  @drawers = plan.floats.map(float => float.cash) + [plan.safe]
  for i, float in plan.floats {
    for d, count in float.cash.pieces { @drawers[i].pieces[d] -= min(wanted[i].pieces[d], count) }
  }

  // The deliveries are carried from night to night as README.md says.
  for d in 0..11 { @drawers[plan.floats.size].pieces[d] += @due_on(d, 1) }
  @deliveries.retain(delivery => delivery.due_day > 1)
  for edit delivery in @deliveries { delivery.due_day -= 1 }
}

test "a till only opens short if the gap warned of it, and never after the first wait" (seed: u32) {
  var evening = random_evening(seed), rng = random.new(seed)
  warning = evening.plan()

  for day in 1..=20 {
    // At the largest scale, a drawer can end up with more than a caller may pass in.
    if evening.drawers.any(drawer => drawer.pieces.any(count => count > cash.max_count)) { return }

    plan = evening.plan()
    for d in 0..11 {
      if plan.floats.any(float => float.cash.pieces[d] < float.minimum.pieces[d]) {
        expect 1 <= warning.first_gap_day[d] <= day <= evening.wait(d)
      }
    }

    wanted = random_day(plan, edit rng)
    evening.send_for(plan.order, edit rng)
    evening.trade_for_a_day(plan, wanted)
  }
}

test "the moves go by source, then destination, then denomination, with no repeats" (seed: u32) {
  evening = random_evening(seed)
  tills = evening.days.size
  keys = evening.plan().moves
    .map(move => (index_of(move.from, tills), index_of(move.to, tills), Int(move.denomination)))
  for i in 1..keys.size { expect keys[i - 1] < keys[i] }
}
