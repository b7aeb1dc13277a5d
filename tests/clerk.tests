// Plays a clerk who carries out plans for generated shops, and then checks each drawer.

import random
import ./simulated_shop { Evening, cents, random_day, random_evening, worth }
import /cash { Cash }
import /cashup { Plan }
import /moves { Place }

const first_note = 6

// Returns the tills, the safe and the deposit after the moves, which are made in a shuffled order.
fn carry_out(evening: Evening, plan: Plan, seed: u32) -> List<Cash> {
  var drawers = evening.drawers + [Cash { pieces: [0; 11] }]
  var shuffled = copy plan.moves, rng = random.new(seed)
  rng.shuffle(edit shuffled)

  for move in shuffled {
    from = index_of(move.from, evening.days.size)
    to = index_of(move.to, evening.days.size)
    d = Int(move.denomination)
    if not 0 < move.count <= drawers[from].pieces[d] { panic("the cash isn't there to take") }
    drawers[from].pieces[d] -= move.count
    drawers[to].pieces[d] += move.count
  }

  drawers
}

fn index_of(place: Place, till_count: Int) -> Int {
  match place {
    :till(index) => index
    :safe => till_count
    :deposit => till_count + 1
  }
}

test "following the moves in any order gives the plan's amounts" (seed: u32) {
  evening = random_evening(seed)
  plan = evening.plan()
  expect carry_out(evening, plan, seed)
    == plan.floats.map(float => float.cash) + [plan.safe, plan.deposit]
}

test "the amounts are the ones that README.md describes" (seed: u32) {
  evening = random_evening(seed)
  plan = evening.plan()

  for d in 0..11 {
    busiest = evening.days.map(days => days.map(day => day.pieces[d]).max() else 0)
    minimums = List.filled_by(busiest.size, i => max(evening.floors[i].pieces[d], busiest[i]))
    floats = plan.floats.map(float => float.cash.pieces[d])
    (needed, total) = (minimums.sum(), evening.drawers.sum(cash => cash.pieces[d]))
    bag = evening.bag_sizes.pieces[d]

    for i, minimum in minimums {
      expect plan.floats[i].minimum.pieces[d] == minimum
      if total >= needed {
        expect minimum <= floats[i] <= 2 * minimum
      } else {
        expect i128(minimum) * total / needed <= floats[i] <= minimum
      }

      // While the safe still has some, no drawer within its band is touched.
      counted = evening.drawers[i].pieces[d]
      if plan.safe.pieces[d] > 0 and minimum <= counted <= 2 * minimum {
        expect floats[i] == counted
      }
    }

    wait = evening.wait(d)
    above_reserve = max(total - floats.sum() - needed * wait, 0)
    expect plan.deposit.pieces[d] + plan.held_back.pieces[d]
      == if d < first_note { above_reserve - above_reserve % bag } else { above_reserve }

    // The clerk runs the shop forward through the wait, with every day as busy as it could be.
    var balance = floats.sum() + plan.safe.pieces[d], gap = 0, first_gap_day = 0
    for day in 1..=wait {
      balance -= needed
      if balance < 0 and first_gap_day == 0 { first_gap_day = day }
      gap = max(gap, -balance)
      balance += evening.due_on(d, day)
    }

    expect plan.gap.pieces[d] == gap and plan.first_gap_day[d] == first_gap_day
    expect plan.order.pieces[d] == (max(needed - balance, 0) + bag - 1) / bag * bag
  }
}

test "the deposit is what a clerk would pack, a note or a bag at a time from R200 down" (
  seed: u32,
) {
  evening = random_evening(seed)
  var left = Evening { ..evening, deposit_limit: 0 }.plan().deposit
  var packed = Cash { pieces: [0; 11] }, packed_cents = 0

  if evening.deposit_limit == 0 { swap(edit left, edit packed) }
  for d in reverse 0..11 {
    lot = if d < first_note { evening.bag_sizes.pieces[d] } else { 1 }
    while left.pieces[d] > 0 and packed_cents + lot * cents[d] <= evening.deposit_limit {
      left.pieces[d] -= lot
      packed.pieces[d] += lot
      packed_cents += lot * cents[d]
    }
  }

  plan = evening.plan()
  expect plan.deposit == packed and plan.held_back == left
}

test "a limit changes only the safe, the deposit and the moves, and only if it's exceeded" (
  seed: u32,
) {
  evening = random_evening(seed)
  plan = evening.plan()
  without = Evening { ..evening, deposit_limit: 0 }.plan()
  expect without.held_back == Cash { pieces: [0; 11] }
  if evening.deposit_limit == 0 or worth(without.deposit) <= evening.deposit_limit {
    expect plan == without
  } else {
    expect worth(plan.deposit) <= evening.deposit_limit
    expect plan.floats == without.floats and plan.order == without.order
    expect plan.gap == without.gap and plan.first_gap_day == without.first_gap_day
    expect plan.safe == Cash.filled_by(d => without.safe.count(d) + plan.held_back.count(d))
  }
}

test "counting again after the moves finds nothing more to do, but bank what was held back" (
  seed: u32,
) {
  evening = random_evening(seed)
  plan = evening.plan()
  drawers = plan.floats.map(float => float.cash) + [plan.safe]
  recounted = Evening { ..evening, drawers, deposit_limit: 0 }
  if recounted.has_overfull_drawer() { return }

  again = recounted.plan()
  expect again.deposit == plan.held_back and again.order == plan.order
  expect again.moves.all(move => move.from == :safe and move.to == :deposit)
  expect again.moves.size == plan.held_back.pieces.count(count => count > 0)
}

test "a floor gives the same plan as one more day of that much change" (seed: u32) {
  evening = random_evening(seed)
  days = List.filled_by(evening.days.size, i => evening.days[i] + [evening.floors[i]])
  floors = List.filled(days.size, Cash { pieces: [0; 11] })
  expect Evening { ..evening, days, floors }.plan() == evening.plan()
}

test "deliveries change only the order and the gap, however they're listed" (seed: u32) {
  evening = random_evening(seed)
  plan = evening.plan()
  without = Evening { ..evening, deliveries: [] }.plan()
  expect Plan { ..without, order: plan.order, gap: plan.gap, first_gap_day: plan.first_gap_day }
    == plan
  expect Evening { ..evening, deliveries: evening.deliveries.reversed() }.plan() == plan
}

test "the waits change no minimum and no float" (seed: u32) {
  evening = random_evening(seed)
  expect Evening { ..evening, waits: [0; 11] }.plan().floats == evening.plan().floats
}

test "nothing is ordered twice" (seed: u32) {
  var evening = random_evening(seed), rng = random.new(seed)
  order = evening.plan().order
  evening.send_for(order, edit rng)
  expect evening.plan().order == Cash { pieces: [0; 11] }
}

test "a till only opens short if the gap warned of it, and never after the first wait" (seed: u32) {
  var evening = random_evening(seed), rng = random.new(seed)
  warning = evening.plan()

  for day in 1..=20 {
    if evening.has_overfull_drawer() { return }

    plan = evening.plan()
    for d in 0..11 {
      if plan.floats.any(float => float.cash.pieces[d] < float.minimum.pieces[d]) {
        expect 1 <= warning.first_gap_day[d] <= day <= evening.wait(d)
      }
    }

    wanted = random_day(plan, edit rng)
    evening.send_for(plan.order, edit rng)
    evening.trade_for_a_day(plan, wanted)
  }
}

test "the moves go by source, then destination, then denomination, with no repeats" (seed: u32) {
  evening = random_evening(seed)
  tills = evening.days.size
  keys = evening.plan().moves
    .map(move => (index_of(move.from, tills), index_of(move.to, tills), Int(move.denomination)))
  for i in 1..keys.size { expect keys[i - 1] < keys[i] }
}
