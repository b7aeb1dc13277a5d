// Plays a clerk whose tills close, and who passes them as README.md and cashup.h say to.

import random
import ./simulated_shop { Evening, random_day, random_evening }
import /cashup { Plan }
import /helpers { by_denomination, has_gap, has_no_gap, no_cash, r5s, usual_bags }
import /moves { Move }
import /shop { Delivery }

type Tomorrow = trades | closed_for_now | closed_for_good

// The evening has each till's usual days and its floor. What's passed is what callers are told:
// - A till that will open again is passed with its usual days and its floor, whether or not it
//   trades tomorrow. After a long closing, those are the last days on which it traded.
// - Only a till that's closed for good is passed as one day of zeros and no floor. That empties it,
//   and takes it out of the reserve, the order and the gap.
fn plan_as_told(usual: Evening, tills: [Tomorrow]) -> Plan {
  var passed = copy usual
  for i, till in tills {
    if till == :closed_for_good {
      passed.days[i] = [no_cash]
      passed.floors[i] = no_cash
    }
  }

  passed.plan()
}

// Each till's usual day is 30 R5s, and the wait for those is 3.
fn six_tills(in_each: Int, in_safe: Int) -> Evening {
  Evening {
    drawers: List.filled(6, r5s(in_each)) + [r5s(in_safe)],
    days: List.filled_by(6, _ => [r5s(30)]),
    floors: List.filled(6, no_cash),
    bag_sizes: usual_bags,
    waits: by_denomination([(:r5, 3)]),
  }
}

// The first tills trade, and the last `count` of the six don't.
fn closing(count: Size, how: Tomorrow) -> List<Tomorrow> {
  List.filled_by(6, i => if i < 6 - count { :trades } else { how })
}

test "a shop that's closed tomorrow keeps its change, on that night and the next" {
  var evening = six_tills(in_each: 30, in_safe: 540)
  plan = plan_as_told(evening, closing(6, :closed_for_now))
  expect plan.floats.map(float => float.cash) == List.filled(6, r5s(30)) and plan.safe == r5s(540)
  expect plan.moves.is_empty() and plan.deposit == no_cash and plan.order == no_cash
  expect has_no_gap(plan)

  evening.trade_for_a_day(plan, List.filled(6, no_cash))
  for edit days in evening.days { days.push(no_cash) }
  expect plan_as_told(evening, closing(0, :closed_for_now)) == plan
}

test "a till that's closed for good is emptied, and has no part in the reserve" {
  plan = plan_as_told(six_tills(in_each: 30, in_safe: 540), closing(1, :closed_for_good))
  expect plan.floats.map(float => float.cash) == List.filled(5, r5s(30)) + [no_cash]
  expect plan.safe == r5s(450) and plan.deposit == r5s(120) and plan.order == no_cash
  expect has_no_gap(plan)
}

test "in a shortage, what a till that's closed for good held is shared among the others" {
  evening = Evening {
    drawers: [no_cash, no_cash, r5s(20), no_cash],
    days: [[r5s(30)], [r5s(10)], [r5s(30)]],
    floors: List.filled(3, no_cash),
    bag_sizes: usual_bags,
  }

  plan = plan_as_told(evening, [:trades, :trades, :closed_for_good])
  expect plan.floats.map(float => float.cash) == [r5s(15), r5s(5), no_cash]
  expect plan.moves == [
    Move { from: :till(2), to: :till(0), denomination: :r5, count: 15 },
    Move { from: :till(2), to: :till(1), denomination: :r5, count: 5 },
  ]
  expect plan.order == r5s(60)
  expect has_gap(plan, 20, from_day: 1)
}

test "a till that's closed tomorrow has its share of a shortage, the order and the gap" {
  plan = plan_as_told(six_tills(in_each: 0, in_safe: 150), closing(1, :closed_for_now))
  expect plan.floats.map(float => float.cash) == List.filled(6, r5s(25))
  expect plan.order == r5s(580)
  expect has_gap(plan, 390, from_day: 1)
}

test "no till opens short in ten weeks, with one till or all six closed on every seventh day" {
  closed_count: Size = each(1, 6)
  var evening = six_tills(in_each: 30, in_safe: 540), short_days = List<Int>()

  for day in 1..=70 {
    tills = closing(if day % 7 == 0 { closed_count } else { 0 }, :closed_for_now)
    plan = plan_as_told(evening, tills)
    wanted = tills.map(till => if till == :trades { r5s(30) } else { no_cash })
    for i, float in plan.floats {
      if float.cash.count(:r5) < wanted[i].count(:r5) { short_days.push_unique(day) }
    }

    evening.deliveries.push(Delivery { cash: plan.order, due_day: 3 })
    evening.trade_for_a_day(plan, wanted)
  }

  expect short_days == []
}

// A closing lasts for a day or for weeks, and now and then the whole shop closes.
fn open_and_close(edit tills: List<Tomorrow>, spell: Int, edit rng: random.Rng) {
  is_holiday = rng.below(10) == 0
  for edit till in tills {
    if till == :closed_for_good or rng.below(200) == 0 {
      till = :closed_for_good
    } else if is_holiday {
      till = :closed_for_now
    } else if rng.below(spell) == 0 {
      till = if till == :trades { :closed_for_now } else { :trades }
    }
  }
}

test "no till opens short after the first wait, whichever tills close, and on whichever days" (
  seed: u32,
) {
  var evening = random_evening(seed), rng = random.new(seed)
  var tills = List.filled(evening.days.size, Tomorrow.trades)
  spell = [2, 5, 20][rng.below(3)]

  // Some shops keep only each till's last few days of trading, so that its minimums can fall.
  days_kept = [3, 7, 50][rng.below(3)]

  for day in 1..=40 {
    if evening.has_overfull_drawer() { return }

    open_and_close(edit tills, spell, edit rng)
    plan = plan_as_told(evening, tills)

    // What a till needs comes from its usual days and its floor, however it was passed.
    usual = evening.plan()
    var wanted = random_day(usual, edit rng)
    for i, till in tills {
      if till == :trades {
        for d, minimum in usual.floats[i].minimum.pieces {
          expect day <= evening.wait(d) or plan.floats[i].cash.pieces[d] >= minimum
        }

        evening.days[i].push(wanted[i])
        if evening.days[i].size > days_kept { _ = evening.days[i].remove(0) }
      } else {
        wanted[i] = no_cash
      }
    }

    evening.send_for(plan.order, edit rng)
    evening.trade_for_a_day(plan, wanted)
  }
}
