// The rules in NOTES.md, each stated for one denomination in terms of what the caller passes and
// gets back. `plan` claims them all.

part of cashup

// The other claims take their limits from the code, so they'd still hold if a slip lowered one and
// turned good shops away. These are the limits that README.md promises.
claim max_count == 1_000_000_000 and max_tills == 1_000_000_000
claim max_deliveries == 1_000_000_000 and shop.max_wait == 7
claim shop.max_deposit_limit == 1_000_000_000

spec fn keeps_the_rules(shop: Shop, plan: Plan, d: Denomination) -> Bool {
  has_minimums(shop, plan, d)
    and accounts_for_all(shop, plan, d)
    and deposits_full_bags(shop, plan, d)
    and is_fair(plan, d)
    and serves_tills_first(plan, d)
    and moves_reach_the_plan(shop, plan, d)
    and never_overdraws(shop, plan, d)
    and moves_are_few(shop, plan, d)
    and orders_enough(shop, plan, d)
    and floats_are_in_bounds(shop, plan, d)
    and banks_the_surplus(shop, plan, d)
    and keeps_no_idle_cash(shop, plan, d)
    and recovers_from_a_shortage(shop, plan, d)
    and disturbs_little(shop, plan, d)
    and uses_the_safe_first(shop, plan, d)
    and changes_fewest_tills(shop, plan, d)
    and reports_the_gap(shop, plan, d)
    and warns_the_clerk(plan, d)
    and holds_back_only_what_cannot_go(shop, plan, d)
}

// ---- Terms that are used throughout ----

// The largest coin is the R5. This doesn't use the table's `is_coin`, as the code does, so that a
// slip there can't change the rules too.
spec fn is_a_coin(d: Denomination) -> Bool { d.cents <= 500 }

spec fn smallest_deposit(shop: Shop, d: Denomination) -> Int {
  if is_a_coin(d) { shop.bag_sizes.count(d) } else { 1 }
}

// All that was counted tonight.
spec fn in_shop(shop: Shop, d: Denomination) -> Int {
  shop.safe.count(d) + shop.tills.sum(till => till.counted.count(d))
}

spec fn sum_of_minimums(plan: Plan, d: Denomination) -> Int {
  plan.floats.sum(float => float.minimum.count(d))
}

spec fn wait_for(shop: Shop, d: Denomination) -> Int {
  if shop.waits[Int(d)] == 0 { 1 } else { shop.waits[Int(d)] }
}

spec fn due_within_the_wait(shop: Shop, d: Denomination) -> Int {
  shop.due_before(d, wait_for(shop, d) + 1)
}

// All that stays in the shop tonight, including what's held back.
spec fn kept(plan: Plan, d: Denomination) -> Int {
  plan.floats.sum(float => float.cash.count(d)) + plan.safe.count(d)
}

// What we'd deposit with no limit.
spec fn Plan.surplus(self, d: Denomination) -> Int { @deposit.count(d) + @held_back.count(d) }

spec fn has_short_till(plan: Plan, d: Denomination) -> Bool {
  any float in plan.floats { float.cash.count(d) < float.minimum.count(d) }
}

// ---- The rules ----

// The minimum that the plan reports, and that the other rules use, is the larger of the floor and
// the busiest recent day's use.
spec fn has_minimums(shop: Shop, plan: Plan, d: Denomination) -> Bool {
  every i, till in shop.tills {
    minimum = plan.floats[i].minimum.count(d)
    floor = till.floor.count(d)
    floor <= minimum
      and (every day in till.recent_days { day.count(d) <= minimum })
      and (floor == minimum or any day in till.recent_days { day.count(d) == minimum })
  }
}

// Rule 1.
spec fn accounts_for_all(shop: Shop, plan: Plan, d: Denomination) -> Bool {
  kept(plan, d) + plan.deposit.count(d) == in_shop(shop, d)
    and plan.safe.count(d) >= 0
    and plan.deposit.count(d) >= 0
    and every float in plan.floats { float.cash.count(d) >= 0 }
}

// Rule 2.
spec fn deposits_full_bags(shop: Shop, plan: Plan, d: Denomination) -> Bool {
  not is_a_coin(d) or plan.deposit.count(d) % shop.bag_sizes.count(d) == 0
}

// Rule 3.
spec fn is_fair(plan: Plan, d: Denomination) -> Bool {
  not has_short_till(plan, d)
    or every float in plan.floats { float.cash.count(d) <= float.minimum.count(d) }
}

// Rule 4.
spec fn serves_tills_first(plan: Plan, d: Denomination) -> Bool {
  not has_short_till(plan, d) or (plan.safe.count(d) == 0 and plan.deposit.count(d) == 0)
}

spec fn moves_of(all: [Move], d: Denomination) -> List<Move> {
  all.filter(move => move.denomination == d)
}

spec fn sent(list: [Move], place: Place) -> Int {
  list.sum(move => if move.from == place { move.count } else { 0 })
}

spec fn received(list: [Move], place: Place) -> Int {
  list.sum(move => if move.to == place { move.count } else { 0 })
}

spec fn counted_at(shop: Shop, place: Place, d: Denomination) -> Int {
  match place {
    :till(i) => if i < shop.tills.size { shop.tills[i].counted.count(d) } else { 0 }
    :safe => shop.safe.count(d)
    :deposit => 0
  }
}

spec fn planned_at(plan: Plan, place: Place, d: Denomination) -> Int {
  match place {
    :till(i) => if i < plan.floats.size { plan.floats[i].cash.count(d) } else { 0 }
    :safe => plan.safe.count(d)
    :deposit => plan.deposit.count(d)
  }
}

// Rule 5.
spec fn moves_reach_the_plan(shop: Shop, plan: Plan, d: Denomination) -> Bool {
  list = moves_of(plan.moves, d)
  every place: Place {
    counted_at(shop, place, d) - sent(list, place) + received(list, place)
      == planned_at(plan, place, d)
  }
}

// Rule 5. All that leaves a place was counted there, so no move has to wait for another.
spec fn never_overdraws(shop: Shop, plan: Plan, d: Denomination) -> Bool {
  list = moves_of(plan.moves, d)
  (every move in list { move.count > 0 })
    and every place: Place { sent(list, place) <= counted_at(shop, place, d) }
}

spec fn tills_changing(shop: Shop, plan: Plan, d: Denomination) -> Int {
  range_list(0, shop.tills.size)
    .count(i => plan.floats[i].cash.count(d) != shop.tills[i].counted.count(d))
}

// Rule 6. No place both gives and receives, so nothing is moved twice.
spec fn moves_are_few(shop: Shop, plan: Plan, d: Denomination) -> Bool {
  list = moves_of(plan.moves, d)
  changing = tills_changing(shop, plan, d)
    + (if plan.safe.count(d) != shop.safe.count(d) { 1 } else { 0 })
    + (if plan.deposit.count(d) != 0 { 1 } else { 0 })
  (every place: Place { sent(list, place) == 0 or received(list, place) == 0 })
    and (list.size == 0 or list.size < changing)
}

// Rule 7. With the deliveries and the order, the shop has the minimums for each day of the wait,
// and for the day after.
spec fn orders_enough(shop: Shop, plan: Plan, d: Denomination) -> Bool {
  order = plan.order.count(d)
  expected = kept(plan, d) + due_within_the_wait(shop, d)
  wanted = (wait_for(shop, d) + 1) * sum_of_minimums(plan, d)
  order >= 0
    and order % shop.bag_sizes.count(d) == 0
    and expected + order >= wanted
    and (order == 0 or plan.surplus(d) == 0)
    and (order == 0 or expected + order - shop.bag_sizes.count(d) < wanted)
}

// Rule 8. In a shortage, a till is less than one piece below its exact share.
spec fn floats_are_in_bounds(shop: Shop, plan: Plan, d: Denomination) -> Bool {
  total = in_shop(shop, d)
  needed = sum_of_minimums(plan, d)
  every float in plan.floats {
    pieces = float.cash.count(d)
    minimum = float.minimum.count(d)
    if total >= needed {
      minimum <= pieces <= 2 * minimum
    } else {
      pieces <= minimum and (pieces + 1) * needed > minimum * total
    }
  }
}

// Rule 9. Above its reserve and what's held back, the safe has too little to bank: no note, and
// less than a bag of coins.
spec fn banks_the_surplus(shop: Shop, plan: Plan, d: Denomination) -> Bool {
  reserve = wait_for(shop, d) * sum_of_minimums(plan, d)
  held = plan.held_back.count(d)
  held >= 0
    and held % smallest_deposit(shop, d) == 0
    and (plan.surplus(d) == 0 or plan.safe.count(d) >= reserve + held)
    and plan.safe.count(d) < reserve + held + smallest_deposit(shop, d)
}

// What a robbery could take, besides what's held back. A note that no till has a minimum of, as
// with the R200, all goes to the bank, and the shop never keeps more of any note than the minimums
// times two more than the wait.
spec fn keeps_no_idle_cash(shop: Shop, plan: Plan, d: Denomination) -> Bool {
  most = (wait_for(shop, d) + 2) * sum_of_minimums(plan, d)
  is_a_coin(d) or in_shop(shop, d) - plan.deposit.count(d) <= most + plan.held_back.count(d)
}

// What a long shortage could do. However little change the tills gave, none opens below its floor
// while there's some in the safe or the deposit, and the order and the deliveries due within
// the wait bring the shop to the floors times one more than the wait.
spec fn recovers_from_a_shortage(shop: Shop, plan: Plan, d: Denomination) -> Bool {
  once_delivered =
    in_shop(shop, d) - plan.deposit.count(d) + plan.order.count(d) + due_within_the_wait(shop, d)
  once_delivered >= (wait_for(shop, d) + 1) * shop.tills.sum(till => till.floor.count(d))
    and (plan.safe.count(d) + plan.deposit.count(d) == 0
      or every i, till in shop.tills { plan.floats[i].cash.count(d) >= till.floor.count(d) })
}

spec fn floats_of(plan: Plan, d: Denomination) -> List<Int> {
  plan.floats.map(float => float.cash.count(d))
}

spec fn minimums_of(plan: Plan, d: Denomination) -> List<Int> {
  plan.floats.map(float => float.minimum.count(d))
}

// Rule 10, which float_rules.stet spells out.
spec fn disturbs_little(shop: Shop, plan: Plan, d: Denomination) -> Bool {
  float_rules.disturb_little(
    floats_of(plan, d),
    shop.counts(d),
    minimums_of(plan, d),
    in_shop(shop, d),
  )
}

// Rule 10. The clerk never opens a drawer that was fine as it was, or moves a piece more than a
// drawer needs, while there's some to be had from the safe or the deposit.
spec fn uses_the_safe_first(shop: Shop, plan: Plan, d: Denomination) -> Bool {
  plan.safe.count(d) + plan.deposit.count(d) == 0 or every i, till in shop.tills {
    counted = till.counted.count(d)
    pieces = plan.floats[i].cash.count(d)
    minimum = plan.floats[i].minimum.count(d)
    pieces
      == if counted < minimum {
        minimum
      } else if counted > 2 * minimum {
        2 * minimum
      } else {
        counted
      }
  }
}

// A plan that could have been made instead, since its amounts keep rules 1, 4 and 8.
spec fn is_an_option(shop: Shop, plan: Plan, d: Denomination) -> Bool {
  plan.floats.size == shop.tills.size
    and has_minimums(shop, plan, d)
    and accounts_for_all(shop, plan, d)
    and serves_tills_first(plan, d)
    and floats_are_in_bounds(shop, plan, d)
}

// Rule 11.
spec fn changes_fewest_tills(shop: Shop, plan: Plan, d: Denomination) -> Bool {
  opaque

  every other: Plan {
    not is_an_option(shop, other, d)
      or tills_changing(shop, plan, d) <= tills_changing(shop, other, d)
  }
}

spec fn lack_on(shop: Shop, plan: Plan, d: Denomination, day: Int) -> Int {
  day * sum_of_minimums(plan, d) - (kept(plan, d) + shop.due_before(d, day))
}

// Rule 13.
spec fn reports_the_gap(shop: Shop, plan: Plan, d: Denomination) -> Bool {
  wait = wait_for(shop, d)
  gap = plan.gap.count(d)
  first = plan.first_gap_day[Int(d)]
  if every day in 1..=wait { lack_on(shop, plan, d, day) <= 0 } {
    gap == 0 and first == 0
  } else {
    (every day in 1..=wait { lack_on(shop, plan, d, day) <= gap })
      and (any day in 1..=wait { lack_on(shop, plan, d, day) == gap })
      and 1 <= first <= wait
      and lack_on(shop, plan, d, first) > 0
      and every day in 1..first { lack_on(shop, plan, d, day) <= 0 }
  }
}

// What a wrong warning could do. There's a gap from tomorrow just when some till opens short, and
// the clerk is never sent to fetch what's going to the bank or being held back.
spec fn warns_the_clerk(plan: Plan, d: Denomination) -> Bool {
  has_short_till(plan, d) == (plan.gap.count(d) > 0 and plan.first_gap_day[Int(d)] == 1)
    and (plan.gap.count(d) == 0 or plan.surplus(d) == 0)
}

// Rule 9.
spec fn is_insured(shop: Shop, plan: Plan) -> Bool {
  shop.deposit_limit == 0 or plan.deposit.worth() <= shop.deposit_limit
}

// Rule 9. One more note or bag would be over the limit, even with none of the smaller ones.
spec fn holds_back_only_what_cannot_go(shop: Shop, plan: Plan, d: Denomination) -> Bool {
  opaque

  with_one_more = plan.deposit.worth_from(Int(d)) + smallest_deposit(shop, d) * d.cents
  plan.held_back.count(d) == 0 or 0 < shop.deposit_limit < with_one_more
}
