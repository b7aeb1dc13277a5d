// Shows that one plan, which is put together from each denomination's division, keeps the rules in
// rules.stet.

part of cashup

spec fn Plan.has_amounts_of(self, divided: Division, d: Denomination) -> Bool {
  @floats.size == divided.floats.size
    and @floats.size == divided.minimums.size
    and (every i, float in @floats { float.cash.count(d) == divided.floats[i] })
    and (every i, float in @floats { float.minimum.count(d) == divided.minimums[i] })
    and 0 <= @held_back.count(d) <= divided.surplus
    and @safe.count(d) == divided.safe_stock + @held_back.count(d)
    and @deposit.count(d) == divided.surplus - @held_back.count(d)
}

spec fn can_hold_back(divisions: [Division], held_back: Cash) -> Bool {
  divisions.size == denomination_count and every i, divided in divisions {
    divided.changes.tills.size <= max_tills
      and divided.changes.can_be_made()
      and 0 <= held_back.pieces[i] <= divided.changes.deposit
      and divided.changes.safe + held_back.pieces[i] <= Int.max_value()
  }
}

// The divisions and what's held back settle all of the plan but its order and its gap. So
// comparisons.stet can compare two plans by those.
spec fn Plan.is_made_from(self, divisions: [Division]) -> Bool {
  divisions.size == denomination_count
    and (every d: Denomination { @has_amounts_of(divisions[Int(d)], d) })
    and can_hold_back(divisions, @held_back)
    and gather_moves(divisions, @held_back) returns _
    and moves.in_working_order(gather_moves(divisions, @held_back)) returns _
    and @moves == moves.in_working_order(gather_moves(divisions, @held_back))
}

spec fn Plan.has_full_bags(self, shop: Shop, d: Denomination) -> Bool {
  smallest_deposit(shop, d) > 0
    and @deposit.count(d) % smallest_deposit(shop, d) == 0
    and @held_back.count(d) % smallest_deposit(shop, d) == 0
}

proof fn limit_rules_hold(shop: Shop, plan: Plan, d: Denomination, surplus: Cash) {
  require shop.is_valid(), every each: Denomination { plan.surplus(each) == surplus.count(each) }
  require not d.is_coin or surplus.count(d) % shop.bag_sizes.count(d) == 0
  require carrier.is_trimmed(surplus, plan.held_back, shop.bag_sizes, shop.deposit_limit, d)

  claim holds_back_only_what_cannot_go(shop, plan, d)
  claim plan.has_full_bags(shop, d)
}

proof fn amount_rules_hold(shop: Shop, plan: Plan, d: Denomination, divided: Division) {
  require shop.is_valid(), divided.is_right_for(shop, d), plan.has_amounts_of(divided, d)
  require plan.has_full_bags(shop, d)

  claim has_minimums(shop, plan, d)
  claim accounts_for_all(shop, plan, d)
  claim deposits_full_bags(shop, plan, d)
  claim is_fair(plan, d)
  claim serves_tills_first(plan, d)
  claim floats_are_in_bounds(shop, plan, d)
  claim banks_the_surplus(shop, plan, d)
  claim keeps_no_idle_cash(shop, plan, d)

  prove sum_of_minimums(plan, d) == divided.minimums.sum()
}

spec fn Plan.has_outlook(self, ahead: Outlook, d: Denomination) -> Bool {
  @order.count(d) == ahead.order
    and @gap.count(d) == ahead.gap
    and @first_gap_day[Int(d)] == ahead.first_gap_day
}

proof fn outlook_rules_hold(
  shop: Shop,
  plan: Plan,
  d: Denomination,
  divided: Division,
  ahead: Outlook,
) {
  require shop.is_valid(), divided.is_right_for(shop, d), plan.has_amounts_of(divided, d)
  require plan.has_outlook(ahead, d), ahead.has_order_for(shop, d, divided.stock, divided.needed)
  require ahead.has_gap_for(shop, d, divided.stock, divided.needed, shop.wait(d))
  require plan.has_full_bags(shop, d)

  claim orders_enough(shop, plan, d)
  claim recovers_from_a_shortage(shop, plan, d)
  claim reports_the_gap(shop, plan, d)

  amount_rules_hold(shop, plan, d, divided)
  prove sum_of_minimums(plan, d) == divided.needed
  prove kept(plan, d) == divided.stock + plan.held_back.count(d)
  prove wait_for(shop, d) == shop.wait(d)

  // The stock leaves out what's held back, but a shop that has a surplus lacks nothing.
  prove every day: Int { shop.due_before(d, day) >= 0 }
  prove if divided.surplus > 0 { divided.stock >= (shop.wait(d) + 1) * divided.needed }
}

proof fn warning_rule_holds(shop: Shop, plan: Plan, d: Denomination) {
  require shop.is_valid(), is_an_option(shop, plan, d), banks_the_surplus(shop, plan, d)
  require reports_the_gap(shop, plan, d)

  claim warns_the_clerk(plan, d)

  // No delivery serves tomorrow, so its lack is just what the floats and the safe lack.
  prove shop.due_before(d, 1) == 0
  prove has_short_till(plan, d) == (kept(plan, d) < sum_of_minimums(plan, d))

  // A shop that has a surplus keeps the minimums for each day of the wait, so it lacks nothing.
  prove every day: Int { shop.due_before(d, day) >= 0 }
  prove if plan.surplus(d) != 0 {
    every day in 1..=wait_for(shop, d) { lack_on(shop, plan, d, day) <= 0 }
  }
}

proof fn float_rules_hold(shop: Shop, plan: Plan, d: Denomination, divided: Division) {
  require shop.is_valid(), divided.is_right_for(shop, d), plan.has_amounts_of(divided, d)
  require divided.disturbs_little(shop, d)

  claim disturbs_little(shop, plan, d)
  claim uses_the_safe_first(shop, plan, d)

  prove floats_of(plan, d) == divided.floats
  prove minimums_of(plan, d) == divided.minimums
}

proof fn fewest_tills_rule_holds(shop: Shop, plan: Plan, d: Denomination) {
  require shop.is_valid(), is_an_option(shop, plan, d), disturbs_little(shop, plan, d)

  claim changes_fewest_tills(shop, plan, d)

  prove every other: Plan {
    if is_an_option(shop, other, d) {
      tills_changing(shop, plan, d) <= tills_changing(shop, other, d)
    }
  } by {
    is_no_better(shop, plan, other, d)
  }
}

proof fn is_no_better(shop: Shop, plan: Plan, other: Plan, d: Denomination) {
  require shop.is_valid(), is_an_option(shop, plan, d), disturbs_little(shop, plan, d)
  require is_an_option(shop, other, d)

  claim tills_changing(shop, plan, d) <= tills_changing(shop, other, d)

  spec total = in_shop(shop, d)
  spec minimums = minimums_of(plan, d)
  spec tills = float_rules.leeways(shop.counts(d), minimums, total)
  prove minimums_of(other, d) == minimums
  fits_leeways(shop, other, d)
  float_rules.none_change_fewer(
    floats_of(plan, d),
    floats_of(other, d),
    tills,
    total,
    total < minimums.sum(),
  )
  prove tills_changing(shop, plan, d)
    == range_list(0, tills.size).count(i => floats_of(plan, d)[i] != tills[i].counted)
  prove tills_changing(shop, other, d)
    == range_list(0, tills.size).count(i => floats_of(other, d)[i] != tills[i].counted)
}

proof fn fits_leeways(shop: Shop, plan: Plan, d: Denomination) {
  spec total = in_shop(shop, d)
  spec floats = floats_of(plan, d)
  spec tills = float_rules.leeways(shop.counts(d), minimums_of(plan, d), total)

  require shop.is_valid(), is_an_option(shop, plan, d)

  claim tills.size == shop.tills.size
  claim every i, till in tills { till.counted == shop.tills[i].counted.count(d) }
  claim every i, till in tills { till.low <= floats[i] <= till.high }
  claim floats.sum() <= total and (total >= minimums_of(plan, d).sum() or floats.sum() == total)
}

proof fn move_rules_hold(
  shop: Shop,
  plan: Plan,
  d: Denomination,
  divided: Division,
  found: [Move],
) {
  require shop.is_valid(), divided.is_reached(shop, d), plan.has_amounts_of(divided, d)
  require accounts_for_all(shop, plan, d), is_permutation(moves_of(plan.moves, d), found)
  require divided.changes.holding_back(plan.held_back.count(d)).are_made_by(found)

  claim moves_reach_the_plan(shop, plan, d)
  claim never_overdraws(shop, plan, d)
  claim moves_are_few(shop, plan, d)

  spec list = moves_of(plan.moves, d)
  spec changes = divided.changes.holding_back(plan.held_back.count(d))
  reordering_is_harmless(changes, found, list)

  prove every place: Place {
    received(list, place) == max(changes.at(place), 0)
      and sent(list, place) == max(-changes.at(place), 0)
  } by {
    only_gives_or_takes(changes, list, place)
  }

  // So each place gains or loses just the difference between its count and its plan.
  prove every place: Place {
    changes.at(place) == planned_at(plan, place, d) - counted_at(shop, place, d)
  }

  // No place is planned to hold less than nothing, so none gives more than was counted there.
  prove every place: Place {
    planned_at(plan, place, d) >= 0 and counted_at(shop, place, d) >= 0
  }

  prove tills_changing(shop, plan, d) == changes.tills.count(change => change != 0)
}

proof fn reordering_is_harmless(changes: Changes, list: [Move], reordered: [Move]) {
  require changes.are_made_by(list), is_permutation(reordered, list)
  claim changes.are_made_by(reordered)
}

proof fn only_gives_or_takes(changes: Changes, list: [Move], place: Place) {
  require changes.are_made_by(list)
  claim received(list, place) == max(changes.at(place), 0)
  claim sent(list, place) == max(-changes.at(place), 0)
}
