// The rules in NOTES.md, each stated for one denomination in terms of what the caller passes and
// gets back. `plan` claims them all.

part of cashup

spec fn keeps_the_rules(shop: Shop, plan: Plan, d: Denomination) -> Bool {
  has_minimums(shop, plan, d)
    and accounts_for_all(shop, plan, d)
    and deposits_full_bags(shop, plan, d)
    and is_fair(plan, d)
    and serves_tills_first(plan, d)
    and orders_enough(shop, plan, d)
}

// The minimum that the plan reports, and that the other rules use, is the busiest recent day's use.
spec fn has_minimums(shop: Shop, plan: Plan, d: Denomination) -> Bool {
  every i, till in shop.tills {
    minimum = plan.floats[i].minimum.count(d)
    (every day in till.recent_days { day.count(d) <= minimum })
      and (any day in till.recent_days { day.count(d) == minimum })
  }
}

// Rule 1.
spec fn accounts_for_all(shop: Shop, plan: Plan, d: Denomination) -> Bool {
  counted = shop.tills.sum(till => till.counted.count(d)) + shop.safe.count(d)
  placed =
    plan.floats.sum(float => float.cash.count(d)) + plan.safe.count(d) + plan.deposit.count(d)
  placed == counted
    and plan.safe.count(d) >= 0
    and plan.deposit.count(d) >= 0
    and every float in plan.floats { float.cash.count(d) >= 0 }
}

// Rule 2. The largest coin is the R5.
spec fn deposits_full_bags(shop: Shop, plan: Plan, d: Denomination) -> Bool {
  d.cents > 500 or plan.deposit.count(d) % shop.bag_sizes.count(d) == 0
}

spec fn has_short_till(plan: Plan, d: Denomination) -> Bool {
  any float in plan.floats { float.cash.count(d) < float.minimum.count(d) }
}

// Rule 3.
spec fn is_fair(plan: Plan, d: Denomination) -> Bool {
  not has_short_till(plan, d)
    or every float in plan.floats { float.cash.count(d) <= float.minimum.count(d) }
}

// Rule 4.
spec fn serves_tills_first(plan: Plan, d: Denomination) -> Bool {
  not has_short_till(plan, d) or (plan.safe.count(d) == 0 and plan.deposit.count(d) == 0)
}

// Rule 7. Once the order arrives, the shop has change for two busy days.
spec fn orders_enough(shop: Shop, plan: Plan, d: Denomination) -> Bool {
  order = plan.order.count(d)
  kept = plan.floats.sum(float => float.cash.count(d)) + plan.safe.count(d)
  two_days = 2 * plan.floats.sum(float => float.minimum.count(d))
  order >= 0
    and order % shop.bag_sizes.count(d) == 0
    and kept + order >= two_days
    and (order == 0 or plan.deposit.count(d) == 0)
    and (order == 0 or kept + order - shop.bag_sizes.count(d) < two_days)
}

// A plan that's copied from a denomination's division keeps the rules for that denomination.
proof fn rules_follow(shop: Shop, plan: Plan, d: Denomination, divided: Division) {
  require shop.is_valid(), divided.is_right_for(shop, d), plan.floats.size == shop.tills.size
  require every i, float in plan.floats {
    float.cash.count(d) == divided.floats[i] and float.minimum.count(d) == divided.minimums[i]
  }

  require plan.safe.count(d) == divided.safe and plan.deposit.count(d) == divided.deposit
  require plan.order.count(d) == divided.order

  claim keeps_the_rules(shop, plan, d)

  prove plan.floats.sum(float => float.cash.count(d)) == divided.floats.sum()
  prove plan.floats.sum(float => float.minimum.count(d)) == divided.minimums.sum()
}
