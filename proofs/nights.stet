// Shows that the orders keep a shop supplied over a run of nights, as nights.stet claims.

part of cashup

// The rules for the floats, the safe and the order, which are all that these lemmas need of a plan.
// It needn't have come from `plan`.
spec fn keeps_and_orders_enough(shop: Shop, plan: Plan, d: Denomination) -> Bool {
  shop.is_valid()
    and is_an_option(shop, plan, d)
    and banks_the_surplus(shop, plan, d)
    and orders_enough(shop, plan, d)
}

// Each night's order covers the day after its wait, so one more of the wait's days is covered on
// each night, counting from its last.
proof fn stays_covered(shops: [Shop], plans: [Plan], d: Denomination, night: Int) {
  require shops.size == plans.size, 0 <= night < shops.size
  require every i, shop in shops { keeps_and_orders_enough(shop, plans[i], d) }
  require every i in 1..shops.size { is_the_night_after(shops[i], shops[i - 1], plans[i - 1], d) }
  decreases night

  spec wait = wait_for(shops[0], d)
  claim wait_for(shops[night], d) == wait
  claim every day in 1..=wait {
    day <= wait - night or lack_on(shops[night], plans[night], d, day) <= 0
  }

  if night > 0 {
    stays_covered(shops, plans, d, night - 1)
    prove every day in 1..=wait {
      day <= wait - night or lack_on(shops[night], plans[night], d, day) <= 0
    } by {
      cover_carries_over(shops[night - 1], plans[night - 1], shops[night], plans[night], d, day)
    }
  }
}

proof fn cover_carries_over(
  shop: Shop,
  made: Plan,
  next: Shop,
  again: Plan,
  d: Denomination,
  day: Int,
) {
  require keeps_and_orders_enough(shop, made, d),
    keeps_and_orders_enough(next, again, d),
    is_the_night_after(next, shop, made, d)
  require 1 <= day <= wait_for(shop, d)

  claim if day == wait_for(shop, d) or lack_on(shop, made, d, day + 1) <= 0 {
    lack_on(next, again, d, day) <= 0
  }

  prove every i, float in again.floats {
    0 <= float.minimum.count(d) <= made.floats[i].minimum.count(d)
  }

  prove 0 <= sum_of_minimums(again, d) <= sum_of_minimums(made, d)
  prove next.due_before(d, day) >= 0
}

proof fn cover_fills_the_tills(shop: Shop, made: Plan, d: Denomination) {
  require keeps_and_orders_enough(shop, made, d)
  claim lack_on(shop, made, d, 1) > 0 or not has_short_till(made, d)
}
