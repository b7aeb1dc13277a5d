// The rule in NOTES.md that's about a run of nights.

part of cashup

// No till's floor or busiest day is above the minimum that it had the night before. A till keeps to
// this if it's passed with its usual days, or closes for good. It doesn't if it comes back from a
// day of zeros.
spec fn is_no_busier(next: Shop, made: Plan, d: Denomination) -> Bool {
  next.tills.size == made.floats.size and every i, till in next.tills {
    minimum = made.floats[i].minimum.count(d)
    till.floor.count(d) <= minimum and every day in till.recent_days { day.count(d) <= minimum }
  }
}

// `next` is the night after `shop`, whose plan was carried out. The tills gave anything from
// nothing, as when they're closed, up to the minimums. Each delivery has come or is a day nearer,
// and so has the order, which is due on the wait's last day or sooner.
spec fn is_the_night_after(next: Shop, shop: Shop, made: Plan, d: Denomination) -> Bool {
  wait = wait_for(shop, d)
  left = kept(made, d) - sum_of_minimums(made, d)
  wait_for(next, d) == wait and is_no_busier(next, made, d) and every day in 1..=wait {
    ordered = if day == wait { made.order.count(d) } else { 0 }
    in_shop(next, d) + next.due_before(d, day) >= left + shop.due_before(d, day + 1) + ordered
  }
}

// Rule 14. plans[0] is for day 1, so plans[wait] is the first that's after the wait.
pub proof fn none_opens_short_after_the_wait(shops: [Shop], plans: [Plan], d: Denomination) {
  require shops.size == plans.size, every shop in shops { is_accepted(shop) }
  require every night in 0..shops.size {
    plan(shops[night]) returns _ and plan(shops[night]) == plans[night]
  }

  require every night in 1..shops.size {
    is_the_night_after(shops[night], shops[night - 1], plans[night - 1], d)
  }

  claim every night, made in plans { night < wait_for(shops[0], d) or not has_short_till(made, d) }

  prove every night in 0..shops.size { keeps_and_orders_enough(shops[night], plans[night], d) }

  // From then on, the cover reaches back to day 1, so the shop can meet every minimum.
  prove every night, made in plans {
    night < wait_for(shops[0], d) or not has_short_till(made, d)
  } by {
    stays_covered(shops, plans, d, night)
    cover_fills_the_tills(shops[night], made, d)
  }
}
