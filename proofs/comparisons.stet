// Shows where the plans for two shops agree, as comparisons.stet claims.

part of cashup

proof fn divisions_agree(a: Shop, b: Shop) {
  require is_accepted(a), is_accepted(b), differ_only_in_deliveries_and_limit(a, b)
  claim if divide_all(a) returns one {
    if divide_all(b) returns other { one == other }
  }
}

proof fn divided_floats_agree(a: Shop, b: Shop) {
  require is_accepted(a), is_accepted(b), a.tills == b.tills, a.safe == b.safe

  claim if divide_all(a) returns one {
    if divide_all(b) returns other {
      every i in 0..denomination_count {
        one[i].floats == other[i].floats and one[i].minimums == other[i].minimums
      }
    }
  }
}

proof fn plans_agree(one: Plan, other: Plan, divisions: [Division]) {
  require one.is_made_from(divisions), other.is_made_from(divisions)
  require one.held_back == other.held_back
  claim one.floats == other.floats and one.safe == other.safe and one.deposit == other.deposit
  claim one.moves == other.moves
}

proof fn floats_agree(one: Plan, other: Plan) {
  require one.floats.size == other.floats.size
  require every d: Denomination {
    every i, float in one.floats {
      float.cash.count(d) == other.floats[i].cash.count(d)
        and float.minimum.count(d) == other.floats[i].minimum.count(d)
    }
  }

  claim one.floats == other.floats
}

// Only a denomination with a surplus can be held back, and that has no order and no gap. For the
// rest, both plans keep the same, and the rules leave just one order and one gap.
proof fn outlooks_agree(a: Shop, b: Shop, one: Plan, other: Plan, d: Denomination) {
  require a.is_valid(), differ_only_in_the_limit(a, b), one.floats == other.floats
  require one.surplus(d) == other.surplus(d)
  require one.surplus(d) != 0 or one.safe.count(d) == other.safe.count(d)
  require orders_enough(a, one, d), reports_the_gap(a, one, d), warns_the_clerk(one, d)
  require orders_enough(b, other, d), reports_the_gap(b, other, d), warns_the_clerk(other, d)

  claim one.has_same_outlook(other, d)
}

proof fn all_can_go(shop: Shop, plan: Plan, surplus: Cash, d: Denomination) {
  require shop.is_valid(), surplus.worth() <= shop.deposit_limit
  require every each: Denomination { 0 <= plan.deposit.count(each) <= surplus.count(each) }
  require plan.surplus(d) == surplus.count(d),
    plan.held_back.count(d) % smallest_deposit(shop, d) == 0
  require holds_back_only_what_cannot_go(shop, plan, d)

  claim plan.held_back.count(d) == 0
}
