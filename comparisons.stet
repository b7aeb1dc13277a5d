// The rules in NOTES.md that compare two plans.

part of cashup

spec fn is_accepted(shop: Shop) -> Bool {
  shop.tills.size <= max_tills and shop.deliveries.size <= max_deliveries and shop.is_valid()
}

spec fn differ_only_in_deliveries_and_limit(a: Shop, b: Shop) -> Bool {
  a.tills == b.tills and a.safe == b.safe and a.bag_sizes == b.bag_sizes and a.waits == b.waits
}

spec fn differ_only_in_deliveries(a: Shop, b: Shop) -> Bool {
  differ_only_in_deliveries_and_limit(a, b) and a.deposit_limit == b.deposit_limit
}

spec fn differ_only_in_the_limit(a: Shop, b: Shop) -> Bool {
  differ_only_in_deliveries_and_limit(a, b) and a.deliveries == b.deliveries
}

// Rule 12, for the deliveries.
pub proof fn deliveries_are_not_cash(a: Shop, b: Shop) {
  require is_accepted(a), is_accepted(b), differ_only_in_deliveries(a, b)

  claim if plan(a) returns one {
    if plan(b) returns other {
      one.floats == other.floats
        and one.safe == other.safe
        and one.deposit == other.deposit
        and one.held_back == other.held_back
        and one.moves == other.moves
    }
  } by {
    divisions_agree(a, b)
    plans_agree(plan(a), plan(b), divide_all(a))
  }
}

// Rule 7. `after` is `before` with the order among its deliveries, in any number of parts, and due
// on any days within the wait.
pub proof fn nothing_is_ordered_twice(before: Shop, after: Shop, d: Denomination) {
  require is_accepted(before), is_accepted(after), differ_only_in_deliveries(before, after)

  spec added = due_within_the_wait(after, d) - due_within_the_wait(before, d)
  claim if plan(before) returns first {
    if plan(after) returns again { added < first.order.count(d) or again.order.count(d) == 0 }
  } by {
    deliveries_are_not_cash(before, after)
  }
}

// Rule 12, for the floats. The shops may differ in their bag sizes, deliveries and limits too.
pub proof fn waits_change_no_float(a: Shop, b: Shop) {
  require is_accepted(a), is_accepted(b), a.tills == b.tills, a.safe == b.safe

  claim if plan(a) returns one {
    if plan(b) returns other { one.floats == other.floats }
  } by {
    divided_floats_agree(a, b)
    floats_agree(plan(a), plan(b))
  }
}

spec fn Plan.has_same_outlook(self, other: Plan, d: Denomination) -> Bool {
  @order.count(d) == other.order.count(d)
    and @gap.count(d) == other.gap.count(d)
    and @first_gap_day[Int(d)] == other.first_gap_day[Int(d)]
}

// Rules 9 and 12. The surplus is the same, whatever the limit.
pub proof fn a_limit_only_holds_back(a: Shop, b: Shop, d: Denomination) {
  require is_accepted(a), is_accepted(b), differ_only_in_the_limit(a, b)

  claim if plan(a) returns one {
    if plan(b) returns other {
      one.floats == other.floats
        and one.has_same_outlook(other, d)
        and one.surplus(d) == other.surplus(d)
    }
  } by {
    divisions_agree(a, b)
    waits_change_no_float(a, b)
    outlooks_agree(a, b, plan(a), plan(b), d)
  }
}

// Rule 9.
pub proof fn a_high_limit_changes_nothing(unlimited: Shop, limited: Shop) {
  require is_accepted(unlimited), is_accepted(limited), differ_only_in_the_limit(unlimited, limited)
  require unlimited.deposit_limit == 0

  claim if plan(unlimited) returns whole {
    if plan(limited) returns other {
      (every d: Denomination { whole.held_back.count(d) == 0 })
        and (whole.deposit.worth() > limited.deposit_limit or other == whole)
    }
  } by {
    spec whole = plan(unlimited)
    spec other = plan(limited)
    divisions_agree(unlimited, limited)
    prove every d: Denomination { whole.held_back.count(d) == 0 }
    prove every d: Denomination {
      whole.has_same_outlook(other, d) and other.surplus(d) == whole.deposit.count(d)
    } by {
      a_limit_only_holds_back(unlimited, limited, d)
    }

    if whole.deposit.worth() <= limited.deposit_limit {
      prove every d: Denomination { other.held_back.count(d) == 0 } by {
        all_can_go(limited, other, whole.deposit, d)
      }

      prove other.held_back == whole.held_back
      plans_agree(whole, other, divide_all(unlimited))
    }
  }
}
