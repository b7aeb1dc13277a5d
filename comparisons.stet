// The rules in NOTES.md that compare two plans.

part of cashup

spec fn is_accepted(shop: Shop) -> Bool {
  shop.tills.size <= max_tills and shop.deliveries.size <= max_deliveries and shop.is_valid()
}

spec fn differ_only_in_deliveries(a: Shop, b: Shop) -> Bool {
  have_the_same_cash(a, b) and a.deposit_limit == b.deposit_limit
}

spec fn have_the_same_cash(a: Shop, b: Shop) -> Bool {
  a.tills == b.tills and a.safe == b.safe and a.bag_sizes == b.bag_sizes and a.waits == b.waits
}

// Rule 12.
pub proof fn deliveries_are_not_cash(a: Shop, b: Shop) {
  require is_accepted(a), is_accepted(b), differ_only_in_deliveries(a, b)

  claim if plan(a) returns one {
    if plan(b) returns other {
      one.floats == other.floats
        and one.safe == other.safe
        and one.deposit == other.deposit
        and one.held_back == other.held_back
        and one.moves == other.moves
    }
  } by {
    divisions_agree(a, b)
    plans_agree(plan(a), plan(b), divide_all(a))
  }
}

// Rule 13. `after` is `before` with the order among its deliveries, in any number of parts, and due
// on any days within the wait.
pub proof fn nothing_is_ordered_twice(before: Shop, after: Shop, d: Denomination) {
  require is_accepted(before), is_accepted(after), differ_only_in_deliveries(before, after)

  spec added = due_within_the_wait(after, d) - due_within_the_wait(before, d)
  claim if plan(before) returns first {
    if plan(after) returns again { added < first.order.count(d) or again.order.count(d) == 0 }
  } by {
    deliveries_are_not_cash(before, after)
  }
}

// Rule 14.
pub proof fn waits_change_no_float(a: Shop, b: Shop) {
  require is_accepted(a), is_accepted(b), a.tills == b.tills, a.safe == b.safe

  claim if plan(a) returns one {
    if plan(b) returns other { one.floats == other.floats }
  } by {
    divided_floats_agree(a, b)
    floats_agree(plan(a), plan(b))
  }
}
