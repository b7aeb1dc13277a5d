// Shows how what cash is worth builds up, going from R200 down.

part of carrier

proof fn adds_to_the_larger(amount: Cash, d: Denomination) {
  claim amount.worth_from(Int(d)) == amount.worth_from(Int(d) + 1) + amount.count(d) * d.cents
}

proof fn leaves_the_larger(before: Cash, after: Cash, changed: Denomination) {
  require every d: Denomination { d == changed or after.count(d) == before.count(d) }

  claim every first: Int {
    first <= Int(changed) or after.worth_from(first) == before.worth_from(first)
  }
}
