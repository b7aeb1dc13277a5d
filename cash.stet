// South Africa's notes and coins, and amounts of them.

// The coins and notes that are in circulation. Each is also an index into a Cash's `pieces`.
pub table Denomination | cents: Int | is_coin: Bool | label: Str {
  c10                  | 10         | true          | "10c"
  c20                  | 20         | true          | "20c"
  c50                  | 50         | true          | "50c"
  r1                   | 100        | true          | "R1"
  r2                   | 200        | true          | "R2"
  r5                   | 500        | true          | "R5"
  r10                  | 1_000      | false         | "R10"
  r20                  | 2_000      | false         | "R20"
  r50                  | 5_000      | false         | "R50"
  r100                 | 10_000     | false         | "R100"
  r200                 | 20_000     | false         | "R200"
}

export const denomination_count = 11

// The largest number that a caller can pass for a count, a floor, a day's use, a bag size or a due
// day. Together with max_tills and max_deliveries, it keeps every total within 64 bits.
export const max_count = 1_000_000_000
export const max_tills = 1_000_000_000
export const max_deliveries = max_tills

pub type Count = Int where 0 <= it <= max_count

// A number of pieces, meaning notes or coins, for each denomination.
pub data Cash { pieces: [Int; denomination_count] }

pub fn Cash.count(self, denomination: Denomination) -> Int { @pieces[Int(denomination)] }

pub fn Cash.plus(self, more: Cash) -> Cash {
  proved require every d: Denomination { 0 <= more.count(d) <= Int.max_value() - @count(d) }

  Cash.filled_by(d => @count(d) + more.count(d))
}

pub fn Cash.minus(self, less: Cash) -> Cash {
  proved require every d: Denomination { 0 <= less.count(d) <= @count(d) }

  Cash.filled_by(d => @count(d) - less.count(d))
}

// The values are written out again, in the order of `pieces` that C callers rely on.
pub spec fn Cash.worth(self) -> Int {
  n = @pieces
  cent_coins = 10 * n[0] + 20 * n[1] + 50 * n[2]
  rand_coins = n[3] + 2 * n[4] + 5 * n[5]
  notes = 10 * n[6] + 20 * n[7] + 50 * n[8] + 100 * n[9] + 200 * n[10]
  cent_coins + 100 * (rand_coins + notes)
}

// What the pieces are worth from this index of `pieces` up to the R200s.
pub spec fn Cash.worth_from(self, first: Int) -> Int {
  opaque

  Denomination.all.sum(d => if Int(d) >= first { @count(d) * d.cents } else { 0 })
}

// Returns what the cash is worth in cents, or none if that doesn't fit in 64 bits.
export fn value_in_cents(cash: Cash) -> Int? {
  claim never panics
  claim (result is not none) == (Int.min_value() <= cash.worth() <= Int.max_value())
  claim if result is some(cents) { cents == cash.worth() }

  var total: i128 = 0
  for denomination in Denomination.all {
    total += i128(cash.count(denomination)) * denomination.cents
  }

  Int.of(total)
}

// Returns the name that people use for a denomination, such as "50c" or "R20".
export fn label(denomination: Denomination) -> Str { denomination.label }

pub fn Cash.filled_by(count_of: pure fn(Denomination) -> Int) -> Cash {
  claim every denomination: Denomination { result.count(denomination) == count_of(denomination) }

  var cash = Cash { pieces: [0; denomination_count] }
  for denomination in Denomination.all { cash.pieces[Int(denomination)] = count_of(denomination) }
  cash
}
