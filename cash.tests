import ./helpers { cash_of }

expect Denomination.all.size == denomination_count

test "one of everything is worth R388.80" {
  expect value_in_cents(Cash { pieces: [1; 11] }) == 38_880
}

test "each denomination is worth what its label says" {
  denomination = each(Denomination.all)
  var cash = Cash { pieces: [0; 11] }
  cash.pieces[Int(denomination)] = 1
  cents = value_in_cents(cash) else panic("one piece has a value")
  expect label(denomination) == if cents < 100 { "{cents}c" } else { "R{cents / 100}" }
  expect denomination.is_coin == (cents <= 500)
}

test "a value that's too large isn't wrapped" {
  expect value_in_cents(Cash { pieces: [Int.max_value(); 11] }) is none
}

test "a negative count takes away from the value" {
  expect value_in_cents(cash_of([(:r100, 1), (:r200, -1)])) == -10_000
}

test "there's a value just when the total fits in 64 bits, even if a part of it doesn't" {
  most = 922_337_203_685_477_580
  expect value_in_cents(cash_of([(:c10, most)])) == 9_223_372_036_854_775_800
  expect value_in_cents(cash_of([(:c10, most + 1)])) is none
  expect value_in_cents(cash_of([(:c10, most + 1), (:c20, -1)])) == 9_223_372_036_854_775_790
}
