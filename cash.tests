expect Denomination.all.size == denomination_count

test "one of everything is worth R388.80" {
  expect value_in_cents(Cash { pieces: [1; 11] }) == 38_880
}

test "each denomination is worth what its label says" {
  denomination = each(Denomination.all)
  var cash = Cash { pieces: [0; 11] }
  cash.pieces[Int(denomination)] = 1
  cents = value_in_cents(cash) else panic("one piece has a value")
  expect label(denomination) == if cents < 100 { "{cents}c" } else { "R{cents / 100}" }
  expect denomination.is_coin == (cents <= 500)
}

test "a value that's too large isn't wrapped" {
  expect value_in_cents(Cash { pieces: [Int.max_value(); 11] }) is none
}
