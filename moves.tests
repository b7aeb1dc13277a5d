fn move_of(count: Int, denomination: Denomination, from: Place, to: Place) -> Move {
  Move { from, to, denomination, count }
}

test "pieces go straight to where they're needed, and not through the safe" {
  changes = Changes { tills: [-30, 0, 8], safe: 2, deposit: 20 }
  expect changes.moves(:r5) == [
    move_of(8, :r5, :till(0), :till(2)),
    move_of(2, :r5, :till(0), :safe),
    move_of(20, :r5, :till(0), :deposit),
  ]
}

test "the safe can give too" {
  expect Changes { tills: [], safe: -3, deposit: 3 }.moves(:r50)
    == [move_of(3, :r50, :safe, :deposit)]
}

test "moves are listed a drawer at a time" {
  a = move_of(1, :r1, :till(0), :till(1))
  b = move_of(1, :r1, :till(0), :deposit)
  c = move_of(1, :r2, :till(0), :deposit)
  d = move_of(1, :r1, :till(1), :safe)
  e = move_of(1, :r1, :safe, :till(0))
  expect in_working_order([e, b, d, a, c]) == [a, b, c, d, e]
}
