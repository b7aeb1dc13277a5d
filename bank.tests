test deposit {
  // Coins go only in full bags, and only from above the reserve.
  30, 40, 100, true  => 0
  139, 40, 100, true => 0
  140, 40, 100, true => 100
  399, 40, 100, true => 300

  // Notes go loose.
  40, 40, 100, false => 0
  41, 40, 100, false => 1
  7, 0, 100, false   => 7
}

test order {
  80, 40, 100 => 0
  79, 40, 100 => 100
  0, 50, 100  => 100
  0, 51, 100  => 200
  0, 0, 100   => 0
  75, 40, 1   => 5
}
