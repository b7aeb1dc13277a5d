test surplus {
  // Coins go only in full bags, and only from above the reserve.
  30, 40, 1, 100, true   => 0
  139, 40, 1, 100, true  => 0
  140, 40, 1, 100, true  => 100
  399, 40, 1, 100, true  => 300

  // Notes go loose.
  40, 40, 1, 100, false  => 0
  41, 40, 1, 100, false  => 1
  7, 0, 1, 100, false    => 7

  // The reserve grows with the wait.
  219, 40, 3, 100, true  => 0
  220, 40, 3, 100, true  => 100
  280, 40, 7, 100, false => 0
  281, 40, 7, 100, false => 1
}

test order {
  80, 40, 1, 100                               => 0
  79, 40, 1, 100                               => 100
  0, 50, 1, 100                                => 100
  0, 51, 1, 100                                => 200
  0, 0, 1, 100                                 => 0
  75, 40, 1, 1                                 => 5

  // The order lasts until the day after the wait.
  160, 40, 3, 100                              => 0
  159, 40, 3, 100                              => 100

  // A billion tills that each need a billion pieces.
  0, 1_000_000_000_000_000_000, 7, 999_999_999 => 8_000_000_000_999_999_991
}
