// Each pair is a drawer's count and its minimum.
fn floats_for(pairs: [(Count, Count)], in_safe: Count) -> List<Int> {
  make_up(pairs.map(((counted, minimum)) => Drawer { counted, minimum }), in_safe)
}

test "a drawer is topped up to its minimum, skimmed to twice that, or left alone" {
  expect floats_for([(3, 10), (10, 10), (15, 10), (20, 10), (21, 10)], 50) == [10, 10, 15, 20, 20]
}

test "a drawer that never gives this denomination as change keeps none" {
  expect floats_for([(40, 0)], 0) == [0]
  expect floats_for([], 7) == []
}

test "what the safe lacks comes from the drawer that can spare most" {
  expect floats_for([(2, 10), (13, 10), (19, 10)], 2) == [10, 13, 13]
}

test "a drawer that's being skimmed anyway gives before one that isn't" {
  expect floats_for([(0, 10), (11, 5), (90, 50)], 4) == [10, 5, 90]
}

test "of two drawers with as much to spare, the one that was passed first gives" {
  expect floats_for([(15, 10), (7, 10), (15, 10)], 0) == [12, 10, 15]
  expect floats_for([(15, 10), (15, 10), (15, 10), (3, 10)], 0) == [10, 13, 15, 10]
}

test "of two drawers with as much room, the one that was passed first takes" {
  expect floats_for([(0, 10), (0, 10), (0, 10)], 11) == [5, 3, 3]
}

test "with exactly enough, every drawer gets its minimum" {
  expect floats_for([(0, 10), (25, 20)], 5) == [10, 20]
}

test "a shortage is shared in proportion to the minimums" {
  expect floats_for([(50, 40), (0, 20), (0, 60)], 10) == [20, 10, 30]
}

test "pieces left by rounding stay where they are, or join a transfer that's made anyway" {
  expect floats_for([(3, 10), (4, 10), (3, 10)], 0) == [3, 4, 3]
  expect floats_for([(3, 10), (3, 10), (0, 10)], 5) == [3, 3, 5]
}

test "pieces left by rounding fill one drawer, even if others then open with none" {
  expect floats_for(List.filled(12, (0, 10)), 11) == [10, 1] + List.filled(10, 0)
}

test "in a shortage a drawer gives up its extra, though every share rounds down to nothing" {
  expect floats_for([(2, 1), (0, 1), (0, 1)], 0) == [1, 1, 0]
}

test "the largest counts are shared exactly" {
  drawers = List.filled(20, Drawer { counted: max_count / 2, minimum: max_count })
  expect make_up(drawers, max_count) == List.filled(20, 550_000_000)
}

test "a second look changes nothing" (pairs: List<(u8, u8)>, in_safe: u8) {
  drawers = pairs.map(((counted, minimum)) => Drawer { counted, minimum })
  floats = make_up(drawers, in_safe)
  left = Int(in_safe) + drawers.sum(drawer => drawer.counted) - floats.sum()
  again = List.filled_by(drawers.size, i => Drawer { ..drawers[i], counted: floats[i] })
  expect make_up(again, left) == floats
}
