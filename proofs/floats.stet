// Shows that what make_up works out is what float_rules.stet describes.

part of floats

proof fn bands_are_leeways(drawers: [Drawer], bands: [Band], nearest: [Int], total: Int) {
  spec needed = drawers.sum(drawer => drawer.minimum)
  spec counts = drawers.map(drawer => Int(drawer.counted))
  spec minimums = drawers.map(drawer => Int(drawer.minimum))
  spec tills = float_rules.leeways(counts, minimums, total)

  require total >= 0, bands.size == drawers.size, nearest.size == drawers.size
  require total < needed or every i, drawer in drawers {
    bands[i].low == drawer.minimum and bands[i].high == 2 * drawer.minimum
  }

  require total >= needed or every i, drawer in drawers {
    bands[i].low == drawer.minimum * total / needed and bands[i].high == drawer.minimum
  }

  require every i, band in bands {
    nearest[i] == max(band.low, min(drawers[i].counted, band.high))
  }

  claim tills.size == drawers.size and minimums.sum() == needed
  claim every i, till in tills {
    till.low == bands[i].low and till.high == bands[i].high and till.counted == drawers[i].counted
  }

  claim tills.sum(till => till.nearest()) == nearest.sum()
}
