// Where all the sand is.

pub data Budget { supplied: Size, in_ridges: Size, in_transit: Size, lost: Size }

pub spec fn Budget.adds_up(self) -> Bool { @supplied == @in_ridges + @in_transit + @lost }

// Converts a budget of liters. Rounding the running totals, and not each part, keeps the sum exact.
pub fn Budget.in_cubic_meters(self) -> Budget {
  proved require @adds_up()
  claim result.adds_up()
  claim is_near(result.supplied, @supplied) and is_near(result.in_ridges, @in_ridges)
  claim is_near(result.in_transit, @in_transit) and is_near(result.lost, @lost)

  (supplied, in_ridges) = (@supplied / 1000, @in_ridges / 1000)
  on_the_coast = (@in_ridges + @in_transit) / 1000
  Budget {
    supplied,
    in_ridges,
    in_transit: on_the_coast - in_ridges,
    lost: supplied - on_the_coast,
  }
}

spec fn is_near(cubic_meters: Int, liters: Int) -> Bool {
  (cubic_meters * 1000 - liters).abs() < 1000
}
