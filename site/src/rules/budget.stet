// Where all the sand is.

pub data Budget { supplied: Size, in_ridges: Size, in_transit: Size, lost: Size }

pub spec fn Budget.adds_up(self) -> Bool { @supplied == @in_ridges + @in_transit + @lost }

// Converts a budget of liters. Rounding the running totals, and not each part, keeps the sum exact.
// They start from what's lost, so that the odd liters of a barge's bank can't nudge another figure.
pub fn Budget.in_cubic_meters(self) -> Budget {
  proved require @adds_up()
  claim result.adds_up()
  claim is_near(result.supplied, @supplied) and is_near(result.in_ridges, @in_ridges)
  claim is_near(result.in_transit, @in_transit) and is_near(result.lost, @lost)

  (supplied, lost) = (@supplied.ceil_div(1000), @lost.ceil_div(1000))
  unsettled = (@lost + @in_transit).ceil_div(1000)
  Budget { supplied, in_ridges: supplied - unsettled, in_transit: unsettled - lost, lost }
}

pub proof fn a_bank_leaves_the_other_figures(before: Budget, after: Budget) {
  require before.adds_up() and after.adds_up()
  require after.in_transit == before.in_transit and after.lost == before.lost
  claim after.in_cubic_meters().in_transit == before.in_cubic_meters().in_transit
  claim after.in_cubic_meters().lost == before.in_cubic_meters().lost
}

spec fn is_near(cubic_meters: Int, liters: Int) -> Bool {
  (cubic_meters * 1000 - liters).abs() < 1000
}
