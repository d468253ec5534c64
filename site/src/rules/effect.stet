// The land that a change has won and lost.
import ./grid { cell_count }
import ./ground { Ground }

// Both are counts of cells.
pub data Effect { gained: Size, forgone: Size }

pub fn Effect.between(mine: Ground, other: Ground) -> Effect {
  claim result.gained == range_list(0, cell_count).count(cell => is_only_on(mine, other, cell))
  claim result.forgone == range_list(0, cell_count).count(cell => is_only_on(other, mine, cell))

  var gained = 0, forgone = 0
  for cell in 0..cell_count {
    if mine.is_rock(cell) or other.is_rock(cell) or mine.is_land(cell) == other.is_land(cell) {
      continue
    }

    if mine.is_land(cell) { gained += 1 } else { forgone += 1 }
  }

  Effect { gained, forgone }
}

// Sand has made it land on one coast, and it's water on the other.
spec fn is_only_on(one: Ground, other: Ground, cell: Int) -> Bool {
  0 <= cell < cell_count and one.is_land(cell) and not one.is_rock(cell) and not other.is_land(cell)
}

// A cell is 400 m², and a tenth of a hectare is 1,000.
pub fn hectares(cells: Size) -> Text {
  tenths = (cells * 400 + 500) / 1000
  "{tenths / 10}.{tenths % 10} ha"
}

expect [0, 1, 2, 24, 25, 391].map(cells => hectares(cells))
  == ["0.0 ha", "0.0 ha", "0.1 ha", "1.0 ha", "1.0 ha", "15.6 ha"]
