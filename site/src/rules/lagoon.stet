// What a lagoon is, for the claims about its shores. Nothing here runs, and nothing here depends on
// how the waves or the open sea are worked out.
import ./grid { Cell, cell_count }
import ./ground { Ground, has_kept }

// Any set of cells, large or small.
pub data Area { has: List<Bool> } where has.size == cell_count

// Its water has no way out, either to the rest of the map or off its edge.
spec fn Area.is_closed(self, ground: Ground) -> Bool {
  every cell in 0..cell_count {
    if @has[cell] and not ground.is_land(cell) {
      not grid.is_on_edge(cell)
        and every neighbor in grid.neighbors(cell) { @has[neighbor] or ground.is_land(neighbor) }
    }
  }
}

pub spec fn is_in_lagoon(cell: Cell, ground: Ground) -> Bool {
  opaque
  not ground.is_land(cell) and any area: Area { area.is_closed(ground) and area.has[cell] }
}

// A bank is land that touches a lagoon, even by a corner. The waterline runs between the two.
pub spec fn is_bed_or_bank(cell: Cell, ground: Ground) -> Bool {
  is_in_lagoon(cell, ground)
    or (ground.is_land(cell)
      and any water in 0..cell_count { is_in_lagoon(water, ground) and grid.touches(water, cell) })
}

// No lagoon of `coast` has gained any sand, on its bed or on its banks.
pub spec fn lagoons_lie_still(coast: Ground, later: Ground) -> Bool {
  every cell in 0..cell_count {
    if is_bed_or_bank(cell, coast) { later.sand[cell] == coast.sand[cell] }
  }
}

// So a lagoon that one survey finds is found by every later one, unless rock is drawn over it.
pub proof fn a_lagoon_never_reopens(cell: Cell, coast: Ground, later: Ground) {
  require is_in_lagoon(cell, coast) and has_kept(coast, later)
  claim is_in_lagoon(cell, later) or later.is_land(cell)
}

pub proof fn has_no_inlet(cell: Cell, ground: Ground) {
  claim if is_in_lagoon(cell, ground) {
    not ground.is_land(cell)
      and not grid.is_on_edge(cell)
      and every neighbor in grid.neighbors(cell) {
        is_in_lagoon(neighbor, ground) or ground.is_land(neighbor)
      }
  }
}
