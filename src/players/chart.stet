// The party's own map. Its origin is where they set out.
pub module

import ../common/board { Ground }
import ../common/hex { Hex }

// Each step of a journey keeps a copy of the chart for undo. So the cells are in regions, and the
// copies share every region that the step didn't change.
pub type Chart { regions: Map<Hex, Frozen<Map<Hex, Ground>>> = Map() }

pub Chart is Equal

const region_size = 8

fn region_of(cell: Hex) -> Hex {
  Hex { q: cell.q.floor_div(region_size), r: cell.r.floor_div(region_size) }
}

pub fn Chart.new() -> Chart { Chart {} }

pub fn Chart.get(self, cell: Hex) -> Ground? { (try @regions.get(region_of(cell))).value.get(cell) }

// Draws the ground in a cell, over whatever was there.
pub fn Chart.put(edit self, cell: Hex, ground: Ground) {
  claim @get(cell) == ground
  claim every other: Hex { other == cell or @get(other) == (old self).get(other) }

  if @get(cell) == ground { return }
  @regions.get_or_insert(region_of(cell), Frozen.of(Map()))
    .edit_value(cells => cells[cell] = ground)
}

pub fn Chart.cells(self) -> List<Hex> { @regions.values().flat_map(region => region.value.keys()) }
