// How dark the picture is, kept for each of the small square cells that the sheet is ruled into.
import ./brush { Brush, Darkness, Tip }
import ./sheet { Spot }
import ./sweep { Sweep }

part proofs/shading

pub const cell_size = 4
pub const columns = sheet.width / cell_size
pub const rows = sheet.height / cell_size
pub const cell_count = columns * rows

pub type Cell = Int where 0 <= it < cell_count

// The cells go row by row, from the top left.
pub type Shading { pub readonly cells: List<Darkness> } where cells.size == cell_count

pub fn Shading.blank() -> Shading {
  claim every spot: Spot { result.at(spot) == 0 }

  Shading { cells: List.filled(cell_count, 0) }
}

pub fn Shading.of(take cells: List<Darkness>) -> Shading? {
  if cells.size == cell_count { Shading { cells } } else { none }
}

// Asks how dark to make the middle of each cell.
pub fn Shading.painted_by(darkness_at: fn(Spot) -> Darkness) -> Shading {
  Shading { cells: List.filled_by(cell_count, cell => darkness_at(middle_of(Cell(cell)))) }
}

pub fn Shading.at(self, spot: Spot) -> Darkness { @cells[cell_of(spot)] }

pub spec fn Shading.is_all(self, gray: Darkness) -> Bool {
  every spot: Spot { @at(spot) == gray }
}

pub fn cell_of(spot: Spot) -> Cell { spot.y / cell_size * columns + spot.x / cell_size }

fn corner_of(cell: Cell) -> Spot {
  Spot { x: cell % columns * cell_size, y: cell / columns * cell_size }
}

fn middle_of(cell: Cell) -> Spot {
  corner = corner_of(cell)
  Spot { x: corner.x + cell_size / 2, y: corner.y + cell_size / 2 }
}

// How far a position is from the nearest pixel of the cell that begins at `start`, in one
// direction.
fn gap(position: brush.Reach, start: sheet.Across) -> Size {
  max(0, max(start - position, position - (start + cell_size - 1)))
}

fn squared_distance(tip: Tip, cell: Cell) -> Size {
  corner = corner_of(cell)
  (across, down) = (gap(tip.x, corner.x), gap(tip.y, corner.y))
  across * across + down * down
}

pub spec fn is_under(spot: Spot, tip: Tip, radius: Int) -> Bool {
  (spot.x - tip.x) * (spot.x - tip.x) + (spot.y - tip.y) * (spot.y - tip.y) <= radius * radius
}

// Whether a ring reaches any pixel of the cell that a spot is in.
pub spec fn is_in_reach(spot: Spot, tip: Tip, radius: Int) -> Bool {
  any other: Spot { share_a_cell(other, spot) and is_under(other, tip, radius) }
}

pub spec fn share_a_cell(a: Spot, b: Spot) -> Bool {
  a.x / cell_size == b.x / cell_size and a.y / cell_size == b.y / cell_size
}

pub fn Shading.dab(edit self, with_brush: Brush, tip: Tip) {
  // A cell that's wholly outside the ring is left alone.
  claim every spot: Spot {
    if not is_in_reach(spot, tip, with_brush.radius) { @at(spot) == (old self).at(spot) }
  }

  // The paper at the tip changes, unless it's already black or blank.
  claim every spot: Spot {
    if is_under(spot, tip, 0) and with_brush.strength > 0 {
      @at(spot) != (old self).at(spot) or @at(spot) == with_brush.effect.limit
    }
  }

  // Shade never lightens anything, and Lighten never darkens anything.
  claim every spot: Spot {
    if with_brush.effect == :shade {
      @at(spot) >= (old self).at(spot)
    } else {
      @at(spot) <= (old self).at(spot)
    }
  }

  first = ((tip.y - with_brush.radius) / cell_size).clamp(0, rows) * columns
  end = ((tip.y + with_brush.radius) / cell_size + 1).clamp(0, rows) * columns
  for cell in first..end {
    @cells[cell] = with_brush.applied(@cells[cell], squared_distance(tip, Cell(cell)))
  }

  prove every spot: Spot {
    if squared_distance(tip, cell_of(spot)) <= with_brush.radius * with_brush.radius {
      is_in_reach(spot, tip, with_brush.radius)
    }
  } by {
    cell_is_no_nearer(spot, tip, with_brush.radius)
  }

  prove every spot: Spot {
    if is_under(spot, tip, 0) {
      first <= cell_of(spot) < end and squared_distance(tip, cell_of(spot)) == 0
    }
  } by {
    cell_is_no_further(spot, tip, 0)
  }
}

// Whether the eraser passes over any pixel of the cell that a spot is in.
pub spec fn is_in_sweep(spot: Spot, sweep: Sweep) -> Bool {
  any other: Spot { share_a_cell(other, spot) and sweep.passes_over(other) }
}

pub fn Shading.erase(edit self, sweep: Sweep) {
  // The eraser clears every cell that it passes over, and leaves the others alone.
  claim every spot: Spot {
    @at(spot) == if is_in_sweep(spot, sweep) { 0 } else { (old self).at(spot) }
  }

  // A quick stroke brings hundreds of sweeps at once, so each looks only at the cells near it.
  (first, last) = sweep.corners()
  for row in first.y / cell_size..=last.y / cell_size {
    for column in first.x / cell_size..=last.x / cell_size {
      invariant every spot: Spot {
        is_done =
          spot.y / cell_size < row or (spot.y / cell_size == row and spot.x / cell_size < column)
        @at(spot) == if is_done and is_in_sweep(spot, sweep) { 0 } else { (old self).at(spot) }
      }

      cell = Cell(row * columns + column)
      if @cells[cell] > 0 and touches(sweep, cell) { @cells[cell] = 0 }
    }
  }
}

fn touches(sweep: Sweep, cell: Cell) -> Bool {
  claim every spot: Spot {
    if cell_of(spot) == cell { result == is_in_sweep(spot, sweep) }
  }

  corner = corner_of(cell)
  for y in corner.y..corner.y + cell_size {
    for x in corner.x..corner.x + cell_size {
      if sweep.covers(Spot { x, y }) { return true }
    }
  }

  false
}
