// The paper that a ring passes over as it slides in a straight line. The eraser has a hard edge, so
// a row of dabs would leave scraps between them.
import ./brush { Radius, Tip }
import ./geometry { part_way }
import ./proofs/nearness {
  is_in_span, is_near, line_is_nearer, squared, start_is_nearest, stays_within,
}
import ./sheet { Spot }

part proofs/sweep

pub data Sweep { from: Tip, to: Tip, radius: Radius }

// Whether a spot is inside the ring when that's `part / whole` of the way along.
pub spec fn Sweep.is_over(self, spot: Spot, part: Int, whole: Int) -> Bool {
  across = spot.x * whole - part_way(@from.x, @to.x, part, whole)
  down = spot.y * whole - part_way(@from.y, @to.y, part, whole)
  whole > 0
    and 0 <= part <= whole
    and across * across + down * down <= @radius * @radius * (whole * whole)
}

// Whether a spot is inside the ring at any moment.
pub spec fn Sweep.passes_over(self, spot: Spot) -> Bool {
  opaque

  any whole: Int {
    any part: Int { @is_over(spot, part, whole) }
  }
}

pub fn Sweep.covers(self, spot: Spot) -> Bool {
  claim result == @passes_over(spot) by { is_swept_is_exact(self, spot) }

  is_swept(spot.x - @from.x, spot.y - @from.y, @to.x - @from.x, @to.y - @from.y, @radius)
}

// The top left and bottom right corners of a box on the sheet, which the sweep doesn't leave.
pub fn Sweep.corners(self) -> (Spot, Spot) {
  claim every spot: Spot {
    if @passes_over(spot) {
      result.0.x <= spot.x <= result.1.x and result.0.y <= spot.y <= result.1.y
    }
  }

  prove every spot: Spot {
    if @passes_over(spot) { is_in_box(self, spot) }
  } by {
    stays_in_box(self, spot)
  }

  (
    on_sheet(min(@from.x, @to.x) - @radius, min(@from.y, @to.y) - @radius),
    on_sheet(max(@from.x, @to.x) + @radius, max(@from.y, @to.y) + @radius),
  )
}

fn on_sheet(x: Int, y: Int) -> Spot {
  Spot { x: x.clamp(0, sheet.width - 1), y: y.clamp(0, sheet.height - 1) }
}

type Offset = Int where -8000 <= it <= 8000

// The ring slides from the origin to (across, down). It comes nearest to (x, y) at its start, at
// its end, or as it passes by.
fn is_swept(x: Offset, y: Offset, across: Offset, down: Offset, radius: Radius) -> Bool {
  (along, aside) = (x * across + y * down, x * down - y * across)
  squared_length = across * across + down * down
  if along <= 0 {
    x * x + y * y <= radius * radius
  } else if along >= squared_length {
    (x - across) * (x - across) + (y - down) * (y - down) <= radius * radius
  } else {
    aside * aside <= radius * radius * squared_length
  }
}
