// The paper that a ring passes over as it slides in a straight line. The eraser has a hard edge, so
// a row of dabs would leave scraps between them.
import ./brush { Radius, Tip }
import ./geometry { part_way }
import ./sheet { Spot }

part proofs/sweep

pub data Sweep { from: Tip, to: Tip, radius: Radius }

// Whether a spot is inside the ring when that's `part / whole` of the way along.
pub spec fn Sweep.is_over(self, spot: Spot, part: Int, whole: Int) -> Bool {
  across = spot.x * whole - part_way(@from.x, @to.x, part, whole)
  down = spot.y * whole - part_way(@from.y, @to.y, part, whole)
  whole > 0
    and 0 <= part <= whole
    and across * across + down * down <= @radius * @radius * (whole * whole)
}

// Whether a spot is inside the ring at any moment.
pub spec fn Sweep.passes_over(self, spot: Spot) -> Bool {
  opaque

  any whole: Int {
    any part: Int { @is_over(spot, part, whole) }
  }
}

pub fn Sweep.covers(self, spot: Spot) -> Bool {
  claim result == @passes_over(spot) by { is_swept_is_exact(self, spot) }

  is_swept(spot.x - @from.x, spot.y - @from.y, @to.x - @from.x, @to.y - @from.y, @radius)
}

// A quick test that rules out most of the sheet: whether a square is outside the box round the
// sweep.
pub fn Sweep.is_far_from(self, corner: Spot, side: sheet.Across) -> Bool {
  claim every spot: Spot {
    if result and 0 <= spot.x - corner.x < side and 0 <= spot.y - corner.y < side {
      not @passes_over(spot)
    }
  }

  prove every spot: Spot {
    if @passes_over(spot) { is_in_box(self, spot) }
  } by {
    stays_in_box(self, spot)
  }

  corner.y > max(@from.y, @to.y) + @radius
    or corner.y + side <= min(@from.y, @to.y) - @radius
    or corner.x > max(@from.x, @to.x) + @radius
    or corner.x + side <= min(@from.x, @to.x) - @radius
}

type Offset = Int where -8000 <= it <= 8000

// The ring slides from the origin to (across, down). It comes nearest to (x, y) at its start, at
// its end, or as it passes by.
fn is_swept(x: Offset, y: Offset, across: Offset, down: Offset, radius: Radius) -> Bool {
  (along, aside) = (x * across + y * down, x * down - y * across)
  squared_length = across * across + down * down
  if along <= 0 {
    x * x + y * y <= radius * radius
  } else if along >= squared_length {
    (x - across) * (x - across) + (y - down) * (y - down) <= radius * radius
  } else {
    aside * aside <= radius * radius * squared_length
  }
}
