// The soft brushes: what one dab does to a patch of paper, and where a stroke leaves its dabs.

pub const black = 255

// How much darkness a dab at full strength adds in its middle.
const strongest_dab = 150

pub type Darkness = u8
pub type Radius = Int where 4 <= it <= 120
pub type Percent = Int where 0 <= it <= 100

// The limit is the darkness that a brush works toward.
pub table Effect | limit: Darkness {
  shade          | black
  lighten        | 0
}

pub data Brush { effect: Effect, radius: Radius, strength: Percent }

// A position in pixels. It may be off the sheet, since a stroke can run over the edge.
pub type Reach = Int where -4000 <= it <= 4000
pub data Tip { x: Reach, y: Reach }

pub fn Tip.nearest(x: F64, y: F64) -> Tip {
  Tip { x: x.round().to_int_clamped(-4000, 4000), y: y.round().to_int_clamped(-4000, 4000) }
}

// What one dab leaves of a patch that's this far from its middle.
pub fn Brush.applied(self, darkness: Darkness, squared_distance: Size) -> Darkness {
  spec is_under_brush = squared_distance <= @radius * @radius
  claim if not is_under_brush { result == darkness }
  claim if @effect == :shade { result >= darkness } else { result <= darkness }
  claim if squared_distance == 0 and @strength > 0 { result != darkness or result == @effect.limit }

  squared_radius = @radius * @radius
  if squared_distance > squared_radius { return darkness }

  // The brush is soft: its effect fades smoothly from the middle to nothing at the rim.
  nearness = (100 * (squared_radius - squared_distance) / squared_radius).clamp(0, 100)
  change = strongest_dab * @strength * nearness * nearness / 1_000_000
  match @effect {
    :shade => Darkness(min(Int(darkness) + change, black))
    :lighten => Darkness(max(Int(darkness) - change, 0))
  }
}

// A hand that stays within this many pixels of one place is only trembling.
const tremble = 2

// Dabs are spaced by how far the brush has gone, so a quick stroke is as dark as a slow one, and
// rubbing darkens. Distances are in hundredths of a pixel.
//
// Small moves aren't counted until they add up to more than a tremble. The brush had `gone` so far
// when it got to `counted`, and has since reached as far as `farthest`. If it crept up to `counted`
// in small moves, `crept_from` says which way it was heading. Otherwise that's `counted` too.
pub type Stroke {
  pub readonly brush: Brush,
  crept_from: Tip,
  counted: Tip,
  farthest: Tip,
  gone: Size = 0,
  dab_count: Size = 0,
}
  // No dab is owed for any of the way that's been counted.
  claim @gone < (@dab_count + 1) * @brush.spacing()

fn Brush.spacing(self) -> Size { max(35 * @radius, 200) }

pub fn Stroke.new(brush: Brush, start: Tip) -> Stroke {
  claim every place: Tip {
    if is_within(start, place, tremble) { result.is_resting_at(place) }
  }

  Stroke { brush, crept_from: start, counted: start, farthest: start }
}

spec fn Stroke.is_resting_at(self, place: Tip) -> Bool {
  @crept_from == @counted
    and is_within(@counted, place, tremble)
    and is_within(@farthest, place, tremble)
}

// Moves the brush in a straight line, and returns the dabs that it leaves on the way.
pub fn Stroke.move_to(edit self, tip: Tip) -> List<Tip> {
  claim @brush == old @brush and result.size == @dab_count - old @dab_count

  // However long a hand trembles where it pressed, or where a quick move ended, it leaves no dab.
  claim every place: Tip {
    if is_within(tip, place, tremble) {
      (if (old self).is_resting_at(place) { result.is_empty() and @is_resting_at(place) })
        and if not is_within(tip, old @farthest, 2 * tremble) { @is_resting_at(place) }
    }
  }

  // The count never falls more than a tremble behind the brush.
  claim is_within(tip, @counted, 2 * tremble) and if @counted != old @counted { @gone > old @gone }

  has_turned = turns_back(@counted, @farthest, tip)
  is_small = is_within(tip, @farthest, 2 * tremble)
  if is_small and is_within(tip, @counted, 2 * tremble) {
    if not has_turned { @farthest = tip }

    // A slow stroke's dabs don't wait to be counted, or it could end a dab short of a quick one.
    is_creeping_on = @crept_from != @counted and not turns_back(@crept_from, @counted, tip)
    return if is_creeping_on { @dabs_toward(tip) } else { [] }
  }

  var dabs: List<Tip> = if has_turned { @count_to(copy @farthest) } else { [] }
  dabs.extend(@count_to(tip))
  if not is_small { @crept_from = tip }
  dabs
}

fn Stroke.count_to(edit self, tip: Tip) -> List<Tip> {
  dabs = @dabs_toward(tip)
  @gone += distance(@counted, tip)
  (@crept_from, @counted, @farthest) = (@counted, tip, tip)
  dabs
}

// The dabs that are due on the straight way from `counted`, and haven't been left yet.
fn Stroke.dabs_toward(edit self, tip: Tip) -> List<Tip> {
  (from, length, spacing) = (@counted, distance(@counted, tip), @brush.spacing())
  var dabs = List<Tip>()
  while (@dab_count + 1) * spacing <= @gone + length {
    @dab_count += 1
    along = @dab_count * spacing - @gone
    dabs.push(
      Tip.nearest(
        F64(from.x) + F64((tip.x - from.x) * along) / F64(length),
        F64(from.y) + F64((tip.y - from.y) * along) / F64(length),
      )
    )
  }

  dabs
}

fn distance(a: Tip, b: Tip) -> Size {
  (across, down) = ((b.x - a.x).abs(), (b.y - a.y).abs())
  (10_000 * (across * across + down * down)).isqrt()
}

// This is a square and not a circle, which allows for a pointer's place being rounded to a pixel.
fn is_within(a: Tip, b: Tip, pixels: Int) -> Bool {
  (a.x - b.x).abs() <= pixels and (a.y - b.y).abs() <= pixels
}

fn turns_back(a: Tip, b: Tip, c: Tip) -> Bool {
  (b.x - a.x) * (c.x - b.x) + (b.y - a.y) * (c.y - b.y) < 0
}
