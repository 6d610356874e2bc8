// The brush: what one dab does to a patch of paper, and where a stroke leaves its dabs.

pub const black = 255

// How much darkness a dab at full strength adds in its middle.
const strongest_dab = 150

pub type Darkness = u8
pub type Radius = Int where 4 <= it <= 120
pub type Percent = Int where 0 <= it <= 100

// The limit is the darkness that a brush works toward.
pub table Effect | limit: Darkness {
  shade          | black
  lighten        | 0
  erase          | 0
}

pub data Brush { effect: Effect, radius: Radius, strength: Percent }

// A position in pixels. It may be off the sheet, since a stroke can run over the edge.
pub type Reach = Int where -4000 <= it <= 4000
pub data Tip { x: Reach, y: Reach }

pub fn Tip.nearest(x: F64, y: F64) -> Tip {
  Tip { x: x.round().to_int_clamped(-4000, 4000), y: y.round().to_int_clamped(-4000, 4000) }
}

// What one dab leaves of a patch that's this far from its middle.
pub fn Brush.applied(self, darkness: Darkness, squared_distance: Size) -> Darkness {
  spec is_under_brush = squared_distance <= @radius * @radius
  claim if not is_under_brush { result == darkness }
  claim if @effect == :shade { result >= darkness } else { result <= darkness }
  claim if @effect == :erase and is_under_brush { result == 0 }
  claim if squared_distance == 0 and @strength > 0 { result != darkness or result == @effect.limit }

  squared_radius = @radius * @radius
  if squared_distance > squared_radius { return darkness }

  // The brush is soft: its effect fades smoothly from the middle to nothing at the rim.
  nearness = (100 * (squared_radius - squared_distance) / squared_radius).clamp(0, 100)
  change = strongest_dab * @strength * nearness * nearness / 1_000_000
  match @effect {
    :shade => Darkness(min(Int(darkness) + change, black))
    :lighten => Darkness(max(Int(darkness) - change, 0))
    :erase => 0
  }
}

// Dabs are spaced by distance, so a quick stroke is as dark as a slow one.
pub type Stroke { pub readonly brush: Brush, last_dab: Tip }

pub fn Stroke.new(brush: Brush, start: Tip) -> Stroke { Stroke { brush, last_dab: start } }

// Moves the brush in a straight line, and returns the dabs that it leaves on the way.
pub fn Stroke.move_to(edit self, tip: Tip) -> List<Tip> {
  (from_x, from_y) = (F64(@last_dab.x), F64(@last_dab.y))
  (across, down) = (F64(tip.x) - from_x, F64(tip.y) - from_y)
  gaps = across.hypot(down) / max(F64(@brush.radius) * 0.35, 2.0)
  dabs = List.filled_by(gaps.floor().to_int_clamped(0, 10_000), i => {
    share = F64(i + 1) / gaps
    Tip.nearest(from_x + across * share, from_y + down * share)
  })

  @last_dab = dabs.last() else @last_dab
  dabs
}
