// All that the doodler has decided, and the edits that they can make to it.
import ./brush { Brush, Tip }
import ./geometry { Point }
import ./shading { Shading, is_in_reach, is_in_sweep, is_under }
import ./sheet { Spot, pin }
import ./sweep { Sweep }
import ./tags
import ./thickness { Thickness }

pub table End | label: Str {
  mouth       | "Mouth"
  exit        | "Exit"
}

pub data Doodle {
  picture: Shading,
  mouth: Spot = Spot { x: 76, y: 72 },
  exit: Spot = Spot { x: 884, y: 656 },
  thickness: Thickness = :fine,
}

pub type Edit =
  | dabs(with_brush: Brush, tips: List<Tip>)
  | erase(List<Sweep>)
  | replace_picture(Shading)
  | set_thickness(Thickness)
  | move_end(End, Spot)

pub fn Doodle.spot_of(self, end: End) -> Spot {
  match end {
    :mouth => @mouth
    :exit => @exit
  }
}

// The point where the route starts or finishes, in that end's pixel.
pub fn Doodle.point_of(self, end: End) -> Point {
  match end {
    :mouth => pin(@mouth, tags.mouth)
    :exit => pin(@exit, tags.exit)
  }
}

// An edit does what it says, and changes nothing else.
pub spec fn obeys(change: Edit, before: Doodle, after: Doodle) -> Bool {
  ends_obey(change, before, after)
    and after.thickness
      == (if change is :set_thickness(thickness) { thickness } else { before.thickness })
    and picture_obeys(change, before.picture, after.picture)
}

// An end is where this edit put it, or else where it was before.
spec fn ends_obey(change: Edit, before: Doodle, after: Doodle) -> Bool {
  after.mouth == (if change is :move_end(:mouth, spot) { spot } else { before.mouth })
    and after.exit == (if change is :move_end(:exit, spot) { spot } else { before.exit })
}

spec fn picture_obeys(change: Edit, before: Shading, after: Shading) -> Bool {
  match change {
    :dabs(with_brush, tips) => is_dabbed(with_brush, tips, before, after)
    :erase(sweeps) => is_erased(sweeps, before, after)
    :replace_picture(picture) => after == picture
    :set_thickness(_) | :move_end(_, _) => after == before
  }
}

// All that's claimed of one dab is true of a row of them.
spec fn is_dabbed(with_brush: Brush, tips: [Tip], before: Shading, after: Shading) -> Bool {
  every spot: Spot {
    (was, now) = (before.at(spot), after.at(spot))
    (if with_brush.effect == :shade { now >= was } else { now <= was })
      and (now == was or any tip in tips { is_in_reach(spot, tip, with_brush.radius) })
      and every tip in tips {
        if with_brush.strength > 0 and is_under(spot, tip, 0) {
          now != was or now == with_brush.effect.limit
        }
      }
  }
}

spec fn is_erased(sweeps: [Sweep], before: Shading, after: Shading) -> Bool {
  every spot: Spot {
    after.at(spot)
      == if sweeps.any(sweep => is_in_sweep(spot, sweep)) { 0 } else { before.at(spot) }
  }
}

pub fn Doodle.apply(edit self, change: Edit) {
  claim obeys(change, old self, self)

  match change {
    :dabs(with_brush, tips) => dab_each(edit @picture, with_brush, tips)
    :erase(sweeps) => erase_each(edit @picture, sweeps)
    :replace_picture(picture) => @picture = picture
    :set_thickness(thickness) => @thickness = thickness
    :move_end(:mouth, spot) => @mouth = spot
    :move_end(:exit, spot) => @exit = spot
  }
}

fn dab_each(edit picture: Shading, with_brush: Brush, tips: [Tip]) {
  claim is_dabbed(with_brush, tips, old picture, picture)

  for tip in tips { picture.dab(with_brush, tip) }
}

fn erase_each(edit picture: Shading, sweeps: [Sweep]) {
  claim is_erased(sweeps, old picture, picture)

  for sweep in sweeps { picture.erase(sweep) }
}
