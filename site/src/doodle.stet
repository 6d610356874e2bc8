// All that the doodler has decided, and the edits that they can make to it.
import ./brush { Brush, Tip }
import ./scatter { Detail }
import ./shading { Shading }
import ./sheet { Spot }
import ./sweep { Sweep }

pub table End | label: Str {
  mouth       | "Mouth"
  exit        | "Exit"
}

pub data Doodle {
  picture: Shading,
  mouth: Spot = Spot { x: 76, y: 72 },
  exit: Spot = Spot { x: 884, y: 656 },
  detail: Detail = :fine,
}

pub type Edit =
  | dabs(with_brush: Brush, tips: List<Tip>)
  | rub_out(Sweep)
  | replace_picture(Shading)
  | set_detail(Detail)
  | move_end(End, Spot)

pub fn Doodle.spot_of(self, end: End) -> Spot {
  match end {
    :mouth => @mouth
    :exit => @exit
  }
}

// An end is where this edit put it, or else where it was before.
pub spec fn ends_obey(change: Edit, before: Doodle, after: Doodle) -> Bool {
  after.mouth == (if change is :move_end(:mouth, spot) { spot } else { before.mouth })
    and after.exit == (if change is :move_end(:exit, spot) { spot } else { before.exit })
}

pub fn Doodle.apply(edit self, change: Edit) {
  claim ends_obey(change, old self, self)

  match change {
    :dabs(with_brush, tips) => for tip in tips { @picture.dab(with_brush, tip) }
    :rub_out(way) => @picture.rub_out(way)
    :replace_picture(picture) => @picture = picture
    :set_detail(detail) => @detail = detail
    :move_end(:mouth, spot) => @mouth = spot
    :move_end(:exit, spot) => @exit = spot
  }
}
