// What a press and the moves that follow it become, as edits.
import ./brush { Brush, Radius, Stroke, Tip }
import ./doodle { Doodle, Edit, End }
import ./sheet { Spot }
import ./sweep { Sweep }

// An end can't be put nearer than this to the edge of the sheet.
const end_margin = 10

// A tool brushes, erases, or marks where one of the ends goes.
pub type InHand = brushes(Brush) | erases(Radius) | marks(End)

// `marker` is the end whose marker was pressed, if the press wasn't on the paper.
pub data Press { tip: Tip, marker: End?, in_hand: InHand }

// An end that's carried keeps its distance from the pointer, so it doesn't jump when it's picked
// up.
pub type Gesture =
  | brushing(Stroke)
  | erasing(from: Tip, radius: Radius)
  | carrying(end: End, across: Int, down: Int)

// The end that the doodler means to move: the one whose tool they hold, or else the one they press.
spec fn Press.meant_end(self) -> End? {
  if @in_hand is :marks(end) { end } else { @marker }
}

pub spec fn moved_end(change: Edit?) -> End? {
  if change is some(:move_end(end, _)) { end } else { none }
}

pub fn Gesture.carried_end(self) -> End? {
  if self is :carrying(end, _, _) { end } else { none }
}

// Returns the gesture that a press begins, and the edit that it makes at once.
pub fn begin(press: Press, sketch: Doodle) -> (Gesture, Edit?) {
  spec started = result.0
  spec change = result.1

  // No end is picked up or moved, except the one that's meant.
  claim started.carried_end() == press.meant_end()
  claim moved_end(change) is none or moved_end(change) == press.meant_end()

  // An end's tool puts it at the pointer, and pressing its marker leaves it where it is.
  claim if press.in_hand is :marks(end) {
    started == :carrying(end, 0, 0) and puts(change, end, press.tip.x, press.tip.y)
  } else if press.marker is some(end) {
    spot = sketch.spot_of(end)
    started == :carrying(end, spot.x - press.tip.x, spot.y - press.tip.y) and change is none
  }

  // A brush that's pressed on the paper dabs just there, and goes on as the same brush.
  claim if press.in_hand is :brushes(held) and press.marker is none {
    change is some(:dabs(used, tips))
      and used == held
      and tips.size > 0
      and tips.all(tip => tip == press.tip)
      and started is :brushing(stroke)
      and stroke.brush == held
  }

  // The eraser's press is a sweep that stays where it is.
  claim if press.in_hand is :erases(radius) and press.marker is none {
    started == :erasing(press.tip, radius)
      and change == Edit.erase([Sweep { from: press.tip, to: press.tip, radius }])
  }

  tip = press.tip
  match (press.in_hand, press.marker) {
    (:marks(end), _) => (:carrying(end, 0, 0), placing(end, tip.x, tip.y))
    (_, some(end)) => {
      spot = sketch.spot_of(end)
      (:carrying(end, spot.x - tip.x, spot.y - tip.y), none)
    }
    (:erases(radius), none) =>
      (:erasing(tip, radius), Edit.erase([Sweep { from: tip, to: tip, radius }]))

    // A stroke's dabs overlap, so it takes two for a click to look as dark.
    (:brushes(held), none) => (:brushing(Stroke(held, tip)), Edit.dabs(held, [tip, tip]))
  }
}

// Returns the edit that the pointer makes by moving to each of these places in turn. It's one edit,
// so that the line is wound once, however many moves have piled up.
pub fn Gesture.follow(edit self, tips: [Tip]) -> Edit? {
  require tips.size > 0

  // However far it goes, a gesture moves no end but the one that it began with.
  claim @carried_end() == (old self).carried_end() and moved_end(result) == @carried_end()

  spec latest = tips[tips.size - 1]
  claim match old self {
    :carrying(end, across, down) =>
      self == old self and puts(result, end, latest.x + across, latest.y + down)

    // Each sweep of the eraser starts where the last one ended, so there's no gap in its way.
    :erasing(from, radius) => self == :erasing(latest, radius)
      and result is some(:erase(sweeps))
      and sweeps.size == tips.size
      and every i in 0..tips.size {
        sweeps[i] == Sweep { from: if i == 0 { from } else { tips[i - 1] }, to: tips[i], radius }
      }
    :brushing(earlier) => self is :brushing(stroke)
      and stroke.brush == earlier.brush
      and (result is none or (result is some(:dabs(used, _)) and used == earlier.brush))
  }

  // A soft brush is taken to every one of the places, in order.
  claim if old self is :brushing(_) { Stroke.move_to.calls.size == tips.size }
  claim before Stroke.move_to(_, tip) { tips.get(Stroke.move_to.calls.size) == tip }

  match edit self {
    :carrying(end, across, down) => {
      tip = tips[tips.size - 1]
      placing(end, tip.x + across, tip.y + down)
    }
    :erasing(from, radius) => {
      var sweeps = List<Sweep>()
      for tip in tips {
        sweeps.push(Sweep { from: replace(edit from, tip), to: tip, radius })
      }

      Edit.erase(sweeps)
    }
    :brushing(stroke) => {
      var dabs = List<Tip>()
      for tip in tips { dabs.extend(stroke.move_to(tip)) }
      if dabs.is_empty() { none } else { Edit.dabs(stroke.brush, dabs) }
    }
  }
}

// Whether an edit puts an end at a position, or as near to it as the margin allows.
spec fn puts(change: Edit?, end: End, x: Int, y: Int) -> Bool {
  change is some(:move_end(moved, spot))
    and moved == end
    and spot.x == max(end_margin, min(x, sheet.width - 1 - end_margin))
    and spot.y == max(end_margin, min(y, sheet.height - 1 - end_margin))
}

fn placing(end: End, x: Int, y: Int) -> Edit {
  :move_end(end, Spot {
    x: x.clamp(end_margin, sheet.width - 1 - end_margin),
    y: y.clamp(end_margin, sheet.height - 1 - end_margin),
  })
}
