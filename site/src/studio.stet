// The drawing that's on the sheet, the gesture that's changing it, and its history.
import storage
import extra/undo { History }
import ./brush { Radius, Stroke, Tip }
import ./doodle { Doodle, Edit, End }
import ./drawing { Drawing, Snapshot }
import ./examples { Example }
import ./keeping { Kept }
import ./sheet { Spot }
import ./sweep { Sweep }
import ./toolbox

const end_margin = 10

// The keyboard counts as one more pointer.
pub const keyboard = -1

// An end that's carried keeps its distance from the pointer, so it doesn't jump when it's picked
// up.
type Work =
  | brushing(Stroke)
  | erasing(from: Tip, radius: Radius)
  | carrying(end: End, across: Int, down: Int)

// Only the pointer that began a gesture can carry it on, so a second finger does nothing.
data Gesture { pointer: Int, work: Work, before: Snapshot }

live kept = storage.slot<Kept?>("doodle", none, on.outside_change: take_up_kept())

pub var current = Drawing(kept_doodle())
var gesture: Gesture? = none
var history = History<Snapshot>.new(max_steps: 60)

pub live can_undo = @history.can_undo()
pub live can_redo = @history.can_redo()

pub live is_carrying = @gesture?.work is some(:carrying(_, _, _))

pub live stroke_radius: Radius? = match @gesture?.work {
  some(:brushing(stroke)) => stroke.brush.radius
  some(:erasing(_, radius)) => radius
  else => none
}

fn kept_doodle() -> Doodle {
  @kept.value?.doodle() else Doodle { picture: Example.cat.picture() }
}

fn keep() { @kept.set(Kept.of(@current.doodle)) }

// Another tab has drawn. The history has to go, or Undo here would wipe out that tab's work.
fn take_up_kept() {
  @gesture = none
  @history.clear()
  @current = Drawing(kept_doodle())
}

// `marker` is the end whose marker was pressed, if the press wasn't on the paper.
pub fn press(pointer: Int, tip: Tip, marker: End?) {
  // If this pointer's last gesture is still going, its release was never heard.
  lift(pointer)
  if @gesture is not none { return }
  if toolbox.tool.end is some(end) {
    begin(pointer, :carrying(end, 0, 0))
    move(pointer, tip)
  } else if marker is some(end) {
    spot = @current.doodle.spot_of(end)
    begin(pointer, :carrying(end, spot.x - tip.x, spot.y - tip.y))
  } else if toolbox.held_brush is some(held) {
    begin(
      pointer,
      if held.effect == :erase { :erasing(tip, held.radius) } else { :brushing(Stroke(held, tip)) },
    )

    // A stroke's dabs overlap, so it takes two for a click to look as dark.
    @current.apply(:dabs(held, [tip, tip]))
  }
}

fn begin(pointer: Int, take work: Work) {
  @gesture = Gesture { pointer, work, before: @current.snapshot() }
}

pub fn move(pointer: Int, tip: Tip) {
  if edit @gesture is some(held) and held.pointer == pointer {
    if held.work.follow(tip) is some(change) { @current.apply(change) }
  }
}

fn Work.follow(edit self, tip: Tip) -> Edit? {
  match edit self {
    :carrying(end, across, down) => placing(end, tip.x + across, tip.y + down)
    :erasing(from, radius) => Edit.rub_out(Sweep { from: replace(edit from, tip), to: tip, radius })
    :brushing(stroke) => {
      tips = stroke.move_to(tip)
      if tips.is_empty() { none } else { Edit.dabs(stroke.brush, tips) }
    }
  }
}

fn placing(end: End, x: Int, y: Int) -> Edit {
  :move_end(end, Spot.nearest(F64(x), F64(y), margin: end_margin))
}

pub fn lift(pointer: Int) {
  if @gesture?.pointer == pointer { finish_gesture() }
}

fn finish_gesture() {
  if @gesture.take() is some(held) { record(held.before) }
}

// Takes back all that the gesture has done so far.
pub fn cancel_gesture() {
  if @gesture.take() is some(held) { @current.restore(held.before) }
}

// A button that's let go in another window is never reported.
task finish_on_blur {
  loop {
    await Window.wait_for(["blur"])
    finish_gesture()
  }
}

// Makes a change that isn't part of a gesture.
pub fn make(change: Edit) {
  finish_gesture()
  before = @current.snapshot()
  @current.apply(change)
  record(before)
}

// An arrow key that's held down is one gesture, so that its repeats don't fill up the history.
pub fn nudge(end: End, across: Int, down: Int) {
  if @gesture is none { begin(keyboard, :carrying(end, 0, 0)) }
  spot = @current.doodle.spot_of(end)
  move(keyboard, Tip.nearest(F64(spot.x + across), F64(spot.y + down)))
}

// A step that came to nothing, such as erasing blank paper, isn't worth undoing.
fn record(take before: Snapshot) {
  if before.doodle == @current.doodle { return }
  @history.record(before)
  keep()
}

pub fn undo() {
  finish_gesture()
  var shown = @current.snapshot()
  if @history.undo(edit shown) { go_back_to(shown) }
}

pub fn redo() {
  finish_gesture()
  var shown = @current.snapshot()
  if @history.redo(edit shown) { go_back_to(shown) }
}

fn go_back_to(snapshot: Snapshot) {
  @current.restore(snapshot)
  keep()
}
