// The drawing that's on the sheet, the gesture that's changing it, and its history.
import storage
import extra/undo { History }
import ./brush { Radius, Tip }
import ./doodle { Doodle, Edit, End }
import ./drawing { Drawing, Snapshot }
import ./examples { Example }
import ./gesture { Gesture, Press }
import ./keeping { Kept }
import ./toolbox

// The keyboard counts as one more pointer.
pub const keyboard = -1

// Only the pointer that began a gesture can carry it on, so a second finger does nothing. `tip` is
// where that pointer has got to.
data Hold { pointer: Int, tip: Tip, work: Gesture, before: Snapshot }

// This area outlasts a crash of the browser, which can take a minute of saves from the usual one.
live kept = storage.slot<Kept?>(
  "doodle",
  none,
  from_text: Kept.read,
  area: :unsent,
  on.outside_change: take_up_kept(),
)

// A doodle from an earlier version of the page is in the usual area. It's only ever read.
live kept_earlier = storage.slot<Kept?>("doodle", none)

pub var current = first_drawing()
var hold: Hold? = none
var history = History<Snapshot>.new(max_steps: 60)

pub live can_undo = @history.can_undo()
pub live can_redo = @history.can_redo()

pub live held_tip = @hold?.tip
pub live is_carrying = @hold?.work.carried_end() is not none

pub live stroke_radius: Radius? = match @hold?.work {
  some(:brushing(stroke)) => stroke.brush.radius
  some(:erasing(_, radius)) => radius
  else => none
}

fn first_drawing() -> Drawing {
  saved = @kept.value else @kept_earlier.value
  saved?.drawing() else Drawing(Doodle { picture: Example.cat.picture() })
}

fn keep() { @kept.set(Kept.of(@current)) }

// Another tab has drawn. The history has to go, or Undo here would wipe out that tab's work.
fn take_up_kept() {
  // What's on the sheet, and its history, are only given up for a doodle that has been read.
  claim before Drawing.new(shown, _) {
    any Kept.doodle(_) returned found { found == shown }
  }

  claim before History.clear(_) {
    any Kept.doodle(_) returned found { found is not none }
  }

  found = @kept.value?.drawing() else return
  @hold = none
  @history.clear()
  @current = found
}

// `marker` is the end whose marker was pressed, if the press wasn't on the paper.
pub fn press(pointer: Int, tip: Tip, marker: End?) {
  claim before Drawing.apply(_, change) {
    any gesture.begin(pressed, _) returned begun {
      pressed.tip == tip and pressed.marker == marker and begun.1 == change
    }
  }

  // If this pointer's last gesture is still going, its release was never heard.
  lift(pointer)
  if @hold is not none { return }
  (work, change) = gesture.begin(Press { tip, marker, in_hand: toolbox.in_hand }, @current.doodle)
  begin(pointer, tip, work)
  if change is some(first) { @current.apply(first) }
}

fn begin(pointer: Int, tip: Tip, take work: Gesture) {
  @hold = Hold { pointer, tip, work, before: @current.snapshot() }
}

// `tips` has every place that the pointer has been since it was last heard of.
pub fn move(pointer: Int, tips: [Tip]) {
  require tips.size > 0
  claim before Drawing.apply(_, change) {
    any Gesture.follow(_, followed) returned made { followed == tips and made == change }
  }

  // Winding the line for each place would leave the picture ever farther behind the hand.
  claim Drawing.apply.calls.size <= 1

  if edit @hold is some(held) and held.pointer == pointer {
    held.tip = tips[tips.size - 1]
    if held.work.follow(tips) is some(change) { @current.apply(change) }
  }
}

pub fn lift(pointer: Int) {
  if @hold?.pointer == pointer { finish_gesture() }
}

fn finish_gesture() {
  if @hold.take() is some(held) { record(held.before) }
}

// Takes back all that the gesture has done so far.
pub fn cancel_gesture() {
  if @hold.take() is some(held) { @current.restore(held.before) }
}

// A button that's let go in another window, or after the page has gone, is never reported.
task finish_on_leaving {
  loop {
    await Window.wait_for(["blur", "pagehide"])
    finish_gesture()
  }
}

// Makes a change that isn't part of a gesture.
pub fn make(change: Edit) {
  proved require change is not :move_end(_, _)

  finish_gesture()
  before = @current.snapshot()
  @current.apply(change)
  record(before)
}

// An arrow key that's held down is one gesture, so that its repeats don't fill up the history.
pub fn nudge(end: End, across: Int, down: Int) {
  spot = @current.doodle.spot_of(end)
  tip = Tip.nearest(F64(spot.x + across), F64(spot.y + down))
  if @hold is none { begin(keyboard, tip, :carrying(end, 0, 0)) }
  if @hold?.work == Gesture.carrying(end, 0, 0) { move(keyboard, [tip]) }
}

// A step that came to nothing, such as erasing blank paper, isn't worth undoing. One that changed
// only the line is, since pages may have been printed from the old one.
fn record(take before: Snapshot) {
  if before == @current.snapshot() { return }
  @history.record(before)
  keep()
}

pub fn undo() {
  finish_gesture()
  var shown = @current.snapshot()
  if @history.undo(edit shown) { go_back_to(shown) }
}

pub fn redo() {
  finish_gesture()
  var shown = @current.snapshot()
  if @history.redo(edit shown) { go_back_to(shown) }
}

fn go_back_to(snapshot: Snapshot) {
  @current.restore(snapshot)
  keep()
}
