// The drawing that's on the sheet, and the gesture that's changing it.
import ./brush { Stroke, Tip }
import ./doodle { Doodle, Edit }
import ./drawing { Drawing }
import ./examples { Example }
import ./toolbox

// Only the pointer that began a gesture can carry it on, so a second finger does nothing.
data Gesture { pointer: Int, stroke: Stroke }

pub var current = Drawing(Doodle { picture: Example.cat.picture() })
var gesture: Gesture? = none

pub fn press(pointer: Int, tip: Tip) {
  if @gesture is not none { return }
  @gesture = Gesture { pointer, stroke: Stroke(toolbox.held_brush, tip) }

  // A stroke's dabs overlap, so it takes two for a click to look as dark.
  @current.apply(:dabs(toolbox.held_brush, [tip, tip]))
}

pub fn move(pointer: Int, tip: Tip) {
  if edit @gesture is some(held) and held.pointer == pointer {
    tips = held.stroke.move_to(tip)
    if not tips.is_empty() { @current.apply(:dabs(held.stroke.brush, tips)) }
  }
}

pub fn lift(pointer: Int) {
  if @gesture?.pointer == pointer { @gesture = none }
}

// Makes a change that isn't part of a gesture.
pub fn make(change: Edit) {
  @gesture = none
  @current.apply(change)
}
