// The mouth and the exit, as they're drawn on the sheet.
import ../doodle { End }
import ../studio

// The step that an arrow key asks for, in pixels of the sheet.
pub fn arrow_step(event: KeyEvent, size: Int) -> (Int, Int)? {
  if event.ctrl or event.alt or event.meta { return none }
  match event.key {
    "ArrowLeft" => (-size, 0)
    "ArrowRight" => (size, 0)
    "ArrowUp" => (0, -size)
    "ArrowDown" => (0, size)
    else => none
  }
}

pub view EndMarker(end: End, on.press) {
  live spot = studio.current.doodle.spot_of(end)

  <g
    class="marker marker-{end.name}"
    transform="translate({@spot.x} {@spot.y})"
    tabindex="0"
    role="application"
    aria-label="{end.label} marker. The arrow keys move it."
    on.pointerdown={on.press()}
    on.keydown={
      (across, down) = arrow_step(event, if event.shift { 40 } else { 8 }) else return
      event.prevent_default()
      studio.nudge(end, across, down)
    }
    on.keyup={studio.lift(studio.keyboard)}
  >
    <g class="figure">
      match end {
        :mouth => <Mouth/>
        :exit => <Exit/>
      }
    </g>
  </g>
}

view Mouth() {
  <circle class="face" cy="-6" r="29"/>
  for x in [-11, 11] {
    <circle class="eye" cx={x} cy="-19" r="7"/>
    <circle class="pupil" cx={x} cy="-17" r="3.2"/>
  }
  <g class="jaw">
    <path class="throat" d="M-18 -6Q0 -10 18 -6Q17 16 0 16Q-17 16 -18 -6Z"/>
    <path class="tongue" d="M-10 12Q0 2 10 12Q0 18 -10 12Z"/>
    <path class="teeth" d="M-12 -6Q0 -8 12 -6V-1.5H-12Z"/>
  </g>
}

view Exit() {
  <path d="M0 10V20"/>
  <rect class="sign" x="-25" y="17" width="50" height="21" rx="5"/>
  <text y="32.5">"EXIT"</text>
  <circle class="rim" r="12"/>
  <circle class="throat" r="5.5"/>
}
