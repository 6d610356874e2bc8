// The sheet, with everything that's drawn on it, and the pointer's handlers.
import browser
import ../brush { Tip }
import ../doodle { End }
import ../sandwich
import ../sheet
import ../studio { keyboard }
import ../toolbox
import ./ends { EndMarker, arrow_step }
import ./layers { ShadingLayer, TubeLayer }
import ./meal { Bulge, Outside, TrailLayer }

const middle = Tip { x: sheet.width / 2, y: sheet.height / 2 }

// The event gives pixels of the screen, and the sheet may be shown at any size.
fn tip_at(event: PointerEvent, client_x: F64, client_y: F64) -> Tip {
  (left, top) = (event.client_x - event.x, event.client_y - event.y)
  scale = F64(sheet.width) / event.width
  Tip.nearest((client_x - left) * scale, (client_y - top) * scale)
}

fn tip_of(event: PointerEvent) -> Tip { tip_at(event, event.client_x, event.client_y) }

// While the page is busy, the browser merges a pointer's moves into one event. This has them all,
// unless the browser can't list them.
fn tips_of(event: PointerEvent) -> List<Tip> {
  moves = match browser.event_of(event.handle)?.as<browser.PointerEvent>() {
    some(merged) if merged.supports("getCoalescedEvents") => merged.get_coalesced_events()
    else => []
  }

  if moves.is_empty() { return [tip_of(event)] }
  moves.map(move => tip_at(event, move.client_x, move.client_y))
}

pub view Easel() {
  // Every pointer moves this, so a gesture that's under way goes by `studio.held_tip` instead.
  var hovered: Tip? = none
  var is_over_marker = false
  live ring: Tip? = studio.held_tip else (if @is_over_marker { none } else { @hovered })

  // The browser says which marker is pressed, so an end is picked up just where it's drawn, at any
  // size. The marker hears the press first, and leaves it here for the sheet.
  var pressed_marker: End? = none

  // The arrow keys move the brush, and the space bar is its button.
  fn steer(event: KeyEvent) {
    from = studio.held_tip else @hovered else middle
    if event.key == " " {
      @hovered = from
      if not event.repeat { studio.press(keyboard, from, none) }
    } else {
      (across, down) = arrow_step(event, 12) else return
      spot = sheet.Spot.nearest(F64(from.x + across), F64(from.y + down))
      tip = Tip { x: spot.x, y: spot.y }
      @hovered = tip
      studio.move(keyboard, [tip])
    }

    @is_over_marker = false
    event.prevent_default()
  }

  <div
    class="sheet look-{toolbox.look.name}"
    class.squinting={toolbox.is_squinting}
    class.brushing={studio.stroke_radius is not none}
  >
    <ShadingLayer/>
    <TubeLayer/>
    if studio.current.point_count() == 0 {
      <p class="hint">
        "Drag across the paper to shade it. You can drag the mouth and the exit too."
      </p>
    }
    if sandwich.is_inside or sandwich.stage == :out { <TrailLayer/> }
    <svg
      id="sheet"
      class="layer surface"
      viewBox="0 0 {sheet.width} {sheet.height}"
      tabindex="0"
      role="application"
      aria-label="The sheet. The arrow keys move the brush, and the space bar presses it down."
      on.keydown={if event.target_is_self { steer(event) }}
      on.keyup={if event.key == " " { studio.lift(keyboard) }}
      on.focusout={
        @hovered = none
        studio.lift(keyboard)
      }
      on.pointerdown={
        marker = @pressed_marker.take()
        if event.button == 0 { studio.press(event.id, tip_of(event), marker) }
      }
      on.pointermove={
        @hovered = tip_of(event)
        @is_over_marker = not event.target_is_self
        studio.move(event.id, tips_of(event))
      }
      on.pointerup={studio.lift(event.id)}
      on.pointercancel={studio.lift(event.id)}
      on.lostpointercapture={
        // A marker that's touched loses the finger to the sheet, and the drag goes on.
        if event.target_is_self { studio.lift(event.id) }
      }
      on.pointerleave={@hovered = none}
    >
      if sandwich.is_inside { <Bulge/> }
      for end in End.all { <EndMarker end={end} on.press={@pressed_marker = end}/> }
      <Outside/>
      if @ring is some(tip) { <BrushRing tip={tip}/> }
    </svg>
  </div>
}

view BrushRing(tip: Tip) {
  has_ring = toolbox.in_hand is not :marks(_) and not studio.is_carrying
  radius = studio.stroke_radius else (if has_ring { toolbox.radius } else { return })

  <g class="ring" transform="translate({tip.x} {tip.y})">
    <circle class="halo" r={radius}/>
    <circle r={radius}/>
  </g>
}
