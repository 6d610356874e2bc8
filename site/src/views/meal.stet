// The sandwich, its bulge and the trail that it leaves, as they're drawn on the sheet.
import math { pi }
import ../path_data { in_units }
import ../sandwich
import ../sheet
import ../studio
import ../vector { Vector }

const points_per_stretch = 200

// The bulge is a row of discs along the tube, this many each way and this many pixels apart.
const discs_each_way = 16
const disc_spacing = 2

live tube_width = studio.current.doodle.thickness.tube_width
live inside_width = studio.current.doodle.thickness.inside_width()

// The trail is drawn in stretches, so that only the last of them changes from frame to frame.
pub view TrailLayer() {
  live passed = sandwich.track.points_passed(sandwich.distance)

  <svg
    class="layer trail"
    class.fading={sandwich.stage == :out}
    viewBox="0 0 {sheet.width} {sheet.height}"
    aria-hidden="true"
  >
    <g
      class="line"
      transform="scale({path_data.scale})"
      stroke-width={in_units(@tube_width * 0.62)}
    >
      for start in 0..@passed by points_per_stretch {
        <Stretch start={start} end={min(start + points_per_stretch + 1, @passed)}/>
      }
    </g>
  </svg>
}

view Stretch(start: Int, end: Int) {
  <path d={path_data.of_line(studio.current.tube.line.slice(start, end) else [])}/>
}

// The tube swells smoothly, from its own width at the bulge's tips to its widest in the middle.
fn swelling(disc: Int) -> F64 {
  from_middle = min(F64(disc.abs()) / F64(discs_each_way), 1.0)
  (9.0 + @tube_width * 0.7) * (1.0 + (from_middle * pi).cos()) / 2.0
}

pub view Bulge() {
  <g class="bulge">
    for disc in -discs_each_way..=discs_each_way {
      <Disc class="skin" disc={disc} width={@tube_width}/>
    }
    // The filling runs on past the wall, to cover the wall's round ends.
    for disc in -discs_each_way - 3..=discs_each_way + 3 {
      <Disc class="filling" disc={disc} width={@inside_width}/>
    }
    <g
      id="swallowed"
      transform="translate({sandwich.place.x.to_fixed(1)} {sandwich.place.y.to_fixed(1)})"
    >
      <g transform="scale({0.32 + @tube_width * 0.03})"><Sandwich/></g>
    </g>
  </g>
}

// `width` is how wide it would be with no swelling.
view Disc(disc: Int, width: F64, ...circle) {
  place = Vector.of(
    sandwich.track.place_at(sandwich.distance + disc * disc_spacing * sheet.units_per_pixel)
  )

  <circle cx={place.x} cy={place.y} r={width / 2.0 + swelling(disc)} .../>
}

// The sandwich flying into the mouth, or what's left of it leaving by the exit.
pub view Outside() {
  (mouth, exit) = (studio.current.doodle.mouth, studio.current.doodle.exit)

  if sandwich.stage == :in_mouth {
    <g transform="translate({mouth.x} {mouth.y})"><g class="bitten"><Sandwich/></g></g>
  }
  if sandwich.stage == :out {
    <g transform="translate({exit.x} {exit.y})">
      for crumb in 0..12 {
        <g transform="rotate({crumb * 30})"><circle class="crumb" r={3 + crumb % 3}/></g>
      }
    </g>
  }
}

// It's about 44 pixels wide, with its middle at the origin.
pub view Sandwich() {
  <g class="sandwich">
    <path class="crust" d="M-21 9H21V16H-21Z"/>
    <rect class="tomato" x="-22" y="5" width="44" height="6" rx="3"/>
    <path
      class="lettuce"
      d="M-22 1H22q2 7 -5 5q-4 4 -9 0q-4 4 -8 0q-4 4 -8 0q-5 4 -9 0q-7 2 -5 -5Z"
    />
    <path class="crust" d="M-21 -5H21V1H-21Z"/>
    <path class="bread" d="M-21 -5L3 -18L21 -5Z"/>
  </g>
}
