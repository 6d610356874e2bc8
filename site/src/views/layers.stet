// The shading and the tube each have an <svg> of their own, so that the browser needn't paint them
// again when something moves over them.
import ../path_data { in_units }
import ../shading { columns, rows }
import ../sheet
import ../studio
import ../toolbox

const tone_count = 16

pub view TubeLayer() {
  live line = path_data.of_line(studio.current.tube.line)
  live width = studio.current.doodle.thickness.tube_width

  <svg class="layer tube-layer" viewBox="0 0 {sheet.width} {sheet.height}" aria-hidden="true">
    <defs><path id="tube" d={@line}/></defs>
    <g class="line" transform="scale({path_data.scale})">
      if toolbox.look == :tube {
        <WallAndInside/>
      } else {
        <use href="#tube" class="pen" stroke-width={in_units(@width * 0.4)}/>
      }
      if toolbox.look == :points { <Dots width={@width * 0.9}/> }
    </g>
  </svg>
}

// This draws TubeLayer's path, so it goes in a group that's scaled to that path's units.
pub view WallAndInside() {
  live thickness = studio.current.doodle.thickness

  <use href="#tube" class="wall" stroke-width={in_units(@thickness.tube_width)}/>
  <use href="#tube" class="inside" stroke-width={in_units(@thickness.inside_width())}/>
}

view Dots(width: F64) {
  <path
    id="dots"
    class="wall"
    d={path_data.of_dots(studio.current.points())}
    stroke-width={in_units(width)}
  />
}

// The shading is drawn in flat tones, each darker one over the last, and the style sheet blurs
// them.
pub view ShadingLayer() {
  <svg class="layer shading-layer" viewBox="0 0 {columns} {rows}" aria-hidden="true">
    for tone in 1..=tone_count {
      <path
        d={path_data.of_cells(studio.current.doodle.picture, (2 * tone - 1) * 128 / tone_count)}
        stroke="hsl(345 30% {98 - tone * 80 / tone_count}%)"
        shape-rendering="crispEdges"
      />
    }
  </svg>
}
