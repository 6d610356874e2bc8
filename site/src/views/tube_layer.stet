// The tube has an <svg> of its own, so that the browser needn't paint it again when the brush's
// ring or the sandwich moves over it.
import ../path_data { in_units }
import ../sheet
import ../studio

pub view TubeLayer() {
  live line = path_data.of_line(studio.current.tube.line)
  live width = studio.current.doodle.detail.tube_width

  <svg class="layer" viewBox="0 0 {sheet.width} {sheet.height}" aria-hidden="true">
    <defs><path id="tube" d={@line}/></defs>
    <g class="line" transform="scale({path_data.scale})">
      <use href="#tube" class="wall" stroke-width={in_units(@width)}/>
      <use href="#tube" class="inside" stroke-width={in_units(@width * 0.5)}/>
    </g>
  </svg>
}
