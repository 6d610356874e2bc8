// The tool that's in the doodler's hand, its settings, and how the sheet is shown.
import ./brush { Brush, Effect, Percent, Radius }
import ./doodle { End }

// A tool is either a brush with an effect, or a way to mark one of the ends.
pub table Tool | label: Str | key: Str | hint: Str              | effect: Effect? | end: End? {
  shade        | "Shade"    | "s"      | "Pack the tube in"     | :shade          | none
  lighten      | "Lighten"  | "l"      | "Loosen the tube"      | :lighten        | none
  erase        | "Erase"    | "e"      | "Rub out the points"   | :erase          | none
  mouth        | "Mouth"    | "m"      | "Mark where it starts" | none            | :mouth
  exit         | "Exit"     | "x"      | "Mark where it ends"   | none            | :exit
}

pub table Look | label: Str {
  tube         | "Tube"
  line         | "Line"
  points       | "Points"
  shading      | "Shading"
}

pub var look = Look.tube
pub var is_squinting = false
pub var tool = Tool.shade
pub var radius: Radius = 36
pub var strength: Percent = 70

pub live held_brush =
  @tool.effect.map(effect => Brush { effect, radius: @radius, strength: @strength })

pub fn choose(chosen: Tool) { @tool = chosen }

pub fn set_radius(pixels: Int) { @radius = pixels.clamp(8, 120) }

pub fn set_strength(percent: Int) { @strength = percent.clamp(10, 100) }

pub fn set_look(chosen: Look) { @look = chosen }

pub fn toggle_squint() { @is_squinting = not @is_squinting }
