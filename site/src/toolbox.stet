// The tool that's in the doodler's hand, its settings, and how the sheet is shown.
import ./brush { Brush, Effect, Percent, Radius }
import ./doodle { End }
import ./gesture { InHand }

// A tool is a brush with an effect, the eraser, or a way to mark one of the ends.
pub type Job = brushing(Effect) | erasing | marking(End)

pub table Tool | label: Str | key: Str | hint: Str              | job: Job {
  shade        | "Shade"    | "s"      | "Pack the tube in"     | :brushing(:shade)
  lighten      | "Lighten"  | "l"      | "Loosen the tube"      | :brushing(:lighten)
  erase        | "Erase"    | "e"      | "Rub out the points"   | :erasing
  mouth        | "Mouth"    | "m"      | "Mark where it starts" | :marking(:mouth)
  exit         | "Exit"     | "x"      | "Mark where it ends"   | :marking(:exit)
}

pub table Look | label: Str {
  tube         | "Tube"
  line         | "Line"
  points       | "Points"
  shading      | "Shading"
}

// How far a slider runs.
pub data Limits { least: Int, most: Int }

pub const radius_limits = Limits { least: 8, most: 120 }
pub const strength_limits = Limits { least: 10, most: 100 }

pub var look = Look.tube
pub var is_squinting = false
pub var tool = Tool.shade
pub var radius: Radius = 36
pub var strength: Percent = 70

pub live in_hand: InHand = match @tool.job {
  :brushing(effect) => :brushes(Brush { effect, radius: @radius, strength: @strength })
  :erasing => :erases(@radius)
  :marking(end) => :marks(end)
}

pub fn choose(chosen: Tool) { @tool = chosen }

pub fn set_radius(pixels: Int) {
  @radius = pixels.clamp(radius_limits.least, radius_limits.most)
}

pub fn set_strength(percent: Int) {
  @strength = percent.clamp(strength_limits.least, strength_limits.most)
}

pub fn set_look(chosen: Look) { @look = chosen }

pub fn toggle_squint() { @is_squinting = not @is_squinting }
