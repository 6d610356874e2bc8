// The tool that's in the doodler's hand, and its settings.
import ./brush { Brush, Effect, Percent, Radius }

pub table Tool | label: Str {
  shade        | "Shade"
  lighten      | "Lighten"
  erase        | "Erase"
}

pub var tool = Tool.shade
pub var radius: Radius = 36
pub var strength: Percent = 70

pub live held_brush = Brush { effect: effect_of(@tool), radius: @radius, strength: @strength }

table effect_of(chosen: Tool) -> Effect {
  :shade   => :shade
  :lighten => :lighten
  :erase   => :erase
}

pub fn choose(chosen: Tool) { @tool = chosen }

pub fn set_radius(pixels: Int) { @radius = pixels.clamp(8, 120) }

pub fn set_strength(percent: Int) { @strength = percent.clamp(10, 100) }
