// The three thicknesses that the tube can have.
import json { Json }
import ./sheet
import ./sites
import ./walls { Width }

type SiteCount = Int where 0 < it <= sites.count

// How many points a black sheet gets, and how wide a tube fits between them, in pixels.
pub table Thickness | label: Str | most_points: SiteCount | tube_width: F64 {
  plump             | "Plump"    | 4_000                  | 8.0
  medium            | "Medium"   | 9_000                  | 5.3
  fine              | "Fine"     | 16_000                 | 4.0
}

// Kept doodles have the word that earlier versions used.
pub Thickness is Json { plump as "coarse" }

expect Thickness.all.all(thickness => thickness.tube_width / 2.0 < F64(sheet.border))

// The tube is its wall, with the inside drawn over the middle of that. This is how it looks on the
// sheet and on a poster.
pub fn Thickness.inside_width(self) -> F64 { @tube_width * 0.45 }

pub fn Thickness.width_in_units(self) -> Width {
  (@tube_width * F64(sheet.units_per_pixel)).to_int_clamped(1, walls.widest)
}

expect Thickness.all.map(thickness => thickness.width_in_units()) == [131_048, 86_819, 65_524]
