// The places where a point may appear. They're ranked so that the first ten, the first thousand or
// any other number of them are spread evenly over the sheet, with no pattern for the eye to catch.
import ./sheet { Spot }

pub const count = 16_000

// Sites keep away from the edge, so that the tube isn't cut off there.
const margin = 10
const columns = sheet.width - 2 * margin
const rows = sheet.height - 2 * margin

const candidates_per_site = 100
const farthest_felt = 150

pub type Sites { pub readonly ranked: List<Spot> } where ranked.size == count
  claim every site in @ranked {
    0 <= site.x - margin < columns and 0 <= site.y - margin < rows
  }

// Each site is the best of some random pixels: the one that's farthest from the sites so far. The
// seed is fixed, so a saved picture always gets the same points.
pub fn Sites.new() -> Sites {
  // For each pixel, this has the square of the distance to the nearest site.
  var room = List.filled(columns * rows, u16(farthest_felt * farthest_felt))
  var ranked = List<Spot>(), seed: u32 = 1
  for _ in 0..count {
    var best = 0
    for tried in 0..candidates_per_site {
      seed = next_random(seed)
      pixel = Int(seed) % (columns * rows)
      if tried == 0 or room[pixel] > room[best] { best = pixel }
    }

    ranked.push(Spot { x: margin + best % columns, y: margin + best / columns })
    crowd(edit room, best % columns, best / columns)
  }

  Sites { ranked }
}

// This is Marsaglia's xorshift. The page draws over a million numbers as it opens, and 32 bits are
// much quicker in a browser than the 64 that the library's generator uses.
fn next_random(seed: u32) -> u32 {
  var bits = seed ^ (seed <<% 13)
  bits ^= bits >> 17
  bits ^ (bits <<% 5)
}

// Takes room from the pixels round a new site. It was put in about the widest gap that's left, so
// pixels that are much farther off than that already have a nearer site.
fn crowd(edit room: List<u16>, site_x: Int, site_y: Int) {
  reach = Int(room[site_y * columns + site_x]).isqrt() * 5 / 4 + 1
  for y in max(site_y - reach, 0)..min(site_y + reach + 1, rows) {
    for x in max(site_x - reach, 0)..min(site_x + reach + 1, columns) {
      squared_distance = (x - site_x) * (x - site_x) + (y - site_y) * (y - site_y)
      if squared_distance < room[y * columns + x] { room[y * columns + x] = u16(squared_distance) }
    }
  }
}
