import ./sheet { Spot }

// A photo of three upright bands.
fn bands(colors: [[u8; 4]; 3]) -> List<u8> {
  picture = shading_of(List.filled_by(4 * cell_count, i => colors[i / 4 % 240 / 80][i % 4]))
  [0, 480, 959].map(x => picture.at(Spot { x: sheet.Across(x), y: 300 }))
}

test "a dull photo is stretched from blank to black" {
  expect bands([[160, 160, 160, 255], [145, 145, 145, 255], [100, 100, 100, 255]]) == [0, 64, 255]
}

test "clear pixels are blank, and a single tone is left as it is" {
  expect bands([[0, 0, 0, 0], [55, 55, 55, 255], [0, 0, 0, 0]]) == [0, 200, 0]
  expect bands([[0, 0, 0, 0], [0, 0, 0, 0], [0, 0, 0, 0]]) == [0, 0, 0]
}

test "blue counts as darker than red, and red as darker than green" {
  expect bands([[0, 255, 0, 255], [255, 0, 0, 255], [0, 0, 255, 255]]) == [0, 155, 255]
}

// A patch is a run of cells. One is often tiny, or hidden by a later one.
data Patch { color: [u8; 4], start: shading.Cell, length: Length }
type Length = Int where 1 <= it <= 5000
type Patches = List<Patch> where it.size <= 5

fn colors_of(ground: [u8; 4], patches: [Patch]) -> List<[u8; 4]> {
  var colors = List.filled(cell_count, ground)
  for patch in patches {
    colors[patch.start..min(patch.start + patch.length, cell_count)].fill(patch.color)
  }

  colors
}

// How a color looks on white paper, from 0 for white to 255 for black.
fn true_tone(color: [u8; 4]) -> F64 {
  opacity = F64(color[3]) / 255.0
  seen = [0, 1, 2].map(i => F64(color[i]) * opacity + 255.0 * (1.0 - opacity))
  255.0 - (0.299 * seen[0] + 0.587 * seen[1] + 0.114 * seen[2])
}

test "any photo's tones are stretched evenly, and no two come closer or change places" (
  ground: [u8; 4],
  patches: Patches,
) {
  set_time_limit(120s)
  colors = colors_of(ground, patches)
  cells = shading_of(colors.flat_map(color => color)).cells
  var pairs = Set<([u8; 4], u8)>()
  for cell, color in colors { pairs.add((color, cells[cell])) }

  tones = pairs.keys().map(((color, darkness)) => (true_tone(color), F64(darkness))).sorted()
  (lightest, darkest) = (tones[0].0, tones[tones.size - 1].0)
  for i, (tone, darkness) in tones {
    is_flat = darkest - lightest < 0.15 * 255.0
    expect darkness.is_near(
      if is_flat { tone } else { 255.0 * (tone - lightest) / (darkest - lightest) },
      0.501,
    )
    for (lighter, its_darkness) in tones[..i] {
      expect darkness - its_darkness >= max(0.0, tone - lighter - 1.0)
    }
  }
}
