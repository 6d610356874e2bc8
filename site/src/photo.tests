import ./shading { cell_count }

const whole_sheet = Frame { across: columns, down: rows }

// A photo of three upright bands.
fn bands(colors: [[u8; 4]; 3]) -> List<u8> {
  picture =
    shading_of(List.filled_by(4 * cell_count, i => colors[i / 4 % 240 / 80][i % 4]), whole_sheet)
  [0, 480, 959].map(x => picture.at(Spot { x: sheet.Across(x), y: 300 }))
}

test "a dull photo is stretched from blank to black" {
  expect bands([[160, 160, 160, 255], [145, 145, 145, 255], [100, 100, 100, 255]]) == [0, 64, 255]
}

test "clear pixels count as white" {
  expect bands([[0, 0, 0, 0], [55, 55, 55, 255], [0, 0, 0, 0]]) == [0, 255, 0]
  expect bands([[0, 0, 0, 0], [192, 0, 0, 255], [0, 0, 0, 255]]) == [0, 198, 255]
  expect bands([[0, 0, 0, 0], [0, 0, 0, 0], [0, 0, 0, 0]]) == [0, 0, 0]
}

test "a photo that's nearly all one tone is left as it is" {
  expect bands([[55, 55, 55, 255], [55, 55, 55, 255], [93, 93, 93, 255]]) == [200, 200, 162]
  expect bands([[55, 55, 55, 255], [55, 55, 55, 255], [94, 94, 94, 255]]) == [255, 255, 0]
}

type Side = Int where 1 <= it <= 20_000

test "a photo of any shape fills its place to within a cell, and its margins are blank and don't count" (
  width: Side,
  height: Side,
) {
  set_time_limit(120s)
  frame = Frame.fitting(width, height)
  gray = List.filled_by(4 * frame.across * frame.down, i => if i % 4 == 3 { u8(255) } else { 55 })
  picture = shading_of(gray, frame)
  scale = min(960.0 / F64(width), 720.0 / F64(height))
  (half_width, half_height) = (F64(width) * scale / 2.0, F64(height) * scale / 2.0)
  expect picture.cells.has(200)
  for y in 0..720 by 3 {
    for x in 0..960 by 3 {
      (aside, above) = ((F64(x) + 0.5 - 480.0).abs(), (F64(y) + 0.5 - 360.0).abs())
      darkness = picture.at(Spot { x, y })
      if aside < half_width - 4.0 and above < half_height - 4.0 { expect darkness == 200 }
      if aside > max(half_width, 4.0) or above > max(half_height, 4.0) { expect darkness == 0 }
    }
  }
}

test "blue counts as darker than red, and red as darker than green" {
  expect bands([[0, 255, 0, 255], [255, 0, 0, 255], [0, 0, 255, 255]]) == [0, 155, 255]
}

// A patch is a run of cells. One is often tiny, or hidden by a later one.
data Patch { color: [u8; 4], start: shading.Cell, length: Length }
type Length = Int where 1 <= it <= 5000
type Patches = List<Patch> where it.size <= 5

fn colors_of(ground: [u8; 4], patches: [Patch]) -> List<[u8; 4]> {
  var colors = List.filled(cell_count, ground)
  for patch in patches {
    colors[patch.start..min(patch.start + patch.length, cell_count)].fill(patch.color)
  }

  colors
}

// How a color looks on white paper, from 0 for white to 255 for black.
fn true_tone(color: [u8; 4]) -> F64 {
  opacity = F64(color[3]) / 255.0
  seen = [0, 1, 2].map(i => F64(color[i]) * opacity + 255.0 * (1.0 - opacity))
  255.0 - (0.299 * seen[0] + 0.587 * seen[1] + 0.114 * seen[2])
}

test "a single cell can be the lightest tone, or the darkest" {
  (ground, speck, darknesses) =
    each(([0, 0, 0, 255], [8, 13, 248, 255], [0, 255]), ([0, 0, 0, 0], [0, 0, 0, 39], [255, 0]))
  bytes = List.filled_by(4 * cell_count, i => u8(if i < 4 { speck[i] } else { ground[i % 4] }))
  expect shading_of(bytes, whole_sheet).cells[..2].map(darkness => Int(darkness)) == darknesses
}

test "any photo's tones are stretched evenly, and no two come closer or change places" (
  ground: [u8; 4],
  patches: Patches,
) {
  set_time_limit(120s)
  colors = colors_of(ground, patches)
  cells = shading_of(colors.flat_map(color => color), whole_sheet).cells
  var pairs = Set<([u8; 4], u8)>()
  for cell, color in colors { pairs.add((color, cells[cell])) }

  tones = pairs.keys().map(((color, darkness)) => (true_tone(color), F64(darkness))).sorted()
  (lightest, darkest) = (tones[0].0, tones[tones.size - 1].0)
  for i, (tone, darkness) in tones {
    is_flat = darkest - lightest < 0.15 * 255.0
    expect darkness.is_near(
      if is_flat { tone } else { 255.0 * (tone - lightest) / (darkest - lightest) },
      0.501,
    )
    for (lighter, its_darkness) in tones[..i] {
      expect darkness - its_darkness >= max(0.0, tone - lighter - 1.0)
    }
  }
}
