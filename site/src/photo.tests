import ./sheet { Spot }

// A photo of three upright bands.
fn bands(colors: [[u8; 4]; 3]) -> List<u8> {
  picture = shading_of(List.filled_by(4 * cell_count, i => colors[i / 4 % 240 / 80][i % 4]))
  [0, 480, 959].map(x => picture.at(Spot { x: sheet.Across(x), y: 300 }))
}

test "a dull photo is stretched from blank to black" {
  expect bands([[160, 160, 160, 255], [145, 145, 145, 255], [100, 100, 100, 255]]) == [0, 64, 255]
}

test "clear pixels are blank, and a single tone is left as it is" {
  expect bands([[0, 0, 0, 0], [55, 55, 55, 255], [0, 0, 0, 0]]) == [0, 200, 0]
  expect bands([[0, 0, 0, 0], [0, 0, 0, 0], [0, 0, 0, 0]]) == [0, 0, 0]
}

test "blue counts as darker than red, and red as darker than green" {
  expect bands([[0, 255, 0, 255], [255, 0, 0, 255], [0, 0, 255, 255]]) == [0, 155, 255]
}
