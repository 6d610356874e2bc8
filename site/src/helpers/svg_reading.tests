// Reads the SVG that the page draws and saves. It shares no code with what writes that.
import codec
import sha256
import ../geometry { Coordinate, Point }
import ../vector { Vector }

pub fn read_path(data: Str) -> List<Point> {
  numbers = data
    .replace("M", "")
    .replace("l", "")
    .words()
    .map(word => { word.to_int() else panic("a path has only whole numbers") })

  var line = List<Point>(), x = 0, y = 0
  for pair in numbers.chunks(2) {
    (x, y) = (x + pair[0], y + pair[1])
    line.push(Point { x: Coordinate(x), y: Coordinate(y) })
  }

  line
}

// The numbers in the first attribute that has this name.
pub fn numbers_after(svg: Str, name: Str) -> List<F64> {
  value = svg.cut_text("{name}\"").1 else panic("there's no {name}")
  value.cut('"').0
    .replace("(", " ")
    .replace(")", " ")
    .words()
    .list()
    .filter_map(word => word.to_float())
}

pub fn lines_in(svg: Str) -> List<List<Point>> {
  svg.split_text(" d=\"M").list()[1..].map(rest => {
    rest.cut('"').0.replace(".", "").split('L').list().map(pair => {
      numbers =
        pair.words().list().map(word => Coordinate(word.to_int() else panic("not a number")))
      Point { x: numbers[0], y: numbers[1] }
    })
  })
}

// Each path of a page, in millimeters from its top left corner, as its transform places it.
pub fn paths_on_paper(file: Str) -> List<List<Vector>> {
  [left, top, scale, across, down] =
    numbers_after(file, "<g transform=") else panic("the picture is moved, scaled and moved")
  lines_in(file).map(line => line.map(point => Vector {
    x: left + scale * (F64(point.x) / 10_000.0 + across),
    y: top + scale * (F64(point.y) / 10_000.0 + down),
  }))
}

// The width of each path, in millimeters.
pub fn widths_on_paper(file: Str) -> List<Text> {
  scale = numbers_after(file, "<g transform=")[2]
  file.lines().filter(line => line.starts_with("<path ")).map(line => {
    (numbers_after(line, "stroke-width=")[0] * scale).to_fixed(2)
  })
}

// The left, top, right and bottom of the rectangle that a page's picture is clipped to.
pub fn clip_of(file: Str) -> [F64; 4] {
  clip = file.cut_text(`<clipPath id="part"><rect`).1 else panic("the picture is clipped")
  expect clip.contains("/></clipPath>\n<g clip-path=\"url(#part)\">")
  (left, top) = (numbers_after(clip, " x=")[0], numbers_after(clip, " y=")[0])
  [left, top, left + numbers_after(clip, " width=")[0], top + numbers_after(clip, " height=")[0]]
}

pub fn rounded(length: F64) -> F64 { (length * 100.0).round() / 100.0 }

pub fn picture_on(file: Str) -> Text {
  [left, top, right, bottom] = clip_of(file)
  "({rounded(left)}, {rounded(top)}) to ({rounded(right)}, {rounded(bottom)})"
}

// The SHA-256 of the files, joined in order.
pub fn hash_of(files: [Text]) -> Text { codec.hex(sha256.sha256(files.join(""))) }
