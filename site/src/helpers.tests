// Ways for the page tests to draw on the sheet, and to read back what's on it.
import test_tabs { BrowserTab, css, open_tab, wait }
import ./geometry { Coordinate, Point }
import ./printing { Print }
import ./sheet { Spot, spot_of }
import ./track { Track }
import ./vector { Vector }

pub fn open_blank_sheet() -> BrowserTab {
  tab = open_tab("/")
  tab.click("Blank sheet")
  tab
}

pub fn open_with_ends(mouth: (Int, Int), exit: (Int, Int)) -> BrowserTab {
  tab = open_blank_sheet()
  drag_through(tab, [(76, 72), mouth])
  drag_through(tab, [(884, 656), exit])
  tab
}

pub fn point_at(tab: BrowserTab, x: Int, y: Int) { tab.point_at(css("#sheet"), F64(x), F64(y)) }

pub fn drag_through(tab: BrowserTab, path: [(Int, Int)]) {
  point_at(tab, path[0].0, path[0].1)
  tab.pointer_down()
  for (x, y) in path[1..] { point_at(tab, x, y) }
  tab.pointer_up()
}

pub fn read_path(data: Str) -> List<Point> {
  numbers = data
    .replace("M", "")
    .replace("l", "")
    .words()
    .map(word => { word.to_int() else panic("a path has only whole numbers") })

  var line = List<Point>(), x = 0, y = 0
  for pair in numbers.chunks(2) {
    (x, y) = (x + pair[0], y + pair[1])
    line.push(Point { x: Coordinate(x), y: Coordinate(y) })
  }

  line
}

pub fn drawn_line(tab: BrowserTab) -> List<Point> {
  read_path(tab.attribute(css("#tube"), "d") else panic("the tube has a path"))
}

pub fn drawn_spots(tab: BrowserTab) -> List<Spot> { drawn_line(tab).map(spot_of) }

// How many of the drawn line's points are in a square. The tube has one every few pixels.
pub fn tube_near(tab: BrowserTab, x: Int, y: Int, reach: Int) -> Int {
  drawn_spots(tab).count(spot => (spot.x - x).abs() <= reach and (spot.y - y).abs() <= reach)
}

pub fn point_count(tab: BrowserTab) -> Int {
  (number, _) = tab.texts(css("#point-count"))[0].cut(' ')
  number.replace(",", "").to_int() else panic("the count starts with a number")
}

pub fn shown_tones(tab: BrowserTab) -> List<Text> {
  List.filled_by(
    16,
    i => tab.attribute(css(".shading-layer path:nth-child({i + 1})"), "d")
      else panic("there are 16 tones"),
  )
}

// Where the drawn tube begins and ends. The markers have to be drawn there too.
pub fn drawn_ends(tab: BrowserTab) -> [(Int, Int); 2] {
  spots = drawn_spots(tab)
  (first, last) = (spots[0], spots[spots.size - 1])
  expect tab.attribute(css(".marker-mouth"), "transform") == "translate({first.x} {first.y})"
  expect tab.attribute(css(".marker-exit"), "transform") == "translate({last.x} {last.y})"
  [(first.x, first.y), (last.x, last.y)]
}

pub fn choose_paper(tab: BrowserTab, paper: Str, across: Int) {
  for label in ["Paper", paper, "{across} across", "Close"] { tab.click(label) }
}

pub fn save(tab: BrowserTab, print: Print) -> Text {
  tab.click("Save")
  tab.click("{print.label} {print.detail}")
  file = tab.downloads().last() else panic("nothing was downloaded")
  expect file.name == print.file_name
  file.text()
}

// A browser only begins ten downloads a second or so.
pub fn save_pages(tab: BrowserTab, print: Print, count: Int) -> List<Text> {
  tab.click("Save")
  tab.click("{print.label} Pick a page…")
  expect tab.count(css(".page-buttons button")) == count
  for page in 1..=count { tab.click("Save page {page}") }
  wait(3s)
  tab.click("Close")
  files = tab.downloads()
  List.filled_by(count, i => {
    file = files[files.size - count + i]
    expect file.name == "long-way-down-{print.name}-page-{i + 1}.svg"
    file.text()
  })
}

// The numbers in the first attribute that has this name.
pub fn numbers_after(svg: Str, name: Str) -> List<F64> {
  value = svg.cut_text("{name}\"").1 else panic("there's no {name}")
  value.cut('"').0
    .replace("(", " ")
    .replace(")", " ")
    .words()
    .list()
    .filter_map(word => word.to_float())
}

pub fn lines_in(svg: Str) -> List<List<Point>> {
  svg.split_text(" d=\"M").list()[1..].map(rest => {
    rest.cut('"').0.replace(".", "").split('L').list().map(pair => {
      numbers =
        pair.words().list().map(word => Coordinate(word.to_int() else panic("not a number")))
      Point { x: numbers[0], y: numbers[1] }
    })
  })
}

// Each path of a page, in millimeters from its top left corner, as its transform places it.
pub fn paths_on_paper(file: Str) -> List<List<Vector>> {
  [left, top, scale, across, down] =
    numbers_after(file, "<g transform=") else panic("the picture is moved, scaled and moved")
  lines_in(file).map(line => line.map(point => Vector {
    x: left + scale * (F64(point.x) / 10_000.0 + across),
    y: top + scale * (F64(point.y) / 10_000.0 + down),
  }))
}

// The width of each path, in millimeters.
pub fn widths_on_paper(file: Str) -> List<Text> {
  scale = numbers_after(file, "<g transform=")[2]
  file.lines().filter(line => line.starts_with("<path ")).map(line => {
    (numbers_after(line, "stroke-width=")[0] * scale).to_fixed(2)
  })
}

// The left, top, right and bottom of the rectangle that a page's picture is clipped to.
pub fn clip_of(file: Str) -> [F64; 4] {
  clip = file.cut_text(`<clipPath id="part"><rect`).1 else panic("the picture is clipped")
  expect clip.contains("/></clipPath>\n<g clip-path=\"url(#part)\">")
  (left, top) = (numbers_after(clip, " x=")[0], numbers_after(clip, " y=")[0])
  [left, top, left + numbers_after(clip, " width=")[0], top + numbers_after(clip, " height=")[0]]
}

// How near any other stretch comes to the start of a line, in widths of the tube. Its own stretch
// is the first two widths of it. The colorist's insides run together at 0.58, and have a whole wall
// between them from 0.79.
pub fn room_at_start(line: [Point], width: F64) -> F64 {
  (way, start, end) = (Track(line), Vector.of(line[0]), Vector.of(line[line.size - 1]))
  (step, units_per_width) = (sheet.units_per_pixel / 4, width * F64(sheet.units_per_pixel))

  // Ends that are close may join, so the other end's way out past this one doesn't count.
  spared = if (end - start).length() <= 2.0 * width { 3.0 * units_per_width } else { 0.0 }
  var room = 1000.0
  for i in 1..line.size {
    (from, to) = (way.distances[i - 1], way.distances[i])
    if (Vector.of(line[i]) - start).length() > sheet.in_pixels(to - from) + 3.0 * width { continue }
    for distance in from..=to by step {
      if 2.0 * units_per_width < F64(distance) <= F64(way.length()) - spared {
        room = min(room, (Vector.of(way.place_at(distance)) - start).length() / width)
      }
    }
  }

  room
}

// This allows for rounding, so that tubes which just touch pass.
pub fn has_walled_ends(line: [Point], width: F64) -> Bool {
  min(room_at_start(line, width), room_at_start(line.reversed(), width)) > 0.999
}
