// Ways for the page tests to draw on the sheet, and to read back what's on it.
import test_tabs { BrowserTab, css, open_tab }
import ./geometry { Coordinate, Point }
import ./sheet { Spot, spot_of }

pub fn open_blank_sheet() -> BrowserTab {
  tab = open_tab("/")
  tab.click("Blank sheet")
  tab
}

pub fn point_at(tab: BrowserTab, x: Int, y: Int) { tab.point_at(css("#sheet"), F64(x), F64(y)) }

pub fn drag_through(tab: BrowserTab, path: [(Int, Int)]) {
  point_at(tab, path[0].0, path[0].1)
  tab.pointer_down()
  for (x, y) in path[1..] { point_at(tab, x, y) }
  tab.pointer_up()
}

pub fn read_path(data: Str) -> List<Point> {
  numbers = data
    .replace("M", "")
    .replace("l", "")
    .words()
    .map(word => { word.to_int() else panic("a path has only whole numbers") })

  var line = List<Point>(), x = 0, y = 0
  for pair in numbers.chunks(2) {
    (x, y) = (x + pair[0], y + pair[1])
    line.push(Point { x: Coordinate(x), y: Coordinate(y) })
  }

  line
}

pub fn drawn_line(tab: BrowserTab) -> List<Point> {
  read_path(tab.attribute(css("#tube"), "d") else panic("the tube has a path"))
}

pub fn drawn_spots(tab: BrowserTab) -> List<Spot> { drawn_line(tab).map(spot_of) }

// How many of the drawn line's points are in a square. The tube has one every few pixels.
pub fn tube_near(tab: BrowserTab, x: Int, y: Int, reach: Int) -> Int {
  drawn_spots(tab).count(spot => (spot.x - x).abs() <= reach and (spot.y - y).abs() <= reach)
}

pub fn point_count(tab: BrowserTab) -> Int {
  (number, _) = tab.texts(css("#point-count"))[0].cut(' ')
  number.replace(",", "").to_int() else panic("the count starts with a number")
}

// Where the drawn tube begins and ends. The markers have to be drawn there too.
pub fn drawn_ends(tab: BrowserTab) -> [(Int, Int); 2] {
  spots = drawn_spots(tab)
  (first, last) = (spots[0], spots[spots.size - 1])
  expect tab.attribute(css(".marker-mouth"), "transform") == "translate({first.x} {first.y})"
  expect tab.attribute(css(".marker-exit"), "transform") == "translate({last.x} {last.y})"
  [(first.x, first.y), (last.x, last.y)]
}
