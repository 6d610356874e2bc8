// Ways for the page tests to work the page, and to read back what it shows.
import test_tabs { BrowserTab, css, open_tab, wait }
import ../geometry { Point }
import ../kinds { Kind }
import ../sheet { Spot, spot_of }
import ./svg_reading { hash_of, read_path }

pub fn open_blank_sheet() -> BrowserTab {
  tab = open_tab("/")
  tab.click("Blank sheet")
  tab
}

pub fn open_with_ends(mouth: (Int, Int), exit: (Int, Int)) -> BrowserTab {
  tab = open_blank_sheet()
  drag_through(tab, [(76, 72), mouth])
  drag_through(tab, [(884, 656), exit])
  tab
}

pub fn point_at(tab: BrowserTab, x: Int, y: Int) { tab.point_at(css("#sheet"), F64(x), F64(y)) }

pub fn drag_through(tab: BrowserTab, path: [(Int, Int)]) {
  point_at(tab, path[0].0, path[0].1)
  tab.pointer_down()
  for (x, y) in path[1..] { point_at(tab, x, y) }
  tab.pointer_up()
}

pub fn drawn_line(tab: BrowserTab) -> List<Point> {
  read_path(tab.attribute(css("#tube"), "d") else panic("the tube has a path"))
}

pub fn drawn_spots(tab: BrowserTab) -> List<Spot> { drawn_line(tab).map(spot_of) }

// How many of the drawn line's points are in a square. The tube has one every few pixels.
pub fn tube_near(tab: BrowserTab, x: Int, y: Int, reach: Int) -> Int {
  drawn_spots(tab).count(spot => (spot.x - x).abs() <= reach and (spot.y - y).abs() <= reach)
}

pub fn number(tab: BrowserTab, target: Str, name: Str) -> F64 {
  tab.attribute(target, name)?.to_float() else panic("the attribute isn't a number")
}

pub fn gauge(tab: BrowserTab) -> Text { tab.texts(css("#length"))[0] }

pub fn point_count(tab: BrowserTab) -> Int {
  (number, _) = tab.texts(css("#point-count"))[0].cut(' ')
  number.replace(",", "").to_int() else panic("the count starts with a number")
}

pub fn shown_tones(tab: BrowserTab) -> List<Text> {
  List.filled_by(
    16,
    i => tab.attribute(css(".shading-layer path:nth-child({i + 1})"), "d")
      else panic("there are 16 tones"),
  )
}

// Where the drawn tube begins and ends. The markers have to be drawn there too.
pub fn drawn_ends(tab: BrowserTab) -> [(Int, Int); 2] {
  spots = drawn_spots(tab)
  (first, last) = (spots[0], spots[spots.size - 1])
  expect tab.attribute(css(".marker-mouth"), "transform") == "translate({first.x} {first.y})"
  expect tab.attribute(css(".marker-exit"), "transform") == "translate({last.x} {last.y})"
  [(first.x, first.y), (last.x, last.y)]
}

pub fn choose_paper(tab: BrowserTab, paper: Str, across: Int) {
  for label in ["Paper", paper, "{across} across", "Close"] { tab.click(label) }
}

pub fn save(tab: BrowserTab, kind: Kind) -> Text {
  tab.click("Save")
  tab.click("{kind.label} {kind.caption}")
  file = tab.downloads().last() else panic("nothing was downloaded")
  expect file.name == kind.file_name
  file.text()
}

// The count of points, the length of the tube, and how the plotter's file's hash begins.
pub fn summary(tab: BrowserTab) -> (Int, Text, Text) {
  (point_count(tab), gauge(tab), hash_of([save(tab, :plotter)]).first_bytes(8))
}

// A browser only begins ten downloads a second or so.
pub fn save_pages(tab: BrowserTab, kind: Kind, count: Int) -> List<Text> {
  tab.click("Save")
  tab.click("{kind.label} Pick a page…")
  expect tab.count(css(".page-buttons button")) == count
  for page in 1..=count { tab.click("Save page {page}") }
  wait(3s)
  tab.click("Close")
  (files, name) = (tab.downloads(), if kind == :colorist { "coloring" } else { kind.name })
  List.filled_by(count, i => {
    file = files[files.size - count + i]
    expect file.name == "long-way-down-{name}-page-{i + 1}.svg"
    file.text()
  })
}
