import test_tabs { BrowserTab, open_tab }
import ./geometry { Point, turn }
import ./helpers/driving {
  choose_paper, drag_through, drawn_line, gauge, open_with_ends, save_pages,
}
import ./helpers/measuring { length_of }
import ./helpers/svg_reading {
  clip_of, hash_of, lines_in, numbers_after, paths_on_paper, widths_on_paper,
}
import ./printing { Print }
import ./vector { Vector }

with test_tabs

fn spans(file: Str) -> List<Text> {
  paths_on_paper(file).map(path => {
    [path[0], path[path.size - 1]]
      .map(end => "({end.x.to_fixed(2)}, {end.y.to_fixed(2)})")
      .join(" to ")
  })
}

fn length_on(file: Str) -> F64 { paths_on_paper(file).sum(path => length_of(path)) }

fn is_within(file: Str, left: F64, top: F64, right: F64, bottom: F64) -> Bool {
  paths_on_paper(file).all(path => path.all(place => {
    left - 0.001 <= place.x <= right + 0.001 and top - 0.001 <= place.y <= bottom + 0.001
  }))
}

fn tags_in(file: Str) -> List<Text> {
  file.split('<')
    .list()[1..]
    .filter(tag => not tag.starts_with("/"))
    .map(tag => { Text(tag.cut(' ').0.cut('>').0) })
}

test "one page of A3 has the plotter's whole line, unbroken" {
  set_time_limit(120s)
  tab = open_tab("/")
  choose_paper(tab, "A3", 1)
  [file] = save_pages(tab, :plotter, 1) else panic("there's one page")
  expect file.contains(`width="420mm" height="297mm" viewBox="0 0 420 297"`)
  expect lines_in(file) == [drawn_line(tab)] and is_within(file, 32.0, 15.0, 388.0, 282.0)
  expect (length_on(file) / 1000.0).to_fixed(2) == "12.33" and widths_on_paper(file) == ["0.59"]
}

test "a plotter's page has its piece and nothing else, and an empty one can be saved" {
  set_time_limit(120s)
  tab = open_with_ends((100, 100), (860, 100))
  choose_paper(tab, "A4", 2)
  expect gauge(tab) == "0.38 m of tube"
  files = save_pages(tab, :plotter, 4)
  expect files.map(file => spans(file))
    == [["(78.50, 65.00) to (268.50, 65.00)"], ["(28.50, 65.00) to (218.50, 65.00)"], [], []]
  expect tags_in(files[0]) == ["svg", "title", "g", "path"]
  expect tags_in(files[3]) == ["svg", "title", "g"] and widths_on_paper(files[0]) == ["0.80"]
}

test "a line along a join is plotted on the pages below it, and one just above on those above" {
  set_time_limit(120s)
  (down, lengths) = each((359, "190 190 0 0"), (360, "0 0 190 190"))
  tab = open_with_ends((100, down), (860, down))
  tab.click("Plump")
  choose_paper(tab, "A4", 2)
  files = save_pages(tab, :plotter, 4)
  expect files.map(file => length_on(file).to_fixed(0)).join(" ") == lengths
  expect files.sum(file => lines_in(file).size) == 2
}

// Follows the pieces from the mouth, always taking the first that's left on some page. It gives the
// points that they pass through, and how many pieces are left over.
fn join_up(files: [Text], mouth: Point) -> (List<Point>, Int) {
  var pages = files.map(file => lines_in(file).reversed()), joined: List<Point> = [mouth]
  while pages.find_where(left => left.last()?.first() == joined.last()) is some(page) {
    if pages[page].pop() is some(piece) { joined.extend(piece[1..]) }
  }

  (joined, pages.sum(left => left.size))
}

test "the plotter's sixteen pages join end to end into the sheet's line, with none left over" {
  set_time_limit(120s)
  tab = open_tab("/")
  choose_paper(tab, "A4", 4)
  (files, line) = (save_pages(tab, :plotter, 16), drawn_line(tab))
  expect (files.sum(file => length_on(file)) / 1000.0).to_fixed(2) == "33.25"
  expect files.all(file => is_within(file, 28.5, 15.0, 268.5, 195.0))

  (joined, left_over) = join_up(files, line[0])
  var passed = 0
  for point in joined {
    if point == line[passed] {
      passed += 1
    } else {
      // Any other point is a cut, which is on a join and within a unit of the line.
      (a, b) = (line[passed - 1], line[passed])
      expect point.x % (240 * 16_381) == 0 or point.y % (180 * 16_381) == 0
      expect turn(a, b, point).abs() < max((b.x - a.x).abs(), (b.y - a.y).abs())
    }
  }

  expect passed == line.size < joined.size and left_over == 0
}

// The hashes are of the files that were saved before pages had any overlap.
test "the plotter's sixteen pages of the opening cat are byte for byte what they were" {
  set_time_limit(120s)
  tab = open_tab("/")
  choose_paper(tab, "A4", 4)
  expect hash_of(save_pages(tab, :plotter, 16))
    == "277811b92b09c6e4b8be2a9c94f8ba967dc0c54875cfa4bc363ef818e583a9e1"
}

test "so are a colorist's page and a poster's that have no neighbor" {
  set_time_limit(120s)
  tab = open_tab("/")
  choose_paper(tab, "A3", 1)
  files = save_pages(tab, :coloring, 1) + save_pages(tab, :poster, 1)
  expect picture_on(files[1]) == "(32, 15) to (388, 282)"
  expect hash_of(files) == "83a6f2b1463e4d9b2af3147bd951f01418a27ca2438f2a878ca0fe67e0c60f05"
}

fn picture_on(file: Str) -> Text {
  [left, top, right, bottom] = clip_of(file)
  "({rounded(left)}, {rounded(top)}) to ({rounded(right)}, {rounded(bottom)})"
}

const four_a4_pictures: List<Text> = [
  "(28.5, 15) to (271.5, 198)",
  "(25.5, 15) to (268.5, 198)",
  "(28.5, 12) to (271.5, 195)",
  "(25.5, 12) to (268.5, 195)",
]

test "a tube that's cut at a strip's edge runs on under the margin, so that it has no cap there" {
  set_time_limit(120s)
  (print, widths) = each((Print.coloring, "2.00 1.16"), (Print.poster, "2.00 0.90"))
  tab = open_with_ends((100, 100), (860, 100))
  choose_paper(tab, "A4", 2)
  files = save_pages(tab, print, 4)
  expect files.map(file => picture_on(file)) == four_a4_pictures
  expect files.all(file => file.contains("#fffdf7") == (print == :poster))
  expect widths_on_paper(files[0]).join(" ") == widths
  expect paths_on_paper(files[0]).all(path => path[path.size - 1].x > 271.5 + 1.0)
  expect paths_on_paper(files[1]).all(path => path[0].x < 25.5 - 1.0)
  expect files.map(file => lines_in(file).size) == [2, 2, 0, 0]
}

// The places along the middle of the tube that aren't clipped away, a hundredth of a mm apart.
fn seen_middle(file: Str) -> List<Vector> {
  [left, top, right, bottom] = clip_of(file)
  path = paths_on_paper(file).first() else return []
  var seen = List<Vector>()
  for i in 1..path.size {
    steps = ((path[i] - path[i - 1]).length() * 100.0).ceil().to_int_clamped()
    for step in 0..=steps {
      place = path[i - 1].toward(path[i], F64(step) / F64(steps))
      if left <= place.x <= right and top <= place.y <= bottom { seen.push(place) }
    }
  }

  seen
}

fn is_at(place: Vector, x: F64, y: F64) -> Bool { (place - Vector { x, y }).length() <= 0.05 }

test "a slanting tube runs on through each strip that it comes to" {
  set_time_limit(120s)
  tab = open_with_ends((100, 100), (860, 480))
  choose_paper(tab, "A4", 2)
  files = save_pages(tab, :coloring, 4)
  [first, second, third, fourth] = files.map(file => seen_middle(file)) else panic("there are four")
  expect files.map(file => lines_in(file).size) == [2, 2, 0, 2] and third.is_empty()
  expect first.any(place => is_at(place, 268.5, 160.0))
  expect is_at(first[first.size - 1], 271.5, 161.5)
  expect is_at(second[0], 25.5, 158.5) and is_at(second[second.size - 1], 104.5, 198.0)
  expect is_at(fourth[0], 92.5, 12.0) and is_at(fourth[fourth.size - 1], 218.5, 75.0)
}

// The tube's middle is 9 pixels above the join, and so 1.5 mm beyond the strip of the page below.
test "a strip has the wall of a stretch that comes nowhere near the page's own part" {
  set_time_limit(120s)
  tab = open_with_ends((100, 351), (860, 351))
  tab.click("Plump")
  choose_paper(tab, "A4", 2)
  for file in save_pages(tab, :coloring, 4)[2..] {
    expect widths_on_paper(file) == ["4.00", "2.32"] and clip_of(file)[1] == 12.0
    expect paths_on_paper(file).all(path => path.all(place => place.y.is_near(10.5, 0.001)))
  }
}

test "a poster's background fills its strips, and its trimming marks keep to its own part" {
  set_time_limit(120s)
  tab = open_tab("/")
  choose_paper(tab, "A4", 3)
  files = save_pages(tab, :poster, 9)
  expect files.all(
    file => file.contains(`<g clip-path="url(#part)"><rect width="100%" height="100%"`)
  )
  expect [0, 4, 8].map(i => picture_on(files[i]))
    == ["(28.5, 15) to (271.5, 198)", "(25.5, 12) to (271.5, 198)", "(25.5, 12) to (268.5, 195)"]
  expect [0, 4, 8].map(i => trims_on(files[i])) == [
    "28.5 7.1, 268.5 7.1, 20.6 15, 20.6 195, 28.5 203.25, 268.5 203.25, 276.75 15, 276.75 195",
    "28.5 6.75, 268.5 6.75, 20.25 15, 20.25 195, 28.5 203.25, 268.5 203.25, 276.75 15, 276.75 195",
    "28.5 6.75, 268.5 6.75, 20.25 15, 20.25 195, 28.5 202.9, 268.5 202.9, 276.4 15, 276.4 195",
  ]
}

// The line is at 14.5, so its wall is seen from 14.5 + 2.32 / 2 down to 14.5 + 4 / 2.
test "a colorist's page has the wall of a stretch whose middle is on the next page" {
  set_time_limit(120s)
  tab = open_with_ends((100, 359), (860, 359))
  tab.click("Plump")
  choose_paper(tab, "A4", 2)
  for i, file in save_pages(tab, :coloring, 4)[2..] {
    expect widths_on_paper(file) == ["4.00", "2.32"] and picture_on(file) == four_a4_pictures[2 + i]
    expect paths_on_paper(file).all(path => path.all(place => place.y.is_near(14.5, 0.001)))
  }
}

test "every wall on a page is drawn before any inside, as on the whole picture" {
  set_time_limit(120s)
  tab = open_tab("/")
  choose_paper(tab, "Letter", 2)
  for file in save_pages(tab, :coloring, 4) {
    (lines, widths) = (lines_in(file), widths_on_paper(file))
    half = lines.size / 2
    expect half > 1 and lines[..half] == lines[half..]
    expect widths == List.filled(half, Text("2.07")) + List.filled(half, Text("1.20"))
  }
}

fn fourth_pages(tab: BrowserTab) -> List<Text> {
  tab.click("Paper")
  ["Plotter", "Colorist", "Poster"].map(kind => {
    tab.click(kind)
    tab.click("Save page 4")
    tab.downloads().last()?.text() else panic("nothing was downloaded")
  })
}

test "a page's three files are the very same after a reload, and in a second tab" {
  set_time_limit(120s)
  tab = open_tab("/")
  choose_paper(tab, "A3", 2)
  drag_through(tab, [(300, 600), (700, 620)])
  before = fourth_pages(tab)
  expect Set.of(before).size == 3 and before.all(file => file.contains(`width="420mm"`))
  tab.reload()
  expect [fourth_pages(tab) == before, fourth_pages(open_tab("/")) == before] == [true, true]
}

fn rounded(length: F64) -> F64 { (length * 100.0).round() / 100.0 }

// Each arrow and each word in the margin, with where its middle is and how it's turned.
fn signs_on(file: Str) -> List<Text> {
  file.lines()
    .filter(line => line.starts_with("<text ") or line.starts_with("<polygon "))
    .map(line => {
      [x, y, degrees, ..] = numbers_after(line, "transform=") else panic("it's moved and turned")
      words = (line.cut('>').1 else "").cut('<').0
      "{if words == "" { "arrow" } else { words }} at {rounded(x)} {rounded(y)} by {degrees}"
    })
}

// The middle of each trimming mark, in the top, left, bottom and right margins.
fn trims_on(file: Str) -> Text {
  middles = file.lines().filter(line => line.starts_with("<rect ")).map(line => {
    x = numbers_after(line, " x=")[0] + numbers_after(line, " width=")[0] / 2.0
    y = numbers_after(line, " y=")[0] + numbers_after(line, " height=")[0] / 2.0
    "{rounded(x)} {rounded(y)}"
  })

  middles.join(", ")
}

test "the margins have trimming marks and numbers, and arrows on the pages with the ends" {
  set_time_limit(120s)
  tab = open_with_ends((100, 100), (860, 100))
  choose_paper(tab, "A4", 2)
  files = save_pages(tab, each(Print.coloring, Print.poster), 4)
  expect signs_on(files[0]) == [
    "Page 1 at 42.5 7.1 by 0",
    "arrow at 78.5 11.9 by 0",
    "Mouth at 85.7 11.9 by 0",
    "arrow at 25.4 65 by -90",
    "Mouth at 25.4 72.2 by -90",
    "Joins page 3 at 148.5 203.25 by 0",
    "Joins page 2 at 276.75 105 by 90",
  ]

  expect signs_on(files[1]) == [
    "Page 2 at 42.5 7.1 by 0",
    "Joins page 1 at 20.25 105 by -90",
    "Joins page 4 at 148.5 203.25 by 0",
    "arrow at 218.5 199.85 by 180",
    "Exit at 211.3 199.85 by 0",
    "arrow at 271.6 65 by 90",
    "Exit at 271.6 72.2 by 90",
  ]

  expect files[2..].map(file => signs_on(file).map(sign => Text(sign.cut_text(" at").0)).join(", "))
    == ["Page 3, Joins page 1, Joins page 4", "Page 4, Joins page 2, Joins page 3"]

  // Each trimming mark is in line with a side of the page's own part.
  expect files.map(file => trims_on(file)) == [
    "28.5 7.1, 268.5 7.1, 20.6 15, 20.6 195, 28.5 203.25, 268.5 203.25, 276.75 15, 276.75 195",
    "28.5 7.1, 268.5 7.1, 20.25 15, 20.25 195, 28.5 203.25, 268.5 203.25, 276.4 15, 276.4 195",
    "28.5 6.75, 268.5 6.75, 20.6 15, 20.6 195, 28.5 202.9, 268.5 202.9, 276.75 15, 276.75 195",
    "28.5 6.75, 268.5 6.75, 20.25 15, 20.25 195, 28.5 202.9, 268.5 202.9, 276.4 15, 276.4 195",
  ]
}

test "ends on a join have their arrows on the pages below it" {
  set_time_limit(120s)
  tab = open_with_ends((100, 360), (860, 360))
  tab.click("Plump")
  choose_paper(tab, "A4", 2)
  arrows = save_pages(tab, :coloring, 4).map(file => {
    signs_on(file).filter(sign => sign.starts_with("arrow")).join(", ")
  })

  expect arrows == [
    "",
    "",
    "arrow at 78.5 10.15 by 0, arrow at 25.4 15 by -90",
    "arrow at 218.5 198.1 by 180, arrow at 271.6 15 by 90",
  ]
}
