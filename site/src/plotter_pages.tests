// Saves the plotter's pages, and reads back where the line was cut.
import test_tabs { open_tab }
import ./geometry { Point, turn }
import ./helpers/driving { choose_paper, drawn_line, gauge, open_with_ends, save_pages }
import ./helpers/measuring { length_of }
import ./helpers/svg_reading { lines_in, paths_on_paper, widths_on_paper }

with test_tabs

fn spans(file: Str) -> List<Text> {
  paths_on_paper(file).map(path => {
    [path[0], path[path.size - 1]]
      .map(end => "({end.x.to_fixed(2)}, {end.y.to_fixed(2)})")
      .join(" to ")
  })
}

fn length_on(file: Str) -> F64 { paths_on_paper(file).sum(path => length_of(path)) }

fn is_within(file: Str, left: F64, top: F64, right: F64, bottom: F64) -> Bool {
  paths_on_paper(file).all(path => path.all(place => {
    left - 0.001 <= place.x <= right + 0.001 and top - 0.001 <= place.y <= bottom + 0.001
  }))
}

fn tags_in(file: Str) -> List<Text> {
  file.split('<')
    .list()[1..]
    .filter(tag => not tag.starts_with("/"))
    .map(tag => { Text(tag.cut(' ').0.cut('>').0) })
}

// Follows the pieces from the mouth, always taking the first that's left on some page. It gives the
// points that they pass through, and how many pieces are left over.
fn join_up(files: [Text], mouth: Point) -> (List<Point>, Int) {
  var pages = files.map(file => lines_in(file).reversed()), joined: List<Point> = [mouth]
  while pages.find_where(left => left.last()?.first() == joined.last()) is some(page) {
    if pages[page].pop() is some(piece) { joined.extend(piece[1..]) }
  }

  (joined, pages.sum(left => left.size))
}

test "one page of A3 has the plotter's whole line, unbroken" {
  set_time_limit(120s)
  tab = open_tab("/")
  choose_paper(tab, "A3", 1)
  [file] = save_pages(tab, :plotter, 1) else panic("there's one page")
  expect file.contains(`width="420mm" height="297mm" viewBox="0 0 420 297"`)
  expect lines_in(file) == [drawn_line(tab)] and is_within(file, 32.0, 15.0, 388.0, 282.0)
  expect (length_on(file) / 1000.0).to_fixed(2) == "12.33" and widths_on_paper(file) == ["0.59"]
}

test "a plotter's page has its piece and nothing else, and an empty one can be saved" {
  set_time_limit(120s)
  tab = open_with_ends((100, 100), (860, 100))
  choose_paper(tab, "A4", 2)
  expect gauge(tab) == "0.38 m of tube"
  files = save_pages(tab, :plotter, 4)
  expect files.map(file => spans(file))
    == [["(78.50, 65.00) to (268.50, 65.00)"], ["(28.50, 65.00) to (218.50, 65.00)"], [], []]
  expect tags_in(files[0]) == ["svg", "title", "g", "path"]
  expect tags_in(files[3]) == ["svg", "title", "g"] and widths_on_paper(files[0]) == ["0.80"]
}

test "a line along a join is plotted on the pages below it, and one just above on those above" {
  set_time_limit(120s)
  (down, lengths) = each((359, "190 190 0 0"), (360, "0 0 190 190"))
  tab = open_with_ends((100, down), (860, down))
  tab.click("Plump")
  choose_paper(tab, "A4", 2)
  files = save_pages(tab, :plotter, 4)
  expect files.map(file => length_on(file).to_fixed(0)).join(" ") == lengths
  expect files.sum(file => lines_in(file).size) == 2
}

test "the plotter's sixteen pages join end to end into the sheet's line, with none left over" {
  set_time_limit(120s)
  tab = open_tab("/")
  choose_paper(tab, "A4", 4)
  (files, line) = (save_pages(tab, :plotter, 16), drawn_line(tab))
  expect (files.sum(file => length_on(file)) / 1000.0).to_fixed(2) == "33.25"
  expect files.all(file => is_within(file, 28.5, 15.0, 268.5, 195.0))

  (joined, left_over) = join_up(files, line[0])
  var passed = 0
  for point in joined {
    if point == line[passed] {
      passed += 1
    } else {
      // Any other point is a cut, which is on a join and within a unit of the line.
      (a, b) = (line[passed - 1], line[passed])
      expect point.x % (240 * 16_381) == 0 or point.y % (180 * 16_381) == 0
      expect turn(a, b, point).abs() < max((b.x - a.x).abs(), (b.y - a.y).abs())
    }
  }

  expect passed == line.size < joined.size and left_over == 0
}
