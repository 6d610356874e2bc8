// The strips by which pages overlap. These tests read what the saved pages draw, and lay them over
// one another and over the whole picture.
import test_tabs { open_tab }
import ./doodle { Doodle }
import ./drawing { Drawing }
import ./examples { Example }
import ./grid { Grid }
import ./helpers/driving { choose_paper, open_with_ends, save_pages }
import ./helpers/measuring { place_between }
import ./helpers/svg_reading {
  clip_of, lines_in, numbers_after, paths_on_paper, picture_on, widths_on_paper,
}
import ./kinds { Kind }
import ./page_file
import ./paper { Layout, Paper }
import ./picture_file
import ./vector { Vector }

// One straight stroke of a pen, in millimeters.
data Leg { color: Text, width: F64, from: Vector, to: Vector }

fn legs_of(file: Str, paths: [List<Vector>], scale: F64) -> List<Leg> {
  var legs = List<Leg>()
  for i, tag in file.lines().filter(line => line.starts_with("<path ")) {
    (color, width) = (tag.split('"').list()[1], numbers_after(tag, "stroke-width=")[0] * scale)
    for end in 1..paths[i].size {
      legs.push(Leg { color, width, from: paths[i][end - 1], to: paths[i][end] })
    }
  }

  legs
}

fn legs_on_page(file: Str) -> List<Leg> {
  legs_of(file, paths_on_paper(file), numbers_after(file, "<g transform=")[2])
}

// The "Picture only" file, enlarged to this height.
fn legs_of_whole(file: Str, height: F64) -> List<Leg> {
  scale = height / numbers_after(file, "viewBox=")[3]
  paths = lines_in(file).map(line => {
    line.map(point => Vector { x: F64(point.x), y: F64(point.y) } * (scale / 10_000.0))
  })

  legs_of(file, paths, scale)
}

// The legs whose ink could be in a window, in the order that they're drawn, and from its corner.
fn seen_through(legs: [Leg], corner: Vector, size: Vector) -> List<Leg> {
  legs.filter_map(leg => {
    (from, to, half) = (leg.from - corner, leg.to - corner, leg.width / 2.0)
    is_across = max(from.x, to.x) > -half and min(from.x, to.x) < size.x + half
    is_down = max(from.y, to.y) > -half and min(from.y, to.y) < size.y + half
    if is_across and is_down { Leg { ..leg, from, to } } else { none }
  })
}

fn are_alike(first: [Leg], second: [Leg]) -> Bool {
  if first.size != second.size { return false }
  for i, leg in first {
    other = second[i]
    if leg.color != other.color or not leg.width.is_near(other.width, 0.001) { return false }
    if max((leg.from - other.from).length(), (leg.to - other.to).length()) > 0.001 { return false }
  }

  true
}

// The places along the middle of the tube that aren't clipped away, a hundredth of a mm apart.
fn seen_middle(file: Str) -> List<Vector> {
  [left, top, right, bottom] = clip_of(file)
  path = paths_on_paper(file).first() else return []
  var seen = List<Vector>()
  for i in 1..path.size {
    steps = ((path[i] - path[i - 1]).length() * 100.0).ceil().to_int_clamped()
    for step in 0..=steps {
      place = place_between(path[i - 1], path[i], F64(step) / F64(steps))
      if left <= place.x <= right and top <= place.y <= bottom { seen.push(place) }
    }
  }

  seen
}

fn is_at(place: Vector, x: F64, y: F64) -> Bool { (place - Vector { x, y }).length() <= 0.05 }

const four_a4_pictures: List<Text> = [
  "(28.5, 15) to (271.5, 198)",
  "(25.5, 15) to (268.5, 198)",
  "(28.5, 12) to (271.5, 195)",
  "(25.5, 12) to (268.5, 195)",
]

// If each page shows what the whole picture has there, then pages agree wherever they overlap, and
// are that picture when they're trimmed.
test "every page, with its strips, is a window on the one whole picture" {
  set_time_limit(120s)
  shown = Drawing(Doodle { picture: Example.cat.picture(), thickness: :plump })
  (size, kind, left, height) = each(
    (Paper.a4, Kind.colorist, 28.5, 180.0),
    (Paper.letter, Kind.poster, 15.7667, 185.9),
    (Paper.a3, Kind.colorist, 32.0, 267.0),
  )

  for across in 1..=4 {
    whole = legs_of_whole(picture_file.svg(kind, shown), F64(across) * height)
    (layout, width) = (Layout { paper: size, grid: Grid { across } }, height * 4.0 / 3.0)
    for i in 0..across * across {
      (column, row) = (i % across, i / across)
      before = Vector { x: F64(min(column, 1)), y: F64(min(row, 1)) } * 3.0
      after = Vector { x: F64(min(across - 1 - column, 1)), y: F64(min(across - 1 - row, 1)) } * 3.0
      window = before + Vector { x: width, y: height } + after
      on_page = Vector { x: left, y: 15.0 } - before
      on_whole = Vector { x: F64(column) * width, y: F64(row) * height } - before

      file = page_file.svg(kind, layout, i + 1, shown)
      clip = clip_of(file)
      expect (Vector { x: clip[0], y: clip[1] } - on_page).length() < 0.001
      expect (Vector { x: clip[2], y: clip[3] } - on_page - window).length() < 0.001
      expect are_alike(
        seen_through(legs_on_page(file), on_page, window),
        seen_through(whole, on_whole, window),
      )
    }
  }
}

test "a page's strips are its neighbors' first 3 mm, and their corner is the next page's"
    with test_tabs {
  set_time_limit(120s)
  tab = open_tab("/")
  choose_paper(tab, "Letter", 4)
  files = save_pages(tab, :colorist, 16)
  expect clip_of(files[5]).map(edge => edge.to_fixed(2)) == ["12.77", "12.00", "266.63", "203.90"]

  (start, end) = (Vector { x: 15.7667, y: 15.0 }, Vector { x: 263.6333, y: 200.9 })
  for (page, corner, size) in [
    (7, Vector { x: end.x, y: start.y }, Vector { x: 3.0, y: 185.9 }),
    (10, Vector { x: start.x, y: end.y }, Vector { x: 247.8666, y: 3.0 }),
    (11, end, Vector { x: 3.0, y: 3.0 }),
  ] {
    strip = seen_through(legs_on_page(files[5]), corner, size)
    expect not strip.is_empty()
    expect are_alike(strip, seen_through(legs_on_page(files[page - 1]), start, size))
  }
}

test "a tube that's cut at a strip's edge runs on under the margin, so that it has no cap there"
    with test_tabs {
  set_time_limit(120s)
  (kind, widths) = each((Kind.colorist, "2.00 1.16"), (Kind.poster, "2.00 0.90"))
  tab = open_with_ends((100, 100), (860, 100))
  choose_paper(tab, "A4", 2)
  files = save_pages(tab, kind, 4)
  expect files.map(file => picture_on(file)) == four_a4_pictures
  expect files.all(file => file.contains("#fffdf7") == (kind == :poster))
  expect widths_on_paper(files[0]).join(" ") == widths
  expect paths_on_paper(files[0]).all(path => path[path.size - 1].x > 271.5 + 1.0)
  expect paths_on_paper(files[1]).all(path => path[0].x < 25.5 - 1.0)
  expect files.map(file => lines_in(file).size) == [2, 2, 0, 0]
}

test "a slanting tube runs on through each strip that it comes to" with test_tabs {
  set_time_limit(120s)
  tab = open_with_ends((100, 100), (860, 480))
  choose_paper(tab, "A4", 2)
  files = save_pages(tab, :colorist, 4)
  [first, second, third, fourth] = files.map(file => seen_middle(file)) else panic("there are four")
  expect files.map(file => lines_in(file).size) == [2, 2, 0, 2] and third.is_empty()
  expect first.any(place => is_at(place, 268.5, 160.0))
  expect is_at(first[first.size - 1], 271.5, 161.5)
  expect is_at(second[0], 25.5, 158.5) and is_at(second[second.size - 1], 104.5, 198.0)
  expect is_at(fourth[0], 92.5, 12.0) and is_at(fourth[fourth.size - 1], 218.5, 75.0)
}

// The tube's middle is 9 pixels above the join, and so 1.5 mm beyond the strip of the page below.
test "a strip has the wall of a stretch that comes nowhere near the page's own part"
    with test_tabs {
  set_time_limit(120s)
  tab = open_with_ends((100, 351), (860, 351))
  tab.click("Plump")
  choose_paper(tab, "A4", 2)
  for file in save_pages(tab, :colorist, 4)[2..] {
    expect widths_on_paper(file) == ["4.00", "2.32"] and clip_of(file)[1] == 12.0
    expect paths_on_paper(file).all(path => path.all(place => place.y.is_near(10.5, 0.001)))
  }
}

// The line is at 14.5, so its wall is seen from 14.5 + 2.32 / 2 down to 14.5 + 4 / 2.
test "a colorist's page has the wall of a stretch whose middle is on the next page" with test_tabs {
  set_time_limit(120s)
  tab = open_with_ends((100, 359), (860, 359))
  tab.click("Plump")
  choose_paper(tab, "A4", 2)
  for i, file in save_pages(tab, :colorist, 4)[2..] {
    expect widths_on_paper(file) == ["4.00", "2.32"] and picture_on(file) == four_a4_pictures[2 + i]
    expect paths_on_paper(file).all(path => path.all(place => place.y.is_near(14.5, 0.001)))
  }
}

test "a poster's background fills its strips" with test_tabs {
  set_time_limit(120s)
  tab = open_tab("/")
  choose_paper(tab, "A4", 3)
  files = save_pages(tab, :poster, 9)
  expect files.all(
    file => file.contains(`<g clip-path="url(#part)"><rect width="100%" height="100%"`)
  )
  expect [0, 4, 8].map(i => picture_on(files[i]))
    == ["(28.5, 15) to (271.5, 198)", "(25.5, 12) to (271.5, 198)", "(25.5, 12) to (268.5, 195)"]
}
