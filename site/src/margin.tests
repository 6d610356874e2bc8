import test_tabs { open_tab }
import ./grid { Grid, PagesAcross }
import ./helpers/driving { choose_paper, open_with_ends, save_pages }
import ./helpers/svg_reading { numbers_after, rounded }
import ./kinds { Kind }
import ./paper { Paper }
import ./sheet { Spot, pin }

fn overlap(a: Area, b: Area) -> Bool {
  max(a.left, b.left) < min(a.right, b.right) and max(a.top, b.top) < min(a.bottom, b.bottom)
}

fn expect_clear(layout: Layout, mouth: Spot, exit: Spot) {
  var arrows = 0
  for page in 1..=layout.grid.page_count() {
    found = marks(layout, page, pin(mouth, 0), pin(exit, 1))
    arrows += found.count(one => one.sign == :arrow)
    for i, one in found {
      (right, bottom) = (layout.paper.width - one.area.right, layout.paper.height - one.area.bottom)
      expect [one.area.left, one.area.top, right, bottom].all(gap => gap > 50_000)
      expect not overlap(one.area, layout.picture(page))
      expect not found[..i].any(other => overlap(one.area, other.area))
    }
  }

  expect arrows == 4
}

// Each arrow and each word in the margin, with where its middle is and how it's turned.
fn signs_on(file: Str) -> List<Text> {
  file.lines()
    .filter(line => line.starts_with("<text ") or line.starts_with("<polygon "))
    .map(line => {
      [x, y, degrees, ..] = numbers_after(line, "transform=") else panic("it's moved and turned")
      words = (line.cut('>').1 else "").cut('<').0
      "{if words == "" { "arrow" } else { words }} at {rounded(x)} {rounded(y)} by {degrees}"
    })
}

// The middle of each trimming mark, in the top, left, bottom and right margins.
fn trims_on(file: Str) -> Text {
  middles = file.lines().filter(line => line.starts_with("<rect ")).map(line => {
    x = numbers_after(line, " x=")[0] + numbers_after(line, " width=")[0] / 2.0
    y = numbers_after(line, " y=")[0] + numbers_after(line, " height=")[0] / 2.0
    "{rounded(x)} {rounded(y)}"
  })

  middles.join(", ")
}

test "no mark covers anything or nears the edge" (
  size: Paper,
  across: PagesAcross,
  mouth: Spot,
  exit: Spot,
) {
  expect_clear(Layout { paper: size, grid: Grid { across } }, mouth, exit)
}

test "no mark covers anything or nears the edge, with both ends at a page's corner or middle" {
  spot = Spot { x: each(479, 480, 600), y: each(359, 360, 450) }
  expect_clear(Layout { paper: each(Paper.all), grid: Grid { across: 4 } }, spot, spot)
}

test "each page names the neighbors that it has, on their sides" {
  layout = Layout { paper: :letter, grid: Grid { across: 3 } }
  corner = Point { x: 0, y: 0 }
  named = [1, 3, 4, 5, 9].map(page => {
    marks(layout, page, corner, corner)
      .filter_map(one => if one.sign is :neighbor(other) {
        "{one.side.name} {other}"
      } else {
        none
      })
      .join(", ")
  })

  expect named == [
    "bottom 4, right 2",
    "left 2, bottom 6",
    "top 1, bottom 7, right 5",
    "top 2, left 4, bottom 8, right 6",
    "top 6, left 8",
  ]
}

test "the margins have trimming marks and numbers, and arrows on the pages with the ends"
    with test_tabs {
  set_time_limit(120s)
  tab = open_with_ends((100, 100), (860, 100))
  choose_paper(tab, "A4", 2)
  files = save_pages(tab, each(Kind.colorist, Kind.poster), 4)
  expect signs_on(files[0]) == [
    "Page 1 at 42.5 7.1 by 0",
    "arrow at 78.5 11.9 by 0",
    "Mouth at 85.7 11.9 by 0",
    "arrow at 25.4 65 by -90",
    "Mouth at 25.4 72.2 by -90",
    "Joins page 3 at 148.5 203.25 by 0",
    "Joins page 2 at 276.75 105 by 90",
  ]

  expect signs_on(files[1]) == [
    "Page 2 at 42.5 7.1 by 0",
    "Joins page 1 at 20.25 105 by -90",
    "Joins page 4 at 148.5 203.25 by 0",
    "arrow at 218.5 199.85 by 180",
    "Exit at 211.3 199.85 by 0",
    "arrow at 271.6 65 by 90",
    "Exit at 271.6 72.2 by 90",
  ]

  expect files[2..].map(file => signs_on(file).map(sign => Text(sign.cut_text(" at").0)).join(", "))
    == ["Page 3, Joins page 1, Joins page 4", "Page 4, Joins page 2, Joins page 3"]

  // Each trimming mark is in line with a side of the page's own part.
  expect files.map(file => trims_on(file)) == [
    "28.5 7.1, 268.5 7.1, 20.6 15, 20.6 195, 28.5 203.25, 268.5 203.25, 276.75 15, 276.75 195",
    "28.5 7.1, 268.5 7.1, 20.25 15, 20.25 195, 28.5 203.25, 268.5 203.25, 276.4 15, 276.4 195",
    "28.5 6.75, 268.5 6.75, 20.6 15, 20.6 195, 28.5 202.9, 268.5 202.9, 276.75 15, 276.75 195",
    "28.5 6.75, 268.5 6.75, 20.25 15, 20.25 195, 28.5 202.9, 268.5 202.9, 276.4 15, 276.4 195",
  ]
}

test "a poster's trimming marks keep to its own part, whichever sides have strips" with test_tabs {
  set_time_limit(120s)
  tab = open_tab("/")
  choose_paper(tab, "A4", 3)
  files = save_pages(tab, :poster, 9)
  expect [0, 4, 8].map(i => trims_on(files[i])) == [
    "28.5 7.1, 268.5 7.1, 20.6 15, 20.6 195, 28.5 203.25, 268.5 203.25, 276.75 15, 276.75 195",
    "28.5 6.75, 268.5 6.75, 20.25 15, 20.25 195, 28.5 203.25, 268.5 203.25, 276.75 15, 276.75 195",
    "28.5 6.75, 268.5 6.75, 20.25 15, 20.25 195, 28.5 202.9, 268.5 202.9, 276.4 15, 276.4 195",
  ]
}

test "ends on a join have their arrows on the pages below it" with test_tabs {
  set_time_limit(120s)
  tab = open_with_ends((100, 360), (860, 360))
  tab.click("Plump")
  choose_paper(tab, "A4", 2)
  arrows = save_pages(tab, :colorist, 4).map(file => {
    signs_on(file).filter(sign => sign.starts_with("arrow")).join(", ")
  })

  expect arrows == [
    "",
    "",
    "arrow at 78.5 10.15 by 0, arrow at 25.4 15 by -90",
    "arrow at 218.5 198.1 by 180, arrow at 271.6 15 by 90",
  ]
}
