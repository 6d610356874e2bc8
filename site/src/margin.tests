import ./grid { Grid, PagesAcross }
import ./paper { Paper }
import ./sheet { Spot, pin }

fn overlap(a: Area, b: Area) -> Bool {
  max(a.left, b.left) < min(a.right, b.right) and max(a.top, b.top) < min(a.bottom, b.bottom)
}

fn expect_clear(layout: Layout, mouth: Spot, exit: Spot) {
  var arrows = 0
  for page in 1..=layout.grid.page_count() {
    found = marks(layout, page, pin(mouth, 0), pin(exit, 1))
    arrows += found.count(one => one.sign == :arrow)
    for i, one in found {
      (right, bottom) = (layout.paper.width - one.area.right, layout.paper.height - one.area.bottom)
      expect [one.area.left, one.area.top, right, bottom].all(gap => gap > 50_000)
      expect not overlap(one.area, layout.picture(page))
      expect not found[..i].any(other => overlap(one.area, other.area))
    }
  }

  expect arrows == 4
}

test "no mark covers anything or nears the edge" (
  size: Paper,
  across: PagesAcross,
  mouth: Spot,
  exit: Spot,
) {
  expect_clear(Layout { paper: size, grid: Grid { across } }, mouth, exit)
}

test "nor does it with both ends at a corner of a page, or in its middle" {
  spot = Spot { x: each(479, 480, 600), y: each(359, 360, 450) }
  expect_clear(Layout { paper: each(Paper.all), grid: Grid { across: 4 } }, spot, spot)
}

test "each page names the neighbors that it has, on their sides" {
  layout = Layout { paper: :letter, grid: Grid { across: 3 } }
  corner = Point { x: 0, y: 0 }
  named = [1, 3, 4, 5, 9].map(page => {
    marks(layout, page, corner, corner)
      .filter_map(one => if one.sign is :neighbor(other) {
        "{one.side.name} {other}"
      } else {
        none
      })
      .join(", ")
  })

  expect named == [
    "bottom 4, right 2",
    "left 2, bottom 6",
    "top 1, bottom 7, right 5",
    "top 2, left 4, bottom 8, right 6",
    "top 6, left 8",
  ]
}
