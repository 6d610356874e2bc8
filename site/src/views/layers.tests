import test_tabs { BrowserTab, css, open_tab, wait }
import ../doodle { Doodle }
import ../drawing { Drawing }
import ../examples { Example }
import ../helpers/driving { drag_through, drawn_line, number, open_blank_sheet, point_count }
import ../helpers/svg_reading { read_path, rounded }

with test_tabs

test "the page draws the drawing's own line, scaled to the sheet" {
  tab = open_tab("/")
  expect drawn_line(tab) == Drawing(Doodle { picture: Example.cat.picture() }).tube.line
  expect tab.attribute(css(".tube-layer .line"), "transform") == "scale({1.0 / 16_381.0})"
  expect tab.attribute(css(".tube-layer"), "viewBox") == "0 0 960 720"
}

test "there are as many dots as the page says, and the tube goes through each exactly once" {
  tab = open_tab("/")
  tab.click("Points")
  drag_through(tab, [(100, 300), (400, 400)])
  dots = (tab.attribute(css("#dots"), "d") else "").replace("h0", "")
    .split('M')
    .list()[1..]
    .map(dot => read_path(dot)[0])
  expect dots.size == point_count(tab) > 1000

  var visits = Map<(Int, Int), Int>()
  for point in drawn_line(tab) { visits.get_or_insert((point.x, point.y), 0) += 1 }
  for dot in dots { expect visits.get((dot.x, dot.y)) == 1 }
}

test "the shading that's shown is where the brush went" {
  tab = open_blank_sheet()
  tab.click("Shading")
  lightest = css(".shading-layer path:first-child")
  expect tab.attribute(lightest, "d") == ""
  tab.type("Size", "8")
  tab.type("Strength", "47")
  drag_through(tab, [(402, 202)])

  // Cells that are 7 pixels or more from the click are too faint to show.
  expect tab.attribute(lightest, "d") == "M99 49.5H103M99 50.5H103M99 51.5H103M99 52.5H102"
}

test "looking at it another way doesn't change the drawing" {
  tab = open_tab("/")
  before = drawn_line(tab)
  tab.click("Line")
  expect tab.count(css("use.pen")) == 1 and tab.count(css("use.wall")) == 0
  tab.click("Squint")
  expect tab.count(css(".squinting")) == 1
  expect drawn_line(tab) == before and tab.is_disabled("Undo")
}

test "the tube is drawn as wide as the thickness that's chosen" {
  tab = open_tab("/")
  expect tab.attribute(css("use.wall"), "stroke-width") == "{4 * 16_381}"
  tab.click("Plump")
  expect tab.attribute(css("use.wall"), "stroke-width") == "{8 * 16_381}"
}

fn pixels_wide(tab: BrowserTab, target: Str) -> F64 {
  rounded(number(tab, css(target), "stroke-width") / 16_381.0)
}

test "the tube, its line, its dots and a sandwich's trail are all in step with the thickness" {
  (thickness, times) = each(("Fine", 1.0), ("Plump", 2.0))
  tab = open_blank_sheet()
  for label in [thickness, "Paper"] { tab.click(label) }
  for place in [".tube-layer", ".preview"] {
    expect pixels_wide(tab, "{place} .wall") == 4.0 * times
    expect pixels_wide(tab, "{place} .inside") == 1.8 * times
  }

  for label in ["Close", "Line"] { tab.click(label) }
  expect pixels_wide(tab, ".pen") == 1.6 * times
  tab.click("Points")
  expect pixels_wide(tab, "#dots") == 3.6 * times
  tab.click("Swallow a sandwich")
  wait(1s)
  expect pixels_wide(tab, ".trail .line") == 2.48 * times
}
