import test_tabs { css, open_tab }
import ./helpers/driving { choose_paper, drag_through, drawn_line, save, summary }
import ./helpers/svg_reading { hash_of, lines_in }

with test_tabs

test "the plotter's file has just the line that's on the sheet, at 240 by 180 mm" {
  tab = open_tab("/")
  drag_through(tab, [(100, 300), (400, 400)])
  svg = save(tab, :plotter)
  expect lines_in(svg) == [drawn_line(tab)]
  expect svg.contains(`width="240mm" height="180mm" viewBox="0 0 1572.5760 1179.4320" fill="none"`)
  expect svg.contains(`<path stroke="black" stroke-width="2.6210"`) and not svg.contains("<rect")
}

test "the colorist's file and the poster have that line as a wall and an inside" {
  tab = open_tab("/")
  tab.click("Plump")
  (colorist, poster, line) = (save(tab, :colorist), save(tab, :poster), drawn_line(tab))
  expect lines_in(colorist) == [line, line] and lines_in(poster) == [line, line]
  expect colorist.contains(`"black" stroke-width="13.1048"`)
  expect colorist.contains(`"white" stroke-width="7.6008"`) and poster.contains("#f0708a")
}

// The hashes are of the files that were saved before there was any choice of paper.
test "the opening cat's three files are byte for byte what they have always been" {
  set_time_limit(120s)
  tab = open_tab("/")
  if each(false, true) {
    choose_paper(tab, "A4", 3)
    for label in ["Paper", "Picture only", "Close"] { tab.click(label) }
  }

  expect Kind.all.map(kind => hash_of([save(tab, kind)])) == [
    "8dc21d66b8e173361040dd8018cce4d5635f5f48c95ca8a9cb7eec9d8d23375b",
    "aff0d2eee1ff9ba2fb32685f4017187c2669d82330f5fc61c30823418c6d400e",
    "f804b87b4c94856b84578309690551d1a7b6c2d8df81f9665b301f54e875a142",
  ]
}

test "an example at each thickness has the very line that it has always had" {
  set_time_limit(120s)
  (thickness, example, points, meters, hash) = each(
    ("Plump", "Whale", 1318, "4.74", "84ab431e"),
    ("Medium", "Planet", 2257, "5.94", "50208080"),
    ("Fine", "Whale", 5360, "9.20", "fe509f61"),
  )

  tab = open_tab("/")
  for label in [thickness, example] { tab.click(label) }
  expect summary(tab) == (points, "{meters} m of tube", hash)
}

test "a stroke and a moved end give the very line that they always have, after a reload too" {
  set_time_limit(120s)
  tab = open_tab("/")
  tab.focus(css("#sheet"))
  tab.key_down("space")
  for _ in 0..10 { tab.press("left") }
  tab.key_up("space")
  expect summary(tab) == (4576, "8.43 m of tube", "baf2ec41")
  tab.click("Mouth")
  drag_through(tab, [(690, 310)])
  expect summary(tab) == (4572, "8.39 m of tube", "2d3bcfb2")
  tab.reload()
  expect summary(tab) == (4572, "8.39 m of tube", "2d3bcfb2")
}
