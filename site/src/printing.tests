import test_tabs { open_tab }
import ./helpers { drag_through, drawn_line, lines_in, save }

with test_tabs

test "the plotter's file has just the line that's on the sheet, at 240 by 180 mm" {
  tab = open_tab("/")
  drag_through(tab, [(100, 300), (400, 400)])
  svg = save(tab, :plotter)
  expect lines_in(svg) == [drawn_line(tab)]
  expect svg.contains(`width="240mm" height="180mm" viewBox="0 0 1572.5760 1179.4320" fill="none"`)
  expect svg.contains(`<path stroke="black" stroke-width="2.6210"`) and not svg.contains("<rect")
}

test "the colorist's file and the poster have that line as a wall and an inside" {
  tab = open_tab("/")
  tab.click("Plump")
  (coloring, poster, line) = (save(tab, :coloring), save(tab, :poster), drawn_line(tab))
  expect lines_in(coloring) == [line, line] and lines_in(poster) == [line, line]
  expect coloring.contains(`"black" stroke-width="13.1048"`)
  expect coloring.contains(`"white" stroke-width="7.6008"`) and poster.contains("#f0708a")
}
