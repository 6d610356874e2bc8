import test_tabs { BrowserTab, css, open_blank_tab, open_tab, wait }
import ./helpers { drag_through, drawn_ends, open_blank_sheet, point_count, tube_near }

with test_tabs

fn dots(tab: BrowserTab) -> List<Text> {
  tab.click("Points")
  (tab.attribute(css("#dots"), "d") else "").split('M').map(dot => Text(dot)).sorted()
}

test "a reload brings back the same points and ends" {
  tab = open_blank_sheet()
  tab.click("Plump")
  drag_through(tab, [(200, 550), (400, 550)])
  drag_through(tab, [(76, 72), (300, 100)])
  drag_through(tab, [(884, 656), (700, 500)])
  before = dots(tab)
  tab.reload()
  expect dots(tab) == before and before.size > 10
  expect drawn_ends(tab) == [(300, 100), (700, 500)]
}

test "what was undone stays undone after a reload, and a blank sheet stays blank" {
  tab = open_blank_sheet()
  drag_through(tab, [(200, 550), (400, 550)])
  tab.click("Undo")
  tab.reload()
  expect point_count(tab) == 0
}

test "two tabs share one doodle, and neither can undo the other's work" {
  first = open_blank_sheet()
  second = open_tab("/")
  drag_through(second, [(200, 550), (400, 550)])
  wait(100ms)
  expect first.is_disabled("Undo")
  drag_through(first, [(600, 150), (800, 150)])
  wait(100ms)
  for tab in [first, second] {
    expect tube_near(tab, 300, 550, 20) > 40 and tube_near(tab, 700, 150, 20) > 40
  }
}

test "a damaged save gives the first picture" {
  tab = open_blank_tab()
  short = `{"cells":"AAAA","mouth":{"x":1,"y":1},"exit":{"x":2,"y":2},"detail":"fine"}`
  tab.store(:local, "doodle", each("nonsense", short))
  tab.visit("/")
  expect point_count(tab) > 1000 and drawn_ends(tab) == [(76, 72), (884, 656)]
}

test "drawing goes on when the browser has no room to keep it" {
  tab = open_blank_sheet()
  tab.set_storage_full(true)
  tab.click("Cat")
  expect point_count(tab) > 1000 and tab.has_text(css("body"), "saved")
}
