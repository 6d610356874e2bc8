import test_tabs { BrowserTab, becomes_true, css, open_tab, wait }
import ./geometry
import ./helpers/driving { choose_paper, drag_through, drawn_line, gauge, number, open_blank_sheet }
import ./helpers/svg_reading { read_path, rounded }

with test_tabs

fn bulge_place(tab: BrowserTab) -> Vector {
  transform = tab.attribute(css("#swallowed"), "transform") else ""
  numbers = transform
    .replace("translate(", "")
    .replace(")", "")
    .words()
    .list()
    .map(word => word.to_float() else panic("a translation has two numbers"))
  middle = Vector { x: numbers[0], y: numbers[1] }

  // The widest of the bulge's discs has to be round the sandwich.
  widest = css(".bulge .skin:nth-child(17)")
  expect (Vector { x: number(tab, widest, "cx"), y: number(tab, widest, "cy") } - middle).length()
    < 0.1
  expect number(tab, widest, "r") > 12.0
  middle
}

// The tube on a blank sheet goes 808 pixels across and 584 down, so it's 997 long, or 249 mm.
test "the sandwich goes from the mouth to the exit at its pace" {
  tab = open_blank_sheet()
  expect gauge(tab) == "0.25 m of tube" and tab.count(css(".bulge")) == 0
  tab.click("Amble")
  tab.click("Swallow a sandwich")
  wait(900ms + 5s)
  expect (bulge_place(tab) - Vector { x: 481.0, y: 365.0 }).length() < 6.0
  expect gauge(tab) == "0.12 m of 0.25 m"
  expect (number(tab, css("progress"), "value") / number(tab, css("progress"), "max")).is_near(
    0.5,
    0.01,
  )
  wait(4800ms)
  expect tab.count(css(".bulge")) == 1
  wait(400ms)
  expect gauge(tab) == "Out, after 0.25 m!" and tab.count(css(".bulge")) == 0

  tab.click("Swallow another")
  wait(1s)
  expect (bulge_place(tab) - Vector { x: 76.0, y: 72.0 }).length() < 12.0
}

test "its trail is the tube so far, and in the end the whole tube" {
  tab = open_tab("/")
  tab.set_frame_rate(10)
  tab.click("Plump")
  tab.click("Bolt")
  tab.click("Swallow a sandwich")
  wait(3s)
  (line, so_far) = (drawn_line(tab), trail(tab))
  expect 200 < so_far.size < line.size and line.starts_with(so_far)
  expect (Vector.of(so_far[so_far.size - 1]) - bulge_place(tab)).length() < 10.0
  expect becomes_true(10s, () => tab.is_visible("Swallow another"))
  expect trail(tab) == line
}

fn trail(tab: BrowserTab) -> List<geometry.Point> {
  var points = List
    .filled_by(tab.count(css(".trail path")), i => {
      read_path(tab.attribute(css(".trail path:nth-child({i + 1})"), "d") else "")
    })
    .flatten()
  points.dedup()
  points
}

// The 33 discs of the skin come first, and then the 39 of the filling.
test "the bulge's filling swells from the tube's inside" {
  (thickness, at_tips, in_middle) = each(("Fine", 0.9, 12.7), ("Plump", 1.8, 16.4))
  tab = open_blank_sheet()
  for label in [thickness, "Swallow a sandwich"] { tab.click(label) }
  wait(1s)
  radii = [34, 53, 72].map(i => rounded(number(tab, css(".filling:nth-child({i})"), "r")))
  expect radii == [at_tips, in_middle, at_tips]
}

test "pressing twice gives one sandwich, which can be paused and taken away" {
  tab = open_blank_sheet()
  tab.click("Swallow a sandwich")
  tab.click("Gulp…")
  wait(1500ms)
  tab.click("Pause")
  paused_at = bulge_place(tab)
  wait(5s)
  expect bulge_place(tab) == paused_at
  tab.click("Carry on")
  wait(500ms)
  expect bulge_place(tab).x > paused_at.x + 150.0
  tab.click("Take the sandwich away")
  wait(5s)
  expect gauge(tab) == "0.25 m of tube" and tab.count(css(".bulge, .trail")) == 0
}

test "the sandwich keeps its place when the tube ahead grows, and goes back for new tube behind it" {
  set_time_limit(120s)
  tab = open_tab("/")
  tab.set_frame_rate(10)
  tab.click("Swallow a sandwich")
  wait(4s)
  tab.click("Pause")
  (paused_at, reading) = (bulge_place(tab), gauge(tab))
  drag_through(tab, [(800, 620), (800, 680)])
  expect bulge_place(tab) == paused_at and gauge(tab) != reading

  traveled = trail(tab)
  drag_through(tab, [(350, 150), (350, 200)])
  expect 1 < trail(tab).size < traveled.size and traveled.starts_with(trail(tab))

  tab.click("Blank sheet")
  expect gauge(tab) == "0.00 m of 0.25 m"
  tab.click("Carry on")
  wait(3s)
  expect gauge(tab) == "Out, after 0.25 m!"
  tab.click("Undo")
  expect tab.is_visible("Swallow a sandwich")
}

test "a sandwich doesn't skip to the exit when that's put down on top of it" {
  tab = open_tab("/")
  tab.set_frame_rate(10)
  tab.click("Swallow a sandwich")
  wait(4s)
  tab.click("Pause")
  (spot, gone) = (bulge_place(tab), number(tab, css("progress"), "value"))
  tab.click("Exit")
  drag_through(tab, [(spot.x.to_int_clamped(), spot.y.to_int_clamped())])
  expect number(tab, css("progress"), "value") <= gone
  tab.click("Carry on")
  wait(1s)
  expect tab.is_visible("Pause")
}

test "an edit that leaves the tube as it was doesn't move the sandwich" {
  tab = open_blank_sheet()
  tab.click("Swallow a sandwich")
  wait(1500ms)
  tab.click("Pause")
  paused_at = bulge_place(tab)
  tab.click("Erase")
  drag_through(tab, [(200, 550), (400, 550)])
  expect bulge_place(tab) == paused_at
}

test "a sandwich gets through a tube whose ends are in one pixel" {
  tab = open_blank_sheet()
  drag_through(tab, [(76, 72), (884, 656)])
  tab.click("Swallow a sandwich")
  wait(1s)
  expect gauge(tab) == "Out, after 0.00 m!"
}

// On A4 and 2 across, the 997 pixels of a blank sheet's tube are 499 mm.
test "a change of paper changes the lengths, but not the sandwich's place or its time" {
  tab = open_blank_sheet()
  choose_paper(tab, "A3", 2)
  tab.click("Amble")
  tab.click("Swallow a sandwich")
  wait(900ms + 5s)
  reached = bulge_place(tab)
  expect gauge(tab) == "0.37 m of 0.74 m"
  choose_paper(tab, "A4", 2)
  expect bulge_place(tab) == reached and gauge(tab) == "0.25 m of 0.50 m"
  wait(4800ms)
  expect tab.count(css(".bulge")) == 1
  wait(400ms)
  expect gauge(tab) == "Out, after 0.50 m!"
}
