import test_tabs { css, open_tab }
import ../crossings { find_clashes }
import ../helpers/driving {
  drag_through, drawn_ends, drawn_line, open_blank_sheet, point_at, point_count, save, shown_tones,
  tube_near,
}
import ../helpers/measuring { has_walled_ends }
import ../helpers/svg_reading { lines_in }

with test_tabs

test "an end is dragged without jumping to the pointer, and without shading" {
  tab = open_blank_sheet()
  drag_through(tab, [(86, 72), (310, 400)])
  drag_through(tab, [(884, 650), (600, 94)])
  expect drawn_ends(tab) == [(300, 400), (600, 100)] and point_count(tab) == 0
}

test "a stroke that starts on the paper beside an end brushes, and leaves the end where it is" {
  tab = open_tab("/")
  before = point_count(tab)
  tab.click("Erase")
  drag_through(tab, [(884, 620), (700, 560)])
  expect drawn_ends(tab) == [(76, 72), (884, 656)] and point_count(tab) < before
}

// The mouth's face ends 24 pixels below its middle. The exit's rim ends 13 pixels to its left, and
// its sign 39 below.
test "an end is picked up wherever it's drawn, and the brush's ring shows wherever it isn't" {
  (x, y, ends) = each(
    (76, 92, [(96, 62), (884, 656)]),
    (76, 102, [(76, 72), (884, 656)]),
    (874, 656, [(76, 72), (904, 646)]),
    (866, 656, [(76, 72), (884, 656)]),
    (862, 691, [(76, 72), (904, 646)]),
  )
  is_on_paper = ends == [(76, 72), (884, 656)]
  tab = open_blank_sheet()
  point_at(tab, x, y)
  expect tab.count(css(".ring")) == Int(is_on_paper)
  tab.pointer_down()
  point_at(tab, x + 20, y - 10)
  expect tab.count(css(".ring")) == Int(is_on_paper)
  tab.pointer_up()
  expect drawn_ends(tab) == ends and (point_count(tab) > 0) == is_on_paper
}

test "a finger carries an end on a phone, where the markers are larger" {
  tab = open_blank_sheet()
  tab.resize(360, 740)
  tab.finger_down(css("#sheet"), 884.0, 702.0)
  tab.finger_move(css("#sheet"), 584.0, 402.0)
  tab.finger_up()
  expect drawn_ends(tab) == [(76, 72), (584, 356)] and point_count(tab) == 0
}

test "a right click on an end isn't remembered by the next stroke" {
  tab = open_blank_sheet()
  point_at(tab, 76, 72)
  tab.right_click(css(".marker-mouth"))
  drag_through(tab, [(200, 550), (400, 550)])
  expect drawn_ends(tab) == [(76, 72), (884, 656)] and point_count(tab) > 0
}

test "the keyboard's brush shades over an end" {
  tab = open_blank_sheet()
  drag_through(tab, [(76, 72), (480, 360)])
  tab.focus(css("#sheet"))
  tab.key_down("space")
  tab.press("left")
  tab.key_up("space")
  expect drawn_ends(tab)[0] == (480, 360) and point_count(tab) > 0
}

test "the ends stay where they were marked through every other edit" {
  set_time_limit(120s)
  tab = open_tab("/")
  tab.click("Mouth")
  drag_through(tab, [(480, 250)])
  tab.click("Exit")
  drag_through(tab, [(500, 300)])
  for tool in ["Shade", "Lighten", "Erase"] {
    tab.click(tool)
    drag_through(tab, [(480, 150), (480, 250), (500, 300), (500, 400)])
    expect drawn_ends(tab) == [(480, 250), (500, 300)]
  }

  for label in ["Plump", "Whale", "Blank sheet", "Planet"] {
    tab.click(label)
    expect drawn_ends(tab) == [(480, 250), (500, 300)]
    expect find_clashes(drawn_line(tab)).is_empty()
  }
}

test "an end that's dragged off the sheet stops at the edge" {
  tab = open_blank_sheet()
  drag_through(tab, [(76, 72), (-60, 300)])
  expect drawn_ends(tab)[0] == (10, 300)
}

test "the two ends can be put in the same place, and parted again" {
  tab = open_tab("/")
  drag_through(tab, [(76, 72), (884, 656)])
  expect drawn_ends(tab) == [(884, 656), (884, 656)] and find_clashes(drawn_line(tab)).is_empty()

  // The exit is drawn on top.
  drag_through(tab, [(884, 656), (100, 100)])
  expect drawn_ends(tab) == [(884, 656), (100, 100)]
}

test "the arrow keys move the end that has the focus" {
  tab = open_blank_sheet()
  tab.press_in(css(".marker-exit"), "left")
  tab.press("shift+up")
  expect drawn_ends(tab) == [(76, 72), (876, 616)]
}

test "an arrow key that's held is one step to undo, and Space on an end doesn't shade" {
  tab = open_blank_sheet()
  tab.focus(css(".marker-mouth"))
  tab.key_down("down")
  for _ in 0..9 { tab.key_repeat("down") }
  tab.key_up("down")
  tab.press("space")
  expect drawn_ends(tab)[0] == (76, 152) and point_count(tab) == 0
  tab.click("Undo")
  expect drawn_ends(tab)[0] == (76, 72)
}

test "while the mouse brushes, neither a finger nor the arrow keys can move an end" {
  tab = open_blank_sheet()
  point_at(tab, 200, 550)
  tab.pointer_down()
  tab.finger_down(css("#sheet"), 76.0, 72.0)
  tab.finger_move(css("#sheet"), 300.0, 100.0)
  tab.finger_up()
  tab.press_in(css(".marker-exit"), "left")
  point_at(tab, 400, 550)
  tab.pointer_up()
  expect drawn_ends(tab) == [(76, 72), (884, 656)] and tube_near(tab, 380, 550, 20) > 40
}

test "an arrow key that's held as the focus goes to the other end moves each from its own place" {
  tab = open_blank_sheet()
  tab.focus(css(".marker-mouth"))
  tab.key_down("left")
  tab.focus(css(".marker-exit"))
  tab.key_repeat("left")
  tab.key_up("left")
  expect drawn_ends(tab) == [(68, 72), (876, 656)]
}

test "changing the tool in the middle of a stroke doesn't move an end" {
  tab = open_blank_sheet()
  point_at(tab, 200, 550)
  tab.pointer_down()
  tab.press("m")
  point_at(tab, 400, 550)
  tab.pointer_up()
  expect drawn_ends(tab) == [(76, 72), (884, 656)] and tube_near(tab, 380, 550, 20) > 40
}

test "an end that's put in the cat's fur has a wall round it, in the colorist's file too" {
  set_time_limit(120s)
  (x, y, thickness, width) = each(
    (690, 310, "Fine", 4.0),
    (410, 180, "Fine", 4.0),
    (410, 180, "Plump", 8.0),
    (690, 310, "Plump", 8.0),
  )
  tab = open_tab("/")
  tab.click(thickness)
  for end, tool in ["Mouth", "Exit"] {
    tab.click(tool)
    drag_through(tab, [(x, y)])
    line = lines_in(save(tab, :colorist))[0]
    expect drawn_ends(tab)[end] == (x, y) and line == drawn_line(tab)
    expect has_walled_ends(line, width)
    tab.click("Undo")
  }
}

test "the points beside an end aren't counted, and come back when it leaves" {
  tab = open_tab("/")
  tones = shown_tones(tab)
  tab.click("Mouth")
  drag_through(tab, [(690, 310)])
  expect 4480 < point_count(tab) < 4490 and shown_tones(tab) == tones
  drag_through(tab, [(76, 72)])
  expect tab.texts(css("#point-count")) == ["4,490 points"] and shown_tones(tab) == tones
}
