import test_tabs { css, open_tab }
import ../crossings { find_clashes }
import ../helpers { drag_through, drawn_ends, drawn_line, open_blank_sheet, point_count }

with test_tabs

test "an end is dragged without jumping to the pointer, and without shading" {
  tab = open_blank_sheet()
  drag_through(tab, [(86, 72), (310, 400)])
  drag_through(tab, [(884, 650), (600, 94)])
  expect drawn_ends(tab) == [(300, 400), (600, 100)] and point_count(tab) == 0
}

test "the ends stay where they were marked through every other edit" {
  tab = open_tab("/")
  tab.click("Mouth")
  drag_through(tab, [(480, 250)])
  tab.click("Exit")
  drag_through(tab, [(500, 300)])
  for tool in ["Shade", "Lighten", "Erase"] {
    tab.click(tool)
    drag_through(tab, [(480, 150), (480, 250), (500, 300), (500, 400)])
    expect drawn_ends(tab) == [(480, 250), (500, 300)]
  }

  for label in ["Plump", "Whale", "Blank sheet", "Planet"] {
    tab.click(label)
    expect drawn_ends(tab) == [(480, 250), (500, 300)]
    expect find_clashes(drawn_line(tab)).is_empty()
  }
}

test "an end that's dragged off the sheet stops at the edge" {
  tab = open_blank_sheet()
  drag_through(tab, [(76, 72), (-60, 300)])
  expect drawn_ends(tab)[0] == (10, 300)
}

test "the two ends can be put in the same place, and parted again" {
  tab = open_tab("/")
  drag_through(tab, [(76, 72), (884, 656)])
  expect drawn_ends(tab) == [(884, 656), (884, 656)] and find_clashes(drawn_line(tab)).is_empty()
  drag_through(tab, [(884, 656), (100, 100)])
  expect drawn_ends(tab) == [(100, 100), (884, 656)]
}

test "the arrow keys move the end that has the focus" {
  tab = open_blank_sheet()
  tab.press_in(css(".marker-exit"), "left")
  tab.press("shift+up")
  expect drawn_ends(tab) == [(76, 72), (876, 616)]
}

test "an arrow key that's held is one step to undo, and Space on an end doesn't shade" {
  tab = open_blank_sheet()
  tab.focus(css(".marker-mouth"))
  tab.key_down("down")
  for _ in 0..9 { tab.key_repeat("down") }
  tab.key_up("down")
  tab.press("space")
  expect drawn_ends(tab)[0] == (76, 152) and point_count(tab) == 0
  tab.click("Undo")
  expect drawn_ends(tab)[0] == (76, 72)
}
