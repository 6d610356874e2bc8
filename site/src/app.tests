import codec
import test_tabs { BrowserTab, becomes_true, css, open_blank_tab, open_tab }
import ./crossings { find_clashes }
import ./helpers/driving {
  drag_through, drawn_line, open_blank_sheet, point_at, point_count, save, shown_tones, tube_near,
}
import ./helpers/svg_reading { hash_of }

with test_tabs

test "the page opens with a picture, and no example's tube crosses itself" {
  tab = open_tab("/")
  var counts = Set.of([point_count(tab)])
  for label in ["Whale", "Planet", "Cat"] {
    tab.click(label)
    counts.add(point_count(tab))
    expect point_count(tab) > 1000 and find_clashes(drawn_line(tab)).is_empty()
  }

  expect counts.size == 3
}

test "the tube packs in under the brush while it's still moving" {
  tab = open_blank_sheet()
  expect point_count(tab) == 0
  point_at(tab, 200, 550)
  tab.pointer_down()
  point_at(tab, 400, 550)
  expect tube_near(tab, 300, 550, 20) > 40 and tube_near(tab, 700, 150, 60) == 0
  expect find_clashes(drawn_line(tab)).is_empty()
  tab.pointer_up()

  count = point_count(tab)
  point_at(tab, 700, 150)
  expect point_count(tab) == count
}

test "a stronger stroke gets more tube than a weaker one, and a wider one reaches farther" {
  tab = open_blank_sheet()
  tab.type("Strength", "15")
  drag_through(tab, [(200, 200), (700, 200)])
  tab.type("Strength", "100")
  tab.type("Size", "100")
  drag_through(tab, [(200, 500), (700, 500)])
  expect tube_near(tab, 450, 500, 25) > 2 * tube_near(tab, 450, 200, 25) > 0
  expect tube_near(tab, 450, 550, 12) > 0 and tube_near(tab, 450, 140, 12) == 0
}

fn open_with_wide_brush() -> BrowserTab {
  tab = open_blank_sheet()
  tab.type("Size", "120")
  tab.type("Strength", "30")
  tab
}

fn rub(tab: BrowserTab, each_way: Int, times: Int) {
  drag_through(tab, List.filled_by(2 * times + 1, i => {
    (480 + if i == 0 { 0 } else if i % 2 == 1 { each_way } else { -each_way }, 360)
  }))
}

test "rubbing back and forth shades and lightens, and is one step to undo" {
  set_time_limit(120s)
  tab = open_with_wide_brush()
  rub(tab, 40, 10)
  shaded = point_count(tab)
  expect shaded > 600
  tab.click("Lighten")
  rub(tab, 40, 10)
  expect point_count(tab) < shaded / 10
  tab.click("Undo")
  expect point_count(tab) == shaded
  tab.click("Undo")
  expect shown_tones(tab).all(tone => tone == "") and point_count(tab) == 0
}

test "a hand that trembles adds nothing to a click" {
  set_time_limit(120s)
  tab = open_with_wide_brush()
  rub(tab, 1, each(0, 100))
  expect point_count(tab) == 23
}

test "lightening thins the points, and erasing removes them all" {
  tab = open_blank_sheet()
  drag_through(tab, [(200, 550), (400, 550)])
  dark = point_count(tab)
  tab.click("Lighten")
  tab.type("Strength", "30")
  drag_through(tab, [(200, 550), (400, 550)])
  expect 0 < point_count(tab) < dark
  tab.click("Erase")
  tab.type("Size", "44")
  drag_through(tab, [(200, 550), (400, 550)])
  expect point_count(tab) == 0
}

test "the eraser reaches the pointer after even the smallest move, and follows it round a corner" {
  tab = open_blank_sheet()
  tab.type("Size", "120")
  drag_through(tab, [(300, 400), (500, 400)])
  tab.click("Erase")
  tab.type("Size", "8")
  drag_through(tab, [(401, 381), (401, 401), (421, 401), (422, 401), (424, 401)])

  // These are the runs of dark cells in two rows, as far as the eraser's gap and on from it.
  shown = tab.attribute(css(".shading-layer path:first-child"), "d") else ""
  expect shown.contains("100.5H98M109 100.5H") and shown.contains("96.5H98M103 96.5H")
}

// This is 960 by 720.
const black_png = "iVBORw0KGgoAAAANSUhEUgAAA8AAAALQAQAAAAB3DCQZAAAAa0lEQVR42u3BAQ0AAADCoPdPbQ43oAAAAAAAAAAAAAAAAAAAAAAAAAAAAAAAAAAAAAAAAAAAAAAAAAAAAAAAAAAAAAAAAAAAAAAAAAAAAAAAAAAAAAAAAAAAAAAAAAAAAAAAAAAAAAAAAHgyVF8AAZzfEVQAAAAASUVORK5CYII="

test "a click of the eraser takes just the points in its ring, whatever the strength" {
  set_time_limit(120s)
  tab = open_tab("/")
  tab.add_file("black.png", "image/png", codec.from_base64(black_png) else panic("it's base 64"))
  tab.type(css("input[type=file]"), "black.png")
  expect becomes_true(30s, () => point_count(tab) == 15_991)
  tab.type("Strength", each("10", "100"))
  tab.click("Erase")
  for (size, taken, hash) in [("36", 101, "d58c6151"), ("8", 7, "37d86a16")] {
    tab.type("Size", size)
    drag_through(tab, [(480, 360)])
    expect point_count(tab) == 15_991 - taken and hash_of([save(tab, :plotter)]).starts_with(hash)
    tab.click("Undo")
  }
}

test "a finer tube has more points" {
  tab = open_tab("/")
  counts = ["Plump", "Medium", "Fine"].map(label => {
    tab.click(label)
    point_count(tab)
  })

  expect counts[0] < counts[1] < counts[2]
}

test "the right button doesn't shade" {
  tab = open_blank_sheet()
  tab.right_click(css("#sheet"))
  expect point_count(tab) == 0
}

test "a second finger does nothing, and a touch that's interrupted ends its stroke" {
  tab = open_blank_sheet()
  tab.finger_down(css("#sheet"), 200.0, 550.0)
  tab.finger_down(css("#sheet"), 700.0, 150.0, finger: 2)
  tab.finger_move(css("#sheet"), 800.0, 150.0, finger: 2)
  tab.finger_up(finger: 2)
  tab.finger_move(css("#sheet"), 400.0, 550.0)
  expect tube_near(tab, 300, 550, 20) > 40 and tube_near(tab, 750, 150, 80) == 0

  tab.cancel_touch()
  drag_through(tab, [(700, 150), (800, 150)])
  expect tube_near(tab, 750, 150, 20) > 40
}

test "a blank sheet says what to do, until it's drawn on" {
  tab = open_blank_sheet()
  expect tab.has_text(css(".hint"), "Drag across the paper")
  drag_through(tab, [(200, 550), (400, 550)])
  expect tab.count(css(".hint")) == 0
}

test "the page fits a phone, and the brush lands where the finger does" {
  tab = open_blank_sheet()
  tab.resize(360, 740)
  expect not tab.overflows_horizontally(css("html"))
  tab.finger_down(css("#sheet"), 700.0, 150.0)
  tab.finger_move(css("#sheet"), 800.0, 150.0)
  tab.finger_up()
  expect tube_near(tab, 750, 150, 20) > 40 and tube_near(tab, 300, 550, 100) == 0
}

// A thumb needs 44 pixels, and a browser gives the sheet any touch that's within 16 of it.
const thumb_room = 60.0

// The sheet may be scrolled to the very middle, so the room is beside it, or else above and below.
test "on any touch screen the whole sheet fits, and leaves room for a thumb" {
  set_time_limit(120s)
  tab = open_blank_tab()
  tab.add_touch_screen()
  tab.visit("/")
  tab.tap("Blank sheet")
  var cramped = List<(Int, Int)>()
  for width in [320, 390, 480, 568, 667, 740, 844, 895, 896, 932, 1024] {
    for height in [260, 320, 390, 430, 480, 568, 667, 844] {
      tab.resize(width, height)
      box = tab.bounding_box(css("#sheet"))
      beside = [box.x, F64(width) - box.x - box.width]
      above = (F64(height) - box.height) / 2.0
      fits = min(beside[0], beside[1]) >= 0.0 and above >= 0.0
      has_room = max(max(beside[0], beside[1]), above) >= thumb_room
      if not (fits and has_room) { cramped.push((width, height)) }
    }
  }

  expect cramped == []
}

test "where there's room, the sheet is as wide as its column" {
  (width, height, is_phone, sheet_width) =
    each((390, 844, true, 366.0), (1400, 950, false, 1032.0), (800, 600, false, 776.0))
  tab = open_blank_tab()
  if is_phone { tab.add_touch_screen() }
  tab.resize(width, height)
  tab.visit("/")
  expect tab.bounding_box(css("#sheet")).width == sheet_width
}

test "after any clicks and keys at all, the tube still doesn't cross itself" {
  set_time_limit(120s)
  tab = open_tab("/")
  tab.set_frame_rate(5)
  tab.run_random_steps(60)
  expect find_clashes(drawn_line(tab)).is_empty()
}
