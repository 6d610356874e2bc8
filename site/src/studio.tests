import random
import test_tabs { BrowserTab, css, open_tab, role }
import ./helpers/driving {
  choose_paper, drag_through, drawn_ends, drawn_line, open_blank_sheet, point_at, point_count,
  save_pages, shown_tones, tube_near,
}
import ./helpers/steps { Step, take_step }

with test_tabs

test "a whole stroke is one step, and undo and redo bring back the very same tubes" {
  tab = open_tab("/")
  expect tab.is_disabled("Undo") and tab.is_disabled("Redo")
  before = drawn_line(tab)
  drag_through(tab, [(100, 300), (400, 400), (800, 300)])
  after = drawn_line(tab)
  expect after != before
  tab.click("Undo")
  expect drawn_line(tab) == before and tab.is_disabled("Undo")
  tab.click("Redo")
  expect drawn_line(tab) == after and tab.is_disabled("Redo")
}

test "undoing a new picture leaves the ends alone, and undoing a move puts the end back" {
  tab = open_tab("/")
  cat_count = point_count(tab)
  drag_through(tab, [(76, 72), (100, 300)])
  tab.click("Blank sheet")
  tab.press("ctrl+z")
  expect point_count(tab) == cat_count and drawn_ends(tab)[0] == (100, 300)
  tab.press("ctrl+z")
  expect drawn_ends(tab)[0] == (76, 72)
}

test "a step that changes nothing isn't kept" {
  tab = open_tab("/")
  drag_through(tab, [(76, 72), (79, 74), (76, 72)])
  tab.click("Fine")
  tab.click("Cat")
  tab.click("Erase")
  drag_through(tab, [(60, 300)])
  expect tab.is_disabled("Undo")
}

test "dragging an end away and back is a step, and Undo brings back the very same pages" {
  set_time_limit(240s)
  tab = open_tab("/")
  choose_paper(tab, "A4", 4)
  (first, pages) = (drawn_line(tab), save_pages(tab, :colorist, 16))
  drag_through(tab, List.filled_by(21, i => (476 - 40 * (i - 10).abs(), 372 - 30 * (i - 10).abs())))
  second = drawn_line(tab)
  expect second != first and drawn_ends(tab)[0] == (76, 72) and tab.is_enabled("Undo")
  tab.click("Undo")
  expect drawn_line(tab) == first and save_pages(tab, :colorist, 16) == pages
  tab.click("Redo")
  expect drawn_line(tab) == second
}

// Most of these leave the doodle as it was. Whether they change its line depends on the place.
fn steps_by(place: (Int, Int)) -> [Step; 7] {
  [
    :drag([(76, 72), place, (76, 72)]),
    :drag_with("Exit", [place, (884, 656)]),
    :nudge_mouth_and_back,
    :drag_with("Erase", [(40, 680)]),
    :press(["Cat"]),
    :press(["Plump"]),
    :drag_with("Shade", [place]),
  ]
}

test "Undo and Redo go through just the steps that changed anything, with the very same lines" {
  set_time_limit(240s)
  var rng = random.new(each(1, 2)), turns = List.filled_by(2 * 7, i => i % 7)
  rng.shuffle(edit turns)
  tab = open_tab("/")
  tab.click("Plump")
  var seen = [(drawn_line(tab), shown_tones(tab))].list()
  for turn in turns {
    take_step(tab, steps_by((200 + rng.below(560), 150 + rng.below(420)))[turn])
    shown = (drawn_line(tab), shown_tones(tab))
    if shown != seen[seen.size - 1] { seen.push(shown) }
  }

  expect any i in 1..seen.size { seen[i].1 == seen[i - 1].1 } and seen.size <= turns.size
  for (button, wanted) in [("Undo", seen.reversed()), ("Redo", seen)] {
    for shown in wanted[1..] {
      tab.click(button)
      is_back = (drawn_line(tab), shown_tones(tab)) == shown
      expect is_back
    }
  }

  expect tab.is_disabled("Redo")
}

test "Undo goes back just 60 steps, and a new step turns Redo off" {
  set_time_limit(120s)
  tab = open_blank_sheet()
  tab.focus(css(".marker-mouth"))
  for _ in 0..65 { tab.press("right") }
  expect drawn_ends(tab)[0] == (596, 72)
  for _ in 0..60 {
    expect tab.is_enabled("Undo")
    tab.press("ctrl+z")
  }

  expect tab.is_disabled("Undo") and point_count(tab) == 0 and drawn_ends(tab)[0] == (116, 72)
  tab.press("ctrl+shift+z")
  expect drawn_ends(tab)[0] == (124, 72) and tab.is_enabled("Redo")
  tab.press_in(css(".marker-mouth"), "down")
  expect drawn_ends(tab)[0] == (124, 80) and tab.is_disabled("Redo")
}

test "Escape or Undo in the middle of a stroke takes it back, and the rest of it draws nothing" {
  tab = open_blank_sheet()
  point_at(tab, 200, 550)
  tab.pointer_down()
  point_at(tab, 300, 550)
  tab.press(each("escape", "ctrl+z"))
  point_at(tab, 400, 550)
  tab.pointer_up()
  expect point_count(tab) == 0
}

test "the keyboard alone can shade" {
  tab = open_blank_sheet()
  tab.focus(css("#sheet"))
  for _ in 0..15 { tab.press("down") }
  expect point_count(tab) == 0
  tab.key_down("space")
  for _ in 0..10 { tab.press("left") }
  tab.key_up("space")
  for _ in 0..20 { tab.press("left") }
  expect tube_near(tab, 420, 540, 20) > 40 and tube_near(tab, 150, 540, 60) == 0
}

test "bumping the mouse doesn't send the keyboard's stroke across the sheet" {
  tab = open_blank_sheet()
  tab.focus(css("#sheet"))
  tab.key_down("space")
  tab.press("left")
  point_at(tab, 100, 600)
  tab.press("left")
  tab.key_up("space")
  expect tube_near(tab, 460, 360, 20) > 40 and tube_near(tab, 150, 570, 60) == 0
}

type Hand = keys | mouse | finger

// Whatever the other hands could do in the middle of this one's gesture, one thing for each turn.
fn meddle(tab: BrowserTab, busy: Hand, turn: Int) {
  match turn {
    0 if busy != :mouse => point_at(tab, 100, 600)
    1 if busy != :mouse => point_at(tab, 884, 656)
    2 if busy != :mouse => tab.hover(css("h1"))
    3 if busy != :keys => tab.press("down")
    4 => {
      tab.finger_down(css("#sheet"), 700.0, 150.0, finger: 2)
      tab.finger_move(css("#sheet"), 800.0, 150.0, finger: 2)
      tab.finger_up(finger: 2)
    }
    else => return
  }
}

// Goes left from the middle of the sheet. Returns where the ring was shown before each move.
fn make_gesture(tab: BrowserTab, hand: Hand, is_meddled_with: Bool) -> List<Text> {
  tab.focus(css("#sheet"))
  if hand == :mouse { point_at(tab, 480, 360) }
  match hand {
    :keys => tab.key_down("space")
    :mouse => tab.pointer_down()
    :finger => tab.finger_down(css("#sheet"), 480.0, 360.0)
  }

  var rings = List<Text>()
  for turn in 0..5 {
    if is_meddled_with { meddle(tab, hand, turn) }
    if tab.count(css(".ring")) > 0 { rings.push(tab.attribute(css(".ring"), "transform") else "") }
    match hand {
      :keys => tab.press("left")
      :mouse => point_at(tab, 468 - 12 * turn, 360)
      :finger => tab.finger_move(css("#sheet"), F64(468 - 12 * turn), 360.0)
    }
  }

  match hand {
    :keys => tab.key_up("space")
    :mouse => tab.pointer_up()
    :finger => tab.finger_up()
  }

  rings
}

test "a gesture and its ring go the same way, whatever the other hands do meanwhile" {
  set_time_limit(120s)
  (hand, tool) = (each(Hand.all), each("Shade", "Mouth"))
  tab = open_blank_sheet()
  tab.click(tool)
  rings = make_gesture(tab, hand, false)
  (ends, count) = (drawn_ends(tab), point_count(tab))
  expect if tool == "Shade" { count > 0 and rings.size == 5 } else { ends[0] == (420, 360) }

  tab.click("Undo")
  rings_again = make_gesture(tab, hand, true)
  expect (drawn_ends(tab), point_count(tab), rings_again) == (ends, count, rings)
}

test "the keys that the help lists choose tools and size the brush" {
  tab = open_tab("/")
  tab.click("Keys")
  expect tab.has_text(role(:dialog), "Larger brush")
  tab.press("escape")
  expect tab.count(role(:dialog)) == 0
  tab.press("e")
  tab.press("]")
  expect tab.texts(css(".tools [aria-pressed=true]")) == ["Erase"] and tab.value("Size") == "44"
}

test "the ring shows the size of the stroke that's being made, and then the new size" {
  tab = open_blank_sheet()
  point_at(tab, 200, 550)
  tab.pointer_down()
  tab.press("]")
  point_at(tab, 300, 550)
  expect tab.attribute(css(".ring .halo"), "r") == "36"
  tab.pointer_up()
  expect tab.attribute(css(".ring .halo"), "r") == "44"
}

test "a stroke ends when the window loses the focus" {
  tab = open_blank_sheet()
  point_at(tab, 200, 550)
  tab.pointer_down()
  tab.hide()
  tab.show()
  point_at(tab, 400, 550)
  expect tube_near(tab, 200, 550, 20) > 0 and tube_near(tab, 380, 550, 20) == 0
}
