import test_tabs { BrowserTab, css, open_blank_tab, open_tab, wait }
import ../helpers/driving {
  choose_paper, drag_through, drawn_line, gauge, point_count, save, shown_tones,
}

with test_tabs

// The buttons that are pressed in the dialog, for the paper and the pages across.
fn shown_choice(tab: BrowserTab) -> List<Text> {
  tab.click("Paper")
  pressed = tab.texts(css(".choices [aria-pressed=true]"))
  tab.click("Close")
  pressed
}

test "the pages, the sizes and the tube's length are told at the finished size" {
  set_time_limit(120s)
  (paper, across, picture, inside, pen, length) = each(
    ("A4", 3, "9 pages, 720 by 540 mm", "1.7", "1.2", "24.94"),
    ("Letter", 2, "4 pages, 496 by 372 mm", "1.2", "0.8", "17.17"),
    ("A3", 1, "1 page, 356 by 267 mm", "0.9", "0.6", "12.33"),
  )

  tab = open_tab("/")
  choose_paper(tab, paper, across)
  expect gauge(tab) == "{length} m of tube" and point_count(tab) == 4490
  expect tab.is_disabled("Undo")
  tab.click("Paper")
  expect tab.texts(css(".sizes p"))
    == [picture, "The colorist’s inside is {inside} mm wide, and the plotter’s pen is {pen} mm."]

  tab.click("Picture only")
  expect gauge(tab) == "8.31 m of tube" and tab.is_disabled("2 across")
  expect tab.texts(css(".sizes p")) == [
    "1 page, 240 by 180 mm",
    "The colorist’s inside is 0.6 mm wide, and the plotter’s pen is 0.4 mm.",
  ]
}

test "I'm told how to glue just when there are several pages for a colorist or a poster" {
  tab = open_tab("/")
  for label in ["Paper", "Poster", "A3", "1 across"] { tab.click(label) }
  expect not tab.has_text(css("dialog"), "glue")
  tab.click("2 across")
  expect tab.texts(css(".gluing"))
    == ["Trim each page’s top and left at the marks, and glue it over its neighbors’ strips."]
  expect tab.texts(css(".sizes strong")) == ["4 pages, 712 by 534 mm"]

  told = ["Plotter", "Colorist", "Picture only", "A4"].map(label => {
    tab.click(label)
    tab.is_visible(css(".gluing"))
  })

  expect told == [false, true, false, true]
}

test "a thicker tube has a wider inside, and the same pen" {
  tab = open_tab("/")
  tab.click("Plump")
  choose_paper(tab, "A4", 2)
  tab.click("Paper")
  expect tab.has_text(css(".sizes"), "inside is 2.3 mm wide, and the plotter’s pen is 0.8 mm.")
}

test "the dialog shows the doodle with its joins and page numbers over it" {
  tab = open_tab("/")
  for label in ["Paper", "A4", "4 across", "3 across"] { tab.click(label) }
  expect tab.count(css(`.preview use[href="#tube"]`)) == 2
  expect tab.texts(css(".page-number")) == List.filled_by(9, i => "{i + 1}")
  expect tab.attribute(css(".page-number", text: "6"), "transform") == "translate(800 360)"
  expect tab.count(css(".join")) == 2
  for joins in ["M320 0V720M0 240H960", "M640 0V720M0 480H960"] {
    expect tab.count(css(".join[d='{joins}']")) == 1
  }

  tab.click("Picture only")
  expect tab.count(css(".join, .page-number")) == 0
}

test "choosing paper leaves the doodle, its line and Undo alone, in every tab" {
  set_time_limit(120s)
  (tab, other) = (open_tab("/"), open_tab("/"))
  first = drawn_line(tab)
  drag_through(tab, [(300, 600), (700, 620)])
  before = (drawn_line(tab), shown_tones(tab), tab.stored(:unsent, "doodle"))
  choose_paper(tab, "Letter", 4)
  choose_paper(other, "A3", 2)
  wait(100ms)
  expect (drawn_line(tab), shown_tones(tab), tab.stored(:unsent, "doodle")) == before
  tab.click("Undo")
  expect drawn_line(tab) == first and tab.is_disabled("Undo") and shown_choice(tab) == ["A3", "2"]
}

test "the choice outlasts a reload, and tabs share it" {
  (tab, watching) = (open_tab("/"), open_tab("/"))
  expect shown_choice(tab) == ["Picture only"]
  choose_paper(tab, "A3", 2)
  tab.reload()
  wait(100ms)
  for shown in [tab, watching, open_tab("/")] { expect shown_choice(shown) == ["A3", "2"] }
}

test "a tab that hasn't heard of another's paper doesn't undo it by choosing the pages across" {
  tab = open_tab("/")
  choose_paper(tab, "A4", 2)
  tab.store(:unsent, "paper", `{"paper":"letter","across":2}`, is_heard: false)
  tab.click("Paper")
  tab.click("3 across")
  expect tab.texts(css(".sizes strong")) == ["9 pages, 744 by 558 mm"]
}

test "a choice that's missing or damaged is Picture only, and the doodle stays" {
  set_time_limit(120s)
  tab = open_tab("/")
  tab.click("Plump")
  choose_paper(tab, "A3", 2)
  line = drawn_line(tab)
  for kept in [
    none,
    some("nonsense"),
    some(`{"paper":"a5","across":2}`),
    some(`{"paper":"a4","across":0}`),
    some(`{"paper":"a4","across":5}`),
    some(`{"paper":"a4"}`),
  ] {
    tab.store(:unsent, "paper", kept, is_heard: false)
    tab.reload()
    expect shown_choice(tab) == ["Picture only"] and drawn_line(tab) == line
  }

  choose_paper(tab, "A4", 3)
  expect shown_choice(tab) == ["A4", "3"]
}

test "paper can be chosen when the browser has no room to keep it" {
  tab = open_tab("/")
  tab.set_storage_full(true)
  choose_paper(tab, "A4", 3)
  expect gauge(tab) == "24.94 m of tube"
}

test "with Picture only, the dialog saves the same files as the menu" {
  tab = open_tab("/")
  tab.click("Plump")
  poster = save(tab, :poster)
  for label in ["Paper", "Poster", "Save the picture"] { tab.click(label) }
  expect tab.downloads().map(file => file.text() == poster) == [true, true]
}

test "on a phone the doodle is in view while paper is chosen, and every button fits" {
  set_time_limit(120s)
  (width, height) = each((320, 568), (390, 800))
  tab = open_blank_tab()
  tab.add_touch_screen()
  tab.resize(width, height)
  tab.visit("/")
  expect tab.bounding_box("Save").y == tab.bounding_box("Undo").y
  for label in ["Paper", "A3", "4 across"] { tab.tap(label) }
  for shown in [".preview", ".choices"].map(part => tab.bounding_box(css(part))) {
    expect shown.y >= 0.0 and shown.y + shown.height <= F64(height)
  }

  expect not tab.overflows_horizontally(css("dialog"))
  expect tab.bounding_boxes(css("dialog button")).all(box => min(box.width, box.height) >= 32.0)
  tab.tap("Save page 16")
  expect tab.downloads().map(file => file.name) == ["long-way-down-coloring-page-16.svg"]
}

fn tab_to(tab: BrowserTab, label: Str) {
  for _ in 0..20 {
    if not tab.is_focused(label) { tab.press("tab") }
  }

  expect tab.is_focused(label)
}

test "paper can be chosen and a page saved with the keyboard alone" {
  tab = open_tab("/")
  tab.press_in("Paper", "enter")
  expect tab.is_focused("Picture only")
  for label in ["Letter", "2 across", "Poster", "Print", "Save page 3"] {
    tab_to(tab, label)
    tab.press("enter")
  }

  tab.press("escape")
  expect tab.is_focused("Paper") and gauge(tab) == "17.17 m of tube"
  expect tab.downloads().map(file => file.name) == ["long-way-down-poster-page-3.svg"]

  tab.press_in("Save", "enter")
  tab.press("enter")
  expect tab.count(css(".page-buttons button")) == 4
  tab.press("escape")
  expect tab.is_focused("Save")
}
