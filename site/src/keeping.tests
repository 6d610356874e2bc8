import test_tabs { BrowserTab, TabStorageArea, css, open_blank_tab, open_tab, wait }
import ./examples { Example }
import ./helpers/driving {
  choose_paper, drag_through, drawn_ends, drawn_line, open_blank_sheet, point_at, point_count, save,
  shown_tones, tube_near,
}
import ./helpers/steps { Step, take_step }
import ./kinds { Kind }

with test_tabs

fn dots(tab: BrowserTab) -> List<Text> {
  tab.click("Points")
  (tab.attribute(css("#dots"), "d") else "").split('M').map(dot => Text(dot)).sorted()
}

test "a reload brings back the same points and ends" {
  tab = open_blank_sheet()
  tab.click("Plump")
  drag_through(tab, [(200, 550), (400, 550)])
  drag_through(tab, [(76, 72), (300, 100)])
  drag_through(tab, [(884, 656), (700, 500)])
  before = dots(tab)
  tab.reload()
  expect dots(tab) == before and before.size > 10
  expect drawn_ends(tab) == [(300, 100), (700, 500)]
}

fn all_files(tab: BrowserTab) -> List<Text> { Kind.all.map(kind => save(tab, kind)) }

test "the three files are the very same after a reload, and in a second tab" {
  set_time_limit(120s)
  tab = open_tab("/")
  drag_through(tab, [(300, 600), (700, 620)])
  before = all_files(tab)
  if each(false, true) {
    drag_through(tab, [(300, 200), (700, 220)])
    tab.click("Undo")
  }

  tab.reload()
  expect [all_files(tab) == before, all_files(open_tab("/")) == before] == [true, true]
}

fn fourth_pages(tab: BrowserTab) -> List<Text> {
  tab.click("Paper")
  ["Plotter", "Colorist", "Poster"].map(label => {
    tab.click(label)
    tab.click("Save page 4")
    tab.downloads().last()?.text() else panic("nothing was downloaded")
  })
}

test "a page's three files are the very same after a reload, and in a second tab" {
  set_time_limit(120s)
  tab = open_tab("/")
  choose_paper(tab, "A3", 2)
  drag_through(tab, [(300, 600), (700, 620)])
  before = fourth_pages(tab)
  expect Set.of(before).size == 3 and before.all(file => file.contains(`width="420mm"`))
  tab.reload()
  expect [fourth_pages(tab) == before, fourth_pages(open_tab("/")) == before] == [true, true]
}

// The last two leave the doodle as it was, and change only its line.
const sample_steps: List<Step> = [
  :drag([(300, 600), (700, 620)]),
  :drag_with("Erase", [(300, 500), (700, 300)]),
  :drag([(884, 656), (690, 310)]),
  :press(["Medium"]),
  :press(["Undo"]),
  :press(["Undo", "Redo"]),
  :drag_and_escape((300, 600), (700, 620)),
  :drag([(884, 656), (410, 180), (884, 656)]),
  :press(["Cat"]),
]

test "after a step of any kind, a tab that's open and one that's new have the very same line" {
  set_time_limit(120s)
  (tab, watching) = (open_tab("/"), open_tab("/"))
  tab.click("Plump")
  for path in [[(76, 72), (480, 250)], [(480, 250), (100, 300)]] { drag_through(tab, path) }
  take_step(tab, each(sample_steps))
  wait(100ms)
  line = drawn_line(tab)
  expect [drawn_line(watching) == line, drawn_line(open_tab("/")) == line] == [true, true]
}

test "a reload keeps the shading and the thickness" {
  tab = open_tab("/")
  tab.click("Medium")
  drag_through(tab, [(100, 300), (400, 400)])
  (tones, width) = (shown_tones(tab), tab.attribute(css("use.wall"), "stroke-width"))
  tab.reload()
  expect shown_tones(tab) == tones and tab.attribute(css("use.wall"), "stroke-width") == width
}

test "a drag that's taken back isn't kept, and a redo is" {
  tab = open_blank_sheet()
  drag_through(tab, [(76, 72), (300, 100)])
  tab.click("Undo")
  tab.click("Redo")
  point_at(tab, 884, 656)
  tab.pointer_down()
  point_at(tab, 700, 500)
  tab.press("escape")
  tab.pointer_up()
  expect drawn_ends(tab) == [(300, 100), (884, 656)]
  tab.reload()
  expect drawn_ends(tab) == [(300, 100), (884, 656)]
}

test "what was undone stays undone after a reload, and a blank sheet stays blank" {
  tab = open_blank_sheet()
  drag_through(tab, [(200, 550), (400, 550)])
  tab.click("Undo")
  tab.reload()
  expect point_count(tab) == 0
}

test "a reload in the middle of a stroke keeps as much as was drawn" {
  tab = open_blank_sheet()
  point_at(tab, 200, 550)
  tab.pointer_down()
  point_at(tab, 400, 550)
  drawn = point_count(tab)
  tab.reload()
  expect point_count(tab) == drawn > 0
}

type Leaving = reloading | going_elsewhere | closing | hiding

test "however the page is left in the middle of a gesture, the next visit shows the same doodle" {
  set_time_limit(120s)
  tab = open_blank_sheet()
  (target, keys) = each(("#sheet", ["space", "left"]), (".marker-exit", ["left", "up"]))
  tab.focus(css(target))
  for key in keys { tab.key_down(key) }
  shown = (point_count(tab), drawn_ends(tab))
  expect shown != (0, [(76, 72), (884, 656)])

  match each(Leaving.all) {
    :reloading => tab.reload()
    :going_elsewhere => tab.visit("/?elsewhere")
    :closing => tab.close()
    :hiding => tab.hide()
  }

  next = open_tab("/")
  expect (point_count(next), drawn_ends(next)) == shown
}

// A test can't kill the browser, so this looks at where the doodle is.
test "the doodle is kept in the area that outlasts a crash" {
  tab = open_blank_sheet()
  drag_through(tab, [(76, 72), (300, 100)])
  expect json.try_decode<Kept>(tab.stored(:unsent, "doodle") else "")?.mouth
    == Spot { x: 300, y: 100 }
}

// With nothing more, this is the JSON that earlier versions wrote.
fn kept_text(sketch: Doodle, more: Str) -> Text {
  cells = json.quote(codec.base64(sketch.picture.cells))
  ends = "\"mouth\":{json.encode(sketch.mouth)},\"exit\":{json.encode(sketch.exit)}"
  word = if sketch.thickness == :plump { "coarse" } else { sketch.thickness.name }
  "\{\"cells\":{cells},{ends},\"detail\":\"{word}\"{more}}"
}

test "a doodle is kept in the very words that earlier versions wrote and read" {
  (label, word) = each(("Plump", "coarse"), ("Medium", "medium"), ("Fine", "fine"))
  tab = open_blank_sheet()
  tab.click(label)
  cells = json.quote(codec.base64(List.filled(240 * 180, u8(0))))
  ends = `"mouth":{"x":76,"y":72},"exit":{"x":884,"y":656}`
  written = "\{\"cells\":{cells},{ends},\"detail\":\"{word}\",\"order\":[]}"
  expect tab.stored(:unsent, "doodle") == written
  tab.reload()
  expect point_count(tab) == 0 and tab.attribute(label, "aria-pressed") == "true"
}

type Damage = missing | crossed | short | repeated | jumbled | anothers | out_of_range | garbled

fn damaged_line(sketch: Doodle, damage: Damage) -> Text {
  var order = Drawing(sketch).order()
  match damage {
    :missing => return ""
    :crossed => order.swap(100, 1500)
    :short => _ = order.remove(100)
    :repeated => order[101] = order[100]
    :jumbled => order.sort()
    :anothers => order = Drawing(Doodle { ..sketch, picture: Example.whale.picture() }).order()
    :out_of_range => return `,"order":[-1,16000]`
    :garbled => return `,"order":{"ham":"cheese"}`
  }

  ",\"order\":{json.encode(order)}"
}

test "whatever is wrong with the kept line, its doodle opens with a new one" {
  set_time_limit(120s)
  sketch = Doodle {
    picture: Example.cat.picture(),
    mouth: Spot { x: 690, y: 310 },
    thickness: :medium,
  }

  tab = open_tab("/")
  tones = shown_tones(tab)
  tab.store(
    :unsent,
    "doodle",
    kept_text(sketch, damaged_line(sketch, each(Damage.all))),
    is_heard: false,
  )
  tab.reload()
  expect drawn_line(tab) == Drawing(sketch).tube.line
    and drawn_ends(tab) == [(690, 310), (884, 656)]
  expect tab.texts(css(".panel section:nth-child(2) [aria-pressed=true]")) == ["Medium"]
  expect shown_tones(tab) == tones
}

test "a plump doodle whose line can't be read is still plump" {
  tab = open_tab("/")
  sketch = Doodle { picture: Shading.blank(), thickness: :plump }
  tab.store(:unsent, "doodle", kept_text(sketch, damaged_line(sketch, :garbled)), is_heard: false)
  tab.reload()
  expect point_count(tab) == 0 and tab.attribute("Plump", "aria-pressed") == "true"
}

test "a doodle that an earlier version kept comes back, until it's drawn on" {
  tab = open_blank_tab()
  sketch = Doodle { picture: Shading.blank(), mouth: Spot { x: 300, y: 100 } }
  tab.store(:local, "doodle", kept_text(sketch, ""))
  tab.visit("/")
  expect point_count(tab) == 0 and drawn_ends(tab)[0] == (300, 100)
  tab.click("Cat")
  tab.reload()
  expect point_count(tab) > 1000 and drawn_ends(tab)[0] == (300, 100)
  expect tab.browser_messages() == []
}

test "a doodle that was kept before there was paper opens with its very line, as Picture only" {
  set_time_limit(120s)
  var drawn = Drawing(Doodle { picture: Example.cat.picture(), thickness: :plump })
  drawn.apply(:move_end(:exit, Spot { x: 410, y: 180 }))
  order = ",\"order\":{json.encode(drawn.order())}"
  tab = open_tab("/")
  tab.store(:unsent, "doodle", kept_text(drawn.doodle, order), is_heard: false)
  tab.reload()
  expect drawn_line(tab) == drawn.tube.line and drawn.tube != Drawing(drawn.doodle).tube
  tab.click("Paper")
  expect tab.attribute("Picture only", "aria-pressed") == "true"
}

test "two tabs share one doodle, and neither can undo the other's work" {
  first = open_blank_sheet()
  second = open_tab("/")
  drag_through(second, [(200, 550), (400, 550)])
  wait(100ms)
  expect first.is_disabled("Undo")
  drag_through(first, [(600, 150), (800, 150)])
  wait(100ms)
  for tab in [first, second] {
    expect tube_near(tab, 300, 550, 20) > 40 and tube_near(tab, 700, 150, 20) > 40
  }
}

test "a damaged save gives the first picture" {
  tab = open_tab("/")
  short = `{"cells":"AAAA","mouth":{"x":1,"y":1},"exit":{"x":2,"y":2},"detail":"fine"}`
  tab.store(each(TabStorageArea.unsent, TabStorageArea.local), "doodle", each("nonsense", short))
  tab.reload()
  expect point_count(tab) > 1000 and drawn_ends(tab) == [(76, 72), (884, 656)]
}

test "the doodle stays on the sheet, with its Undo, if the kept copy is removed" {
  tab = open_blank_sheet()
  drag_through(tab, [(200, 550), (400, 550)])
  before = point_count(tab)
  tab.store(:unsent, "doodle", none)
  wait(1s)
  expect point_count(tab) == before and tab.is_enabled("Undo")
}

test "drawing goes on when the browser has no room to keep it" {
  tab = open_blank_sheet()
  tab.set_storage_full(true)
  tab.click("Cat")
  expect point_count(tab) > 1000 and tab.has_text(css("body"), "saved")
}
