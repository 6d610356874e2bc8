import test_tabs { BrowserTab, css, open_tab }
import ../helpers/driving { choose_paper, drag_through, open_with_ends, save_pages }
import ../kinds { Kind }

with test_tabs

test "Print is for a colorist or a poster, on paper" {
  tab = open_tab("/")
  tab.click("Paper")
  offered = ["Colorist", "A4", "Plotter", "Poster", "Picture only"].map(label => {
    tab.click(label)
    tab.is_visible("Print")
  })

  expect offered == [false, true, false, true, false]
}

// A browser has 96 pixels to the inch.
test "on paper there are just the pages, in order and at true size, until the dialog is closed" {
  set_time_limit(120s)
  tab = open_tab("/")
  choose_paper(tab, "Letter", 3)
  for label in ["Paper", "Print"] { tab.click(label) }
  expect not tab.is_visible(css(".printout")) and tab.is_visible("Close")
  tab.set_printing(true)
  expect not tab.is_visible("Close") and not tab.is_visible(css("#sheet"))
  expect tab.bounding_boxes(css(".printout svg")).map(it => (it.x, it.y, it.width, it.height))
    == List.filled_by(9, i => (0.0, F64(i) * 816.0, 1056.0, 816.0))
  expect tab.texts(css("text[font-weight='700']")) == List.filled_by(9, i => "Page {i + 1}")

  tab.set_printing(false)
  tab.click("Close")
  tab.set_printing(true)
  expect tab.count(css(".printout")) == 0 and tab.is_visible(css("#sheet"))
}

// Each shape in the file has to be on the printed page too, with all of the same attributes.
fn expect_printed(tab: BrowserTab, page: Int, file: Str) {
  var shapes = 0
  for tag in file.split('<').list()[2..] {
    (name, some(attributes)) = tag.cut('>').0.cut(' ') else continue
    if name == "clipPath" or attributes.starts_with("clip-path") { continue }
    wanted = attributes.replace("\" ", "\"][").replace("/", "")
    expect tab.count(css("#page-{page} {name}[{wanted}]")) == 1
    shapes += 1
  }

  expect tab.count(css("#page-{page} :is(path, rect, polygon, text, g:not([clip-path]))")) == shapes
}

test "a printed page has the same shapes as its file, and the new line after an edit" {
  set_time_limit(120s)
  tab = open_with_ends((100, 100), (860, 100))
  choose_paper(tab, "A3", 2)
  kind = each(Kind.colorist, Kind.poster)
  var last = List<Text>()
  for path in [[(400, 300), (560, 420)], [(400, 500), (560, 500)]] {
    drag_through(tab, path)
    files = save_pages(tab, kind, 4)
    for label in ["Paper", "Print"] { tab.click(label) }
    for i, file in files { expect_printed(tab, i + 1, file) }
    tab.click("Close")
    expect files != last
    last = files
  }
}

test "each of nine printed pages has the same strips as its file" {
  set_time_limit(120s)
  tab = open_tab("/")
  choose_paper(tab, "Letter", 3)
  files = save_pages(tab, :colorist, 9)
  for label in ["Paper", "Print"] { tab.click(label) }
  expect tab.count(css(".printout svg")) == 9
  for i, file in files {
    expect_printed(tab, i + 1, file)
    expect tab.count(css("#page-{i + 1} > g[clip-path='url(#part-{i + 1})']")) == 1
  }

  expect ["x", "y", "width", "height"].map(name => tab.attribute(css("#part-5 rect"), name) else "")
    == ["12.7667", "12.0000", "253.8666", "191.9000"]
}

test "as Chromium draws them, no mark touches the picture or another, or nears the edge" {
  set_time_limit(120s)
  (mouth, exit) = each(((480, 360), (719, 360)), ((600, 450), (600, 460)))
  tab = open_with_ends(mouth, exit)
  choose_paper(tab, "Letter", 4)
  for label in ["Paper", "Poster", "Print"] { tab.click(label) }
  tab.set_printing(true)
  per_mm = 96.0 / 25.4

  // This page has a strip on every side.
  picture = test_tabs.BoundingBox {
    x: 12.76 * per_mm,
    y: 10.0 * 816.0 + 12.0 * per_mm,
    width: 253.87 * per_mm,
    height: 191.9 * per_mm,
  }

  marks = tab.bounding_boxes(css("#page-11 .marks > *"))
  expect marks.size == 21
  for i, mark in marks {
    (top, right) = (mark.y - 10.0 * 816.0, 1056.0 - mark.x - mark.width)
    expect [mark.x, top, right, 816.0 - top - mark.height].all(gap => gap > 5.0 * per_mm)
    expect not mark.overlaps(picture) and not marks[..i].any(other => other.overlaps(mark))
  }
}
