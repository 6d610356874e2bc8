import codec
import test_tabs { BrowserTab, becomes_true, css, open_tab, role }
import ./helpers/driving { drawn_ends, open_blank_sheet, point_count, shown_tones, tube_near }

with test_tabs

// A square BMP file, which is black in its top left quarter and white elsewhere.
fn quartered_bitmap() -> List<u8> {
  side = 64
  var bytes = concat(["BM"])
  for word in [54 + side * side * 3, 0, 54, 40, side, side, 0x18_0001, 0, 0, 0, 0, 0, 0] {
    bytes.put_le32(u32(word))
  }

  // The rows go from the bottom up.
  for y in reverse 0..side {
    for x in 0..side {
      bytes.grow_by(3, if x < side / 2 and y < side / 2 { 0 } else { 255 })
    }
  }

  bytes
}

test "a photo is fitted in the middle of the sheet, the right way up, and can be undone" {
  tab = open_blank_sheet()
  tab.add_file("quarter.bmp", "image/bmp", quartered_bitmap())
  if each(true, false) {
    tab.drop_files(css("#sheet"), ["quarter.bmp"])
  } else {
    tab.type(css("input[type=file]"), "quarter.bmp")
  }

  // The black quarter is 360 by 350 of the 940 by 700 pixels that hold 16,000 points.
  expect becomes_true(5s, () => 2950 < point_count(tab) < 3200)
  expect tube_near(tab, 150, 300, 20) > 40 and tube_near(tab, 450, 40, 20) > 40
  expect tube_near(tab, 60, 300, 40) == 0 and tube_near(tab, 200, 550, 100) == 0
  expect drawn_ends(tab) == [(76, 72), (884, 656)]
  tab.click("Undo")
  expect point_count(tab) == 0
}

test "a file that isn't a photo is refused, and the drawing is left alone" {
  tab = open_tab("/")
  before = point_count(tab)
  tab.add_file("lunch.png", "image/png", "ham and cheese")
  tab.add_file("lunch.txt", "text/plain", "ham and cheese")
  (target, name) = each(("#sheet", "lunch.png"), ("h1", "lunch.txt"))
  tab.drop_files(css(target), [name])
  expect becomes_true(5s, () => tab.has_text(css("body"), "{name} couldn’t be read as a photo"))
  expect point_count(tab) == before and tab.is_disabled("Undo")
}

test "a photo that's dropped on its button is used" {
  tab = open_blank_sheet()
  tab.add_file("quarter.bmp", "image/bmp", quartered_bitmap())
  tab.drop_files("Your photo", ["quarter.bmp"])
  expect becomes_true(5s, () => 2950 < point_count(tab) < 3200)
}

// The same picture, 8 pixels wide.
const quartered_png =
  "iVBORw0KGgoAAAANSUhEUgAAAAgAAAAIAQAAAADsdIMmAAAAD0lEQVR4nGPgZ4DA/xAIABLQBDkFuKLHAAAAAElFTkSuQmCC"

// Drops the photo, undoes that, and returns the shading that it gave.
fn shading_from_drop(tab: BrowserTab, target: Str) -> List<Text> {
  tab.add_file(
    "quarter.png",
    "image/png",
    codec.from_base64(quartered_png) else panic("it's base 64"),
  )
  tab.drop_files(target, ["quarter.png"])
  expect becomes_true(5s, () => point_count(tab) > 0)
  tones = shown_tones(tab)
  tab.press("escape")
  tab.click(role(:button, "Undo"))
  expect point_count(tab) == 0
  tones
}

test "a photo that's dropped on any part of the page is taken as it is on the sheet" {
  set_time_limit(120s)
  tab = open_blank_sheet()
  tab.click("Plump")
  on_sheet = shading_from_drop(tab, css("#sheet"))
  for target in [
    css("h1"),
    "Your photo",
    "Size",
    "Squint",
    css(".toolbar"),
    css("progress"),
  ] {
    expect shading_from_drop(tab, target) == on_sheet
  }

  for (opener, opened) in [("Keys", role(:dialog)), ("Save", role(:menu))] {
    tab.click(opener)
    expect shading_from_drop(tab, opened) == on_sheet
  }
}

// Stet draws this notice outside all of the page's own elements.
test "a photo that's dropped on the notice that nothing can be kept is used" {
  tab = open_blank_sheet()
  tab.set_storage_full(true)
  tab.click("Plump")
  expect becomes_true(5s, () => tab.is_visible(role(:alert)))
  _ = shading_from_drop(tab, role(:alert))
}
