import test_tabs { BrowserTab, css, open_tab }

with test_tabs

// The size after each press. The ring is read too, since a slider hides a value beyond its limits.
fn sizes_after(tab: BrowserTab, key: Str, presses: Int) -> List<Text> {
  List.filled_by(presses, _ => {
    tab.press(key)
    expect tab.attribute(css(".ring .halo"), "r") == tab.value("Size")
    tab.value("Size")
  })
}

test "the keys change the size by 8, and stop at 8 and at 120" {
  tab = open_tab("/")
  expect tab.value("Size") == "36"
  tab.press_in(css("#sheet"), "left")
  expect sizes_after(tab, "[", 5) == ["28", "20", "12", "8", "8"]
  expect sizes_after(tab, "]", 15)[12..] == ["112", "120", "120"]
}

test "Size runs from 8 to 120, and Strength from 10 to 100" {
  tab = open_tab("/")
  for (slider, least, most) in [("Size", "8", "120"), ("Strength", "10", "100")] {
    expect tab.attribute(slider, "min") == least and tab.attribute(slider, "max") == most
  }
}

test "Strength is off for Erase, and both sliders are off for Mouth and Exit" {
  tab = open_tab("/")
  are_on = ["Shade", "Lighten", "Erase", "Mouth", "Exit"].map(tool => {
    tab.click(tool)
    (tab.is_enabled("Size"), tab.is_enabled("Strength"))
  })

  expect are_on == [(true, true), (true, true), (true, false), (false, false), (false, false)]
}

test "the ring shows for each brush and the eraser, but not for an end's tool" {
  tab = open_tab("/")
  rings = ["Shade", "Lighten", "Erase", "Mouth", "Exit"].map(tool => {
    tab.click(tool)
    tab.press_in(css("#sheet"), "left")
    tab.count(css(".ring"))
  })

  expect rings == [1, 1, 1, 0, 0]
}
