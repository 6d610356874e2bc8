import test_tabs { css, open_tab, wait }

with test_tabs

test "the page opens with a tube, and each example has a different one" {
  tab = open_tab("/")
  var seen = Set<Text>()
  for label in ["Whale", "Planet", "Cat"] {
    tab.click(label)
    seen.add(tab.attribute(css("#tube"), "d") else "")
  }

  expect seen.size == 3
}
