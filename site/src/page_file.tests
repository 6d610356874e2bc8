import test_tabs { open_tab }
import ./helpers/driving { choose_paper, save_pages }
import ./helpers/svg_reading { hash_of, lines_in, picture_on, widths_on_paper }
import ./kinds { Kind }

with test_tabs

// The hashes are of the files that were saved before pages had any overlap.
test "the plotter's sixteen pages of the opening cat are byte for byte what they were" {
  set_time_limit(120s)
  tab = open_tab("/")
  choose_paper(tab, "A4", 4)
  expect hash_of(save_pages(tab, :plotter, 16))
    == "277811b92b09c6e4b8be2a9c94f8ba967dc0c54875cfa4bc363ef818e583a9e1"
}

test "a colorist's page and a poster's that have no neighbor are byte for byte what they were" {
  set_time_limit(120s)
  tab = open_tab("/")
  choose_paper(tab, "A3", 1)
  files = save_pages(tab, :colorist, 1) + save_pages(tab, :poster, 1)
  expect picture_on(files[1]) == "(32, 15) to (388, 282)"
  expect hash_of(files) == "83a6f2b1463e4d9b2af3147bd951f01418a27ca2438f2a878ca0fe67e0c60f05"
}

test "the opening cat's pages of every kind, with their strips, are byte for byte what they were" {
  set_time_limit(120s)
  (paper, across, hashes) =
    each(("Letter", 3, "d5751292 0d503211 e879d37c"), ("A3", 2, "0cc745df 1ff1fab4 1cdce5e7"))

  tab = open_tab("/")
  choose_paper(tab, paper, across)
  found = Kind.all.map(kind => hash_of(save_pages(tab, kind, across * across)))
  expect found.map(hash => hash.first_bytes(8)).join(" ") == hashes
}

test "every wall on a page is drawn before any inside, as on the whole picture" {
  set_time_limit(120s)
  tab = open_tab("/")
  choose_paper(tab, "Letter", 2)
  for file in save_pages(tab, :colorist, 4) {
    (lines, widths) = (lines_in(file), widths_on_paper(file))
    half = lines.size / 2
    expect half > 1 and lines[..half] == lines[half..]
    expect widths == List.filled(half, Text("2.07")) + List.filled(half, Text("1.20"))
  }
}
