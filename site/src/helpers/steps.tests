// One step of a doodler's work, for the tests that try each sort of step in turn.
import test_tabs { BrowserTab, css }
import ./driving { drag_through, point_at }

pub type Step =
  | press(labels: List<Text>)
  | drag(path: List<(Int, Int)>)
  | drag_with(tool: Text, path: List<(Int, Int)>)
  | drag_and_escape(from: (Int, Int), to: (Int, Int))
  | nudge_mouth_and_back

pub fn take_step(tab: BrowserTab, step: Step) {
  match step {
    :press(labels) => for label in labels { tab.click(label) }
    :drag(path) => drag_through(tab, path)
    :drag_with(tool, path) => {
      tab.click(tool)
      drag_through(tab, path)
    }
    :drag_and_escape(from, to) => {
      point_at(tab, from.0, from.1)
      tab.pointer_down()
      point_at(tab, to.0, to.1)
      tab.press("escape")
      tab.pointer_up()
    }
    :nudge_mouth_and_back => {
      tab.focus(css(".marker-mouth"))
      for key in ["shift", "right"] { tab.key_down(key) }
      for _ in 0..5 { tab.key_repeat("right") }
      tab.key_down("left")
      for _ in 0..5 { tab.key_repeat("left") }
      for key in ["left", "right", "shift"] { tab.key_up(key) }
    }
  }
}
