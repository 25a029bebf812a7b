// Two fingers zoom the drawing, and never change the plan.
import test_tabs { BrowserTab, css }
import ./fixtures { flag, open_plan, saved_plan, test_plan }
import ./rules/framing { Frame }

with test_tabs

// A point of the drawing as it's first shown, in meters. It keeps its place on the screen, whatever
// the zoom does to what's under it.
type Spot = (F64, F64)

fn pixels(tab: BrowserTab, spot: Spot) -> (F64, F64) {
  frame = Frame.around(test_plan().edge)
  per_meter = tab.bounding_box(css(".board-frame")).width / frame.width
  ((spot.0 - frame.x) * per_meter, (spot.1 - frame.y) * per_meter)
}

fn land(tab: BrowserTab, finger: Int, spot: Spot) {
  (x, y) = pixels(tab, spot)
  tab.finger_down(css(".board-frame"), x, y, finger)
}

fn slide(tab: BrowserTab, finger: Int, spot: Spot) {
  (x, y) = pixels(tab, spot)
  tab.finger_move(css(".board-frame"), x, y, finger)
}

fn scale(tab: BrowserTab) -> Text {
  (tab.bounding_box(css("#plan")).width / tab.bounding_box(css(".board-frame")).width).to_fixed(2)
}

test "a pinch zooms and changes nothing, on a barrier, on the train or with a tool in hand" {
  set_time_limit(120s)
  (tool, first, second, y) = each(
    ("Move", 32.0, 40.0, -3.0),
    ("Move", 40.0, 32.0, -3.0),
    ("Move", 32.0, 40.0, 1.5),
    ("Pillar", 32.0, 40.0, -3.0),
    ("Pillar", 40.0, 32.0, -3.0),
  )

  tab = open_plan()
  tab.click(tool)
  land(tab, 1, (first, y))
  land(tab, 2, (second, y))
  slide(tab, 1, (if first < second { 22.0 } else { 50.0 }, y))
  slide(tab, 2, (if first < second { 50.0 } else { 22.0 }, y))
  for finger in [1, 2] { tab.finger_up(finger) }
  expect saved_plan(tab) == test_plan() and tab.is_disabled("Undo")

  // The fingers went from 8 m apart to 28 m.
  expect scale(tab) == "3.50"
}

test "a second finger calls off a drag, and the first drags nothing until it's been lifted" {
  tab = open_plan()
  land(tab, 1, (45.0, 1.5))
  slide(tab, 1, (40.0, 1.5))
  expect flag(tab) == "Stop 45.6 m"
  land(tab, 2, (20.0, -3.0))
  expect flag(tab) == "Stop 50.6 m"
  tab.finger_up(2)
  slide(tab, 1, (35.0, 1.5))
  tab.finger_up(1)
  expect saved_plan(tab) == test_plan() and tab.is_disabled("Undo")

  land(tab, 1, (45.0, 1.5))
  slide(tab, 1, (40.0, 1.5))
  tab.finger_up(1)
  expect saved_plan(tab).train_types[0].east_mark == 456
}
