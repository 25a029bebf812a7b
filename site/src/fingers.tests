// Two fingers zoom the drawing, and never change the plan.
import random
import test_tabs { BrowserTab, css }
import ./fixtures { exit_plan, mixed_plan, test_plan }
import ./helpers { flag, open_plan, saved_plan }
import ./rules/framing { Frame }
import ./rules/plan { Plan }

with test_tabs

// A point of the drawing as it's first shown, in meters. It keeps its place on the screen, whatever
// the zoom does to what's under it.
type Spot = (F64, F64)

fn pixels(tab: BrowserTab, spot: Spot) -> (F64, F64) {
  frame = Frame.around(test_plan().edge)
  per_meter = tab.bounding_box(css(".board-frame")).width / frame.width
  ((spot.0 - frame.x) * per_meter, (spot.1 - frame.y) * per_meter)
}

fn land(tab: BrowserTab, finger: Int, spot: Spot) {
  (x, y) = pixels(tab, spot)
  tab.finger_down(css(".board-frame"), x, y, finger)
}

fn slide(tab: BrowserTab, finger: Int, spot: Spot) {
  (x, y) = pixels(tab, spot)
  tab.finger_move(css(".board-frame"), x, y, finger)
}

fn scale(tab: BrowserTab) -> Text {
  (tab.bounding_box(css("#plan")).width / tab.bounding_box(css(".board-frame")).width).to_fixed(2)
}

test "a pinch zooms and changes nothing, on a barrier, on the train or with a tool in hand" {
  set_time_limit(120s)
  (tool, first, second, y) = each(
    ("Move", 32.0, 40.0, -3.0),
    ("Move", 40.0, 32.0, -3.0),
    ("Move", 32.0, 40.0, 1.5),
    ("Pillar", 32.0, 40.0, -3.0),
    ("Pillar", 40.0, 32.0, -3.0),
  )

  tab = open_plan()
  tab.click(tool)
  land(tab, 1, (first, y))
  land(tab, 2, (second, y))
  slide(tab, 1, (if first < second { 22.0 } else { 50.0 }, y))
  slide(tab, 2, (if first < second { 50.0 } else { 22.0 }, y))
  for finger in [1, 2] { tab.finger_up(finger) }
  expect saved_plan(tab) == test_plan() and tab.is_disabled("Undo")

  // The fingers went from 8 m apart to 28 m.
  expect scale(tab) == "3.50"
}

test "a second finger calls off a drag, and the first drags nothing until it's been lifted" {
  tab = open_plan()
  land(tab, 1, (45.0, 1.5))
  slide(tab, 1, (40.0, 1.5))
  expect flag(tab) == "Stop 45.6 m"
  land(tab, 2, (20.0, -3.0))
  expect flag(tab) == "Stop 50.6 m"
  tab.finger_up(2)
  slide(tab, 1, (35.0, 1.5))
  tab.finger_up(1)
  expect saved_plan(tab) == test_plan() and tab.is_disabled("Undo")

  land(tab, 1, (45.0, 1.5))
  slide(tab, 1, (40.0, 1.5))
  tab.finger_up(1)
  expect saved_plan(tab).train_types[0].east_mark == 456
}

test "one finger drags what it has hold of, and pans only from empty ground" {
  tab = open_zoomed(test_plan())
  before = tab.bounding_box(css("#plan"))
  for pans in [false, true] {
    land(tab, 1, (34.0, -5.0))
    slide(tab, 1, (14.0, -5.0))
    tab.finger_up()
    expect saved_plan(tab).obstacles[0].from == 20_000
    expect (tab.bounding_box(css("#plan")) != before) == pans
  }
}

test "a double tap zooms only if neither tap is for the plan" {
  set_time_limit(120s)

  // A pillar can be put up as far as 8 m in from the edge.
  depths = [each(7.5, 8.5), each(7.5, 8.5)]
  tab = open_plan()
  tab.click("Pillar")
  for depth in depths {
    tab.finger_down(css("#plan"), 20.0, -depth)
    tab.finger_up()
  }

  test_tabs.wait(1s)
  added = depths.count(depth => depth < 8.0)
  expect saved_plan(tab).obstacles.size == 2 + added
  expect scale(tab) == if added == 0 { "2.00" } else { "1.00" }
}

test "no shortcut changes the plan until every finger is lifted or canceled" {
  tab = open_plan()
  tab.click("10 cm east")
  for finger in [1, 2] { land(tab, finger, (F64(finger) * 10.0, -3.0)) }
  tab.finger_up(1)
  tab.press("ctrl+z")
  expect flag(tab) == "Stop 50.7 m"
  if each(false, true) { tab.cancel_touch() } else { tab.finger_up(2) }
  tab.press("ctrl+z")
  expect saved_plan(tab) == test_plan()
}

test "during a pinch, neither a button nor a key on the slider moves the mark" {
  tab = open_plan()
  for finger in [1, 2] { land(tab, finger, (F64(finger) * 10.0, -3.0)) }
  tab.press_in("10 cm east", "enter")
  tab.press_in("Mark", "right")
  expect flag(tab) == "Stop 50.6 m" and saved_plan(tab) == test_plan()
  for finger in [1, 2] { tab.finger_up(finger) }
  tab.press_in("10 cm east", "enter")
  expect flag(tab) == "Stop 50.7 m"
}

test "a car that a finger is dragging goes back to its place if another finger lands" {
  lifts: List<Int> = each([1], [1, 2], [2, 1])
  is_called_off = lifts.size == 2
  tab = open_plan(mixed_plan())
  tab.resize(1280, 1200)
  tab.click("Trains")
  handle = tab.bounding_box(css(".cars > li:first-child > button"))
  (x, y) = (handle.x + handle.width / 2.0, handle.y + handle.height / 2.0)
  tab.finger_down(css(".app"), x, y)
  test_tabs.wait(1s)
  tab.finger_move(css(".app"), x, y + 120.0)
  if is_called_off { land(tab, 2, (20.0, -3.0)) }
  for finger in lifts { tab.finger_up(finger) }
  test_tabs.wait(1s)
  expect (saved_plan(tab) == mixed_plan()) == is_called_off
  expect tab.value(css(".cars > li:first-child input[aria-label^=Length]"))
    == if is_called_off { "12" } else { "24" }
}

// Everything that one finger can take hold of or begin, with the tool that it takes.
const holds: List<(Text, Spot)> = [
  ("Move", (45.0, 1.5)),   // The train
  ("Move", (30.6, 4.7)),   // A door
  ("Move", (50.6, 3.0)),   // The flag
  ("Move", (32.0, -3.0)),  // The barrier
  ("Move", (34.0, -3.5)),  // Its side
  ("Move", (50.2, -1.5)),  // The pillar
  ("Move", (11.5, -7.0)),  // The exit
  ("Move", (13.0, -7.0)),  // Its side
  ("Edge", (0.0, 0.0)),    // Point 1
  ("Edge", (20.0, -1.0)),
  ("Pillar", (20.0, -3.0)),
  ("Barrier", (20.0, -3.0)),
  ("Exit", (20.0, -3.0)),
]

// With finger 1 down, another lands. Then up to three land, move and lift at random, until none is
// left. Returns where the drawing is on the screen after each step.
fn fumble(tab: BrowserTab, seed: Int) -> List<Text> {
  var rng = random.new(seed), down = Set.of([1]), seen = List<Text>()
  for step in 0..7 {
    finger = if step == 0 { 2 } else { rng.below(3) + 1 }
    spot = (rng.float() * 60.0, rng.float() * 12.0 - 8.0)
    if down.add(finger) {
      land(tab, finger, spot)
    } else if down.size > 1 and rng.below(4) == 0 {
      tab.finger_up(finger)
      down.swap_remove(finger)
    } else {
      slide(tab, finger, spot)
    }

    box = tab.bounding_box(css("#plan"))
    seen.push([box.x, box.y, box.width].map(it => it.to_fixed(0)).join(" "))
  }

  for finger in down { tab.finger_up(finger) }
  seen
}

fn open_zoomed(plan: Plan) -> BrowserTab {
  tab = open_plan(plan)
  tab.click("Zoom in")
  test_tabs.wait(1s)
  tab
}

test "whatever one finger has hold of, more fingers zoom just as they do on empty ground" {
  set_time_limit(120s)
  (index, drag) = (each(0..holds.size), each(0, 6))
  (tool, (along, y)) = holds[index]
  seed = index * 10 + drag

  // Zooming in doubles each distance from the middle, which is at (30, -1).
  start = (2.0 * along - 30.0, 2.0 * y + 1.0)
  end = (start.0 + F64(drag), start.1)

  var bare = Plan { ..test_plan(), obstacles: [] }
  bare.train_types[0].east_mark = -50
  model = open_zoomed(bare)
  land(model, 1, end)
  on_empty_ground = fumble(model, seed)
  model.close()

  tab = open_zoomed(exit_plan())
  tab.click(tool)
  land(tab, 1, start)
  if drag > 0 { slide(tab, 1, end) }
  seen = fumble(tab, seed)
  expect saved_plan(tab) == exit_plan() and tab.is_disabled("Undo") and flag(tab) == "Stop 50.6 m"
  expect seen == on_empty_ground
  expect tab.is_disabled("Remove") and tab.count(css(".mark-panel")) == 1
}
