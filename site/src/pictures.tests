// Reads the drawings back. The test plan is straight, so x is the distance along the platform, and
// y is the distance from the edge toward the track.
import test_tabs { BrowserTab, css }
import ./fixtures { enter, open_plan }

with test_tabs

// The west, north, east and south limits of a path that's made of straight lines.
fn extent(tab: BrowserTab, selector: Str) -> (F64, F64, F64, F64) {
  path = tab.attribute(css(selector), "d") else ""
  numbers = path.words().list().filter_map(word => word.to_float())
  xs = List.filled_by(numbers.size / 2, i => numbers[2 * i]).sorted()
  ys = List.filled_by(numbers.size / 2, i => numbers[2 * i + 1]).sorted()
  (xs[0], ys[0], xs[xs.size - 1], ys[ys.size - 1])
}

test "the platform and its obstacles are drawn where the plan has them" {
  tab = open_plan()
  expect extent(tab, "#plan .floor") == (0.0, -7.0, 60.0, 0.0)
  expect extent(tab, "#plan .barrier") == (30.0, -7.0, 34.0, 0.0)
  expect extent(tab, "#plan .pillar") == (50.0, -2.0, 51.0, -1.0)
}

test "a door is drawn on the platform's side, with all the floor that it needs" {
  // At 50.5 m only 2A is shut. It's 20 m behind the nose, and needs 1.5 m each way.
  tab = open_plan()
  tab.click("10 cm west")
  expect tab.attribute(css("#plan .door.shut"), "transform")
    == "translate(30.500 0.150) rotate(0.0000)"
  expect tab.attribute(css("#plan .door.shut .doorway"), "width") == "1.4"
  expect extent(tab, "#plan .landing.shut") == (29.0, -1.5, 32.0, 0.0)
}

test "the flag stands at the mark, with the tolerance on both sides" {
  tab = open_plan()
  expect tab.attribute(css(".flag"), "transform") == "translate(50.600 0.000) rotate(0.0000)"
  expect tab.attribute(css(".tolerance"), "x") == "-0.5"
  expect tab.attribute(css(".tolerance"), "width") == "1"
}

test "the chart's cursor and its best mark line up with its scale" {
  // The chart has the 701 marks from -5 m to 65 m. The Single is at 20 m, and is best at 23.3 m.
  tab = open_plan()
  tab.click("Single")
  chart = tab.bounding_box(css("#chart"))
  for (target, steps) in [
    (css(".cursor"), 250.5),
    (css(".counts .rank", text: "1"), 283.5),
    (css(".axis span", text: "30"), 350.5),
  ] {
    box = tab.bounding_box(target)
    expect (box.x + box.width / 2.0).is_near(chart.x + chart.width * steps / 701.0, 1.0)
  }
}

test "a car's diagram has a door on the left at the bottom, since its front is to the left" {
  tab = open_plan()
  tab.click("Single")
  tab.click("Trains")
  enter(tab, "Doors of car 1", "4.7L")
  expect tab.attribute(css(".leaf"), "x") == "4" and tab.attribute(css(".leaf"), "y") == "3.1"
}
