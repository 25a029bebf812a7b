// Reads the drawings back. The test plan is straight, so x is the distance along the platform, and
// y is the distance from the edge toward the track.
import test_tabs { BrowserTab, css }
import ./fixtures { exit_plan, mixed_plan }
import ./helpers { enter, open_plan }
import ./rules/clearance { Limits }
import ./rules/exits { Exit }
import ./rules/plan { Plan }

with test_tabs

// The west, north, east and south limits of a path that's made of straight lines.
fn extent(tab: BrowserTab, selector: Str) -> (F64, F64, F64, F64) {
  path = tab.attribute(css(selector), "d") else ""
  numbers = path.words().list().filter_map(word => word.to_float())
  xs = List.filled_by(numbers.size / 2, i => numbers[2 * i]).sorted()
  ys = List.filled_by(numbers.size / 2, i => numbers[2 * i + 1]).sorted()
  (xs[0], ys[0], xs[xs.size - 1], ys[ys.size - 1])
}

test "the platform and its obstacles are drawn where the plan has them" {
  tab = open_plan()
  expect extent(tab, "#plan .floor") == (0.0, -7.0, 60.0, 0.0)
  expect extent(tab, "#plan .barrier") == (30.0, -7.0, 34.0, 0.0)
  expect extent(tab, "#plan .pillar") == (50.0, -2.0, 51.0, -1.0)
}

test "each exit is labeled on the back wall, and the floor that's cut off from them is shaded" {
  tab = open_plan(exit_plan([Exit { id: 2, from: 33_000, to: 36_000 }]))
  expect tab.texts(css("#plan .exit")) == ["Exit 1", "Exit 2 closed"]
  expect extent(tab, "#plan .exit:not(.closed) path") == (10.0, -7.7, 13.0, -6.3)
  expect extent(tab, "#plan .exit.closed path") == (33.0, -7.7, 36.0, -6.3)
  expect extent(tab, "#plan .cut-off") == (30.0, -7.0, 60.0, -0.35)
}

test "no floor is shaded in a plan with no exits" { expect open_plan().count(css(".cut-off")) == 0 }

test "a door is drawn on the platform's side, with all the floor that it needs" {
  // At 50.5 m only 2A is shut. It's 20 m behind the nose, and needs 1.5 m each way.
  tab = open_plan()
  tab.click("10 cm west")
  expect tab.attribute(css("#plan .door.shut"), "transform")
    == "translate(30.500 0.150) rotate(0.0000)"
  expect tab.attribute(css("#plan .door.shut .doorway"), "width") == "1.4"
  expect extent(tab, "#plan .landing.shut") == (29.0, -1.5, 32.0, 0.0)
}

fn placed_at(tab: BrowserTab, selector: Str) -> Text {
  (tab.attribute(css(selector), "transform") else "").replace(" rotate(0.0000)", "")
}

test "a westbound train trails to the east, with each door as wide as its own car's" {
  tab = open_plan(mixed_plan())
  tab.click("Westbound")
  parts = List.filled_by(6, i => "#plan .train > g:nth-child({i + 1})")
  (cars, doors) = (parts[..2], parts[2..])
  expect cars.map(it => placed_at(tab, it))
    == ["translate(32.000 1.750)", "translate(50.000 1.750)"]
  expect doors.map(it => placed_at(tab, it))
    == [28, 32, 50, 58].map(x => "translate({x}.000 0.150)")
  expect doors.map(it => tab.attribute(css("{it} .doorway"), "width") else "")
    == ["0.8", "0.8", "2.4", "2.4"]
}

test "the close-up and the flag follow the plan's own tolerance and limits" {
  // Westbound, 2A is 2.4 m wide and stands at 50 m.
  limits = Limits { widest_gap: 200, side_room: 100, depth: 2000 }
  tab = open_plan(Plan { ..mixed_plan(), tolerance: 12, limits })
  tab.click("Westbound")
  tab.click("Doors")
  tab.click("Look at door 2A")
  expect placed_at(tab, ".close-up .door") == "translate(50.000 0.150)"
  expect placed_at(tab, ".close-up .car + .drifted") == "translate(48.800 0.150)"
  expect placed_at(tab, ".close-up .drifted + .drifted") == "translate(51.200 0.150)"
  expect extent(tab, ".close-up .landing") == (47.5, -2.0, 52.5, 0.0)
  expect tab.attribute(css(".tolerance"), "width") == "2.4"
}

test "the flag stands at the mark, with the tolerance on both sides" {
  tab = open_plan()
  expect tab.attribute(css(".flag"), "transform") == "translate(50.600 0.000) rotate(0.0000)"
  expect tab.attribute(css(".tolerance"), "x") == "-0.5"
  expect tab.attribute(css(".tolerance"), "width") == "1"
}

test "the chart's cursor and its best mark line up with its scale" {
  // The chart has the 701 marks from -5 m to 65 m. The Single is at 20 m, and is best at 23.3 m.
  tab = open_plan()
  tab.click("Single")
  chart = tab.bounding_box(css("#chart"))
  for (target, steps) in [
    (css(".cursor"), 250.5),
    (css(".counts .rank", text: "1"), 283.5),
    (css(".axis span", text: "30"), 350.5),
  ] {
    box = tab.bounding_box(target)
    expect (box.x + box.width / 2.0).is_near(chart.x + chart.width * steps / 701.0, 1.0)
  }
}

test "a car's diagram has a door on the left at the bottom, since its front is to the left" {
  tab = open_plan()
  tab.click("Single")
  tab.click("Trains")
  enter(tab, "Doors of car 1", "4.7L")
  expect tab.attribute(css(".leaf"), "x") == "4" and tab.attribute(css(".leaf"), "y") == "3.1"
}

test "a car's diagram marks a door that's out of use, and not the one across from it" {
  (direction, y) = each(("Eastbound", "3.1"), ("Westbound", "0"))
  tab = open_plan()
  tab.click(direction)
  tab.click("Doors")
  tab.click("Out of use: 1B")
  tab.click("Trains")
  expect tab.count(css(".leaf")) == 12 and tab.count(css(".out-of-use")) == 1
  marked = css(".cars > li:first-child .out-of-use")
  expect tab.attribute(marked, "x") == "8.3" and (tab.attribute(marked, "y") else "0") == y
}
