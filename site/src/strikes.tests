// What the page says of a train that would strike the platform.
import test_tabs { BrowserTab, css }
import ./fixtures { test_plan }
import ./helpers { enter, flag, hold, notice_lines, open_plan, saved_plan, shut_list, stroke }
import ./rules/examples { circular_edge }
import ./rules/plan { Plan }
import ./rules/samples { Sample }

with test_tabs

fn set_width(tab: BrowserTab, train: Str, meters: Str) {
  tab.click(train)
  tab.click("Trains")
  enter(tab, "Car width", meters)
}

test "the notice gives a train that would strike no mark and no door, until it fits again" {
  set_time_limit(120s)
  tab = open_plan(Sample.crescent.plan())
  (six_car, shuttle) = (notice_lines(tab, "Six-car"), notice_lines(tab, "Shuttle"))
  set_width(tab, "Shuttle", "3")
  expect notice_lines(tab, "Shuttle") == [
    "Shuttle would strike the platform, and must not run through it.",
    "Shuttle: Do not run. Keep shut: 1A, 1B, 1C, 2A, 2B, 3A, 3B, 3C. Open: None.",
    "Shuttle: Do not run. Keep shut: 1A, 1B, 1C, 2A, 3A, 3B, 3C. Open: None.",
  ]
  expect six_car.size == 2 and notice_lines(tab, "Six-car") == six_car

  for is_printing in [true, false] {
    tab.set_printing(is_printing)
    expect tab.texts(css(".east tbody tr:last-child td"))
      == ["Shuttle", "Do not run", "1A, 1B, 1C, 2A, 2B, 3A, 3B, 3C", "None"]
    expect tab.texts(css(".west tbody tr:last-child td"))
      == ["Shuttle", "Do not run", "1A, 1B, 1C, 2A, 3A, 3B, 3C", "None"]
  }

  tab.click("Stopping mark")
  expect tab.texts(css(".tally")) == ["0 open 8 shut"] and tab.count(css(".own")) == 0

  set_width(tab, "Shuttle", "2.8")
  expect notice_lines(tab, "Shuttle") == shuttle
  expect tab.texts(css("tbody tr:last-child .mark-sign")) == ["37.0 m", "85.0 m"]
}

test "the flag of a train that would strike gives no mark, in either direction" {
  tab = open_plan(Sample.crescent.plan())
  set_width(tab, "Shuttle", "3")
  expect flag(tab) == "Do not run"
  tab.click("Westbound")
  expect flag(tab) == "Do not run"
  tab.click("Six-car")
  expect flag(tab) == "Stop 10.0 m"
}

// On this bend, a car 2.8 m wide strikes with its middle. The Single is narrow enough to pass, and
// the limit on the gap is wide enough for its doors.
fn tight_plan() -> Plan {
  var plan = Plan { ..test_plan(), edge: circular_edge(90.0) }
  plan.limits.widest_gap = 600
  plan.train_types[1].train.width = 2600
  plan
}

test "a door gives the strike as its reason only if it has no other, and still shows its gap" {
  tab = open_plan(tight_plan())
  expect shut_list(tab) == [
    "1A Pillar, if it stops 0.3 m long",
    "1B Touches the edge",
    "1C The train would strike",
    "2A Barrier",
    "2B Touches the edge",
    "2C The train would strike",
  ]

  // By Pythagoras, the first car's gaps are 282, -44 and 202 mm.
  expect tab.texts(css("#plan .door.shut .gap"))[..3] == ["282", "-44", "202"]
  tab.click("Doors")
  expect tab.texts(css(".door-table tbody td:nth-child(2)")) == List.filled(6, "Shut")
  tab.click("Look at door 1C")
  expect tab.texts(css(".close-up strong")) == ["Keep door 1C shut: the train would strike."]
  expect tab.texts(css(".dimension")) == ["202 mm gap"]
}

test "no mark opens a door in either direction, and a train that clears is unaffected" {
  tab = open_plan(tight_plan())
  tab.click(each("Eastbound", "Westbound"))
  expect tab.texts(css(".tally")) == ["0 open 6 shut"] and tab.texts(css(".open-list")) == ["None"]
  expect tab.attribute(css(".counts path"), "d") == "M -50.5 6 H -50.5 V 6 H 1149.5 V 6 Z"
  expect tab.count(css(".own")) == 0 and tab.count(css(".legend .fault-strike")) == 1

  tab.click("Single")
  expect tab.texts(css(".tally")) == ["3 open 0 shut"]
  expect tab.count(css(".own")) > 0 and tab.count(css(".legend .fault-strike")) == 0
}

test "the best-mark button leaves its marks alone, and doesn't count its doors" {
  // At this mark, the Single's 1A is at the barrier.
  var plan = tight_plan()
  plan.train_types[1].east_mark = 340
  tab = open_plan(plan, panel: "Notice")
  tab.click("Use the best mark for every train")
  expect tab.is_visible("That opens 1 more door.")
  expect saved_plan(tab).train_types[0] == plan.train_types[0]
}

test "the notice's warnings and marks both follow the edge while it's held" {
  tab = open_plan(panel: "Platform")
  tab.click("Add a point")
  tab.click("Notice")
  tab.click("Edge")
  hold(tab, [(30.0, 0.0)])
  for (y, warnings, marks) in [(5.0, 2, 0), (2.0, 0, 4)] {
    tab.point_at(css("#plan"), 30.0, y)
    expect (tab.count(css(".notice .alert")), tab.count(css(".mark-sign"))) == (warnings, marks)
  }
}

test "a bend that a car can't get round is warned of" {
  expect open_plan().count(css(".strike")) == 0
  tab = open_plan(Plan { ..test_plan(), edge: circular_edge(90.0) })
  expect tab.has_text(css(".strike"), "Pair would strike the edge near")
}

test "the warning is about the train that's chosen" {
  var plan = Plan { ..test_plan(), edge: circular_edge(90.0) }
  plan.train_types[0].train.width = 2400
  tab = open_plan(plan)
  expect tab.count(css(".strike")) == 0
  tab.click("Single")
  expect tab.has_text(css(".strike"), "Single would strike the edge near")
}

test "a strike is warned of while the edge is still held" {
  tab = open_plan()
  tab.click("Edge")
  stroke(tab, [(30.0, 0.5)])
  hold(tab, [(30.0, 0.0), (30.0, 2.0)])
  expect tab.count(css(".strike")) == 0

  // At a radius of 90 m, a car's middle swings in about 197 mm, and there are only 150 to spare.
  // That holds to the millimeter for a little way round the bend's tip, and the first place is
  // named.
  tab.point_at(css("#plan"), 30.0, 5.0)
  expect tab.has_text(
    css(".strike"),
    "Pair would strike the edge near 29 m, overlapping it by 47 mm.",
  )
}
