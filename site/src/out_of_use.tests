// A door that's out of use stays shut.
import test_tabs { BrowserTab, css, open_tab }
import ./fixtures { mixed_plan, test_plan }
import ./helpers { enter, flag, notice_lines, open_plan, saved_plan, shut_list }
import ./rules/examples { circular_edge }
import ./rules/plan { Plan }

with test_tabs

// Clicks these doors' boxes, and goes back to the first panel.
fn toggle(tab: BrowserTab, doors: [Str]) {
  tab.click("Doors")
  for door in doors { tab.click("Out of use: {door}") }
  tab.click("Stopping mark")
}

fn open_with(doors: [Str]) -> BrowserTab {
  tab = open_plan()
  toggle(tab, doors)
  tab
}

fn ticked(tab: BrowserTab) -> Text {
  tab.click("Doors")
  doors = tab.texts(css(".door-table .door-chip"))
  doors.filter(door => tab.is_checked("Out of use: {door}")).join(" ")
}

test "a ticked door is shut on that side of that train alone, and is still so after a reload" {
  set_time_limit(120s)
  tab = open_plan()
  before = notice_lines(tab, "Keep shut")
  toggle(tab, ["1B"])
  for _ in 0..2 {
    expect tab.texts(css(".tally")) == ["3 open 3 shut"]
    expect shut_list(tab) == ["1A Pillar, if it stops 0.5 m long", "1B Out of use", "2A Barrier"]
    expect tab.texts(css("#plan .door.shut .name")) == ["1A", "1B", "2A"]
    expect ticked(tab) == "1B"
    expect tab.texts(css(".door-table tbody tr:nth-child(2) td"))[..6]
      == ["1B", "Shut", "Out of use", "41.6", "150", "150"]

    lines = notice_lines(tab, "Keep shut")
    expect lines[0] == "Pair: stop at 50.6 m. Keep shut: 1A, 1B, 2A. Open: 1C, 2B, 2C."
    expect lines.size == 4 and lines[1..] == before[1..]

    tab.click("Westbound")
    expect ticked(tab) == "" and tab.texts(css("#plan .door:not(.shut) .name")).has("1B")
    tab.click("Eastbound")
    tab.click("Single")
    expect ticked(tab) == ""
    tab.reload()
  }
}

test "the advice, the chart and the best-mark button leave out a ticked door" {
  tab = open_plan()
  expect tab.texts(css(".own"))[0].starts_with("1 37.5 m 6 of 6 doors")
  expect not tab.texts(css(".legend li")).has("Out of use")
  toggle(tab, ["1B"])
  expect flag(tab) == "Stop 50.6 m"
  expect tab.texts(css(".own"))[0] == "1 40.5 m 5 of 6 doors 3.0 m to spare"
  expect tab.texts(css(".shared")) == ["= 37.5 m 8 of 9 doors one mark for all trains"]

  // The chart runs from -5 m to 65 m, and the last path is drawn over the others.
  expect tab.attribute(css(".lanes .fault-out_of_use:last-child"), "d")
    == "M -60.5 1 H 660.5 v 1 H -60.5 Z"
  expect tab.texts(css(".legend li")).has("Out of use")

  tab.click("Notice")
  tab.click("Use the best mark for every train")
  expect tab.texts(css(".east .mark-sign"))[0] == "40.5 m"
}

test "being out of use comes ahead of a barrier, and one Undo takes the tick back" {
  tab = open_with(["2A"])
  expect shut_list(tab)[1] == "2A Out of use" and tab.texts(css(".tally")) == ["4 open 2 shut"]
  expect tab.texts(css(".own strong"))[0] == "55.0 m"
  expect tab.texts(css(".shared strong")) == ["55.0 m"]
  tab.click("Undo")
  expect shut_list(tab)[1] == "2A Barrier" and tab.texts(css(".own strong"))[0] == "37.5 m"
  expect saved_plan(tab) == test_plan() and tab.is_disabled("Undo")
}

test "clearing a box is a step too, and the box follows Undo from the keyboard" {
  tab = open_with(["2A", "2A"])
  expect saved_plan(tab) == test_plan() and ticked(tab) == ""
  tab.focus("Out of use: 2A")
  tab.press("ctrl+z")
  expect tab.is_checked("Out of use: 2A")
  tab.press("ctrl+z")
  expect not tab.is_checked("Out of use: 2A") and tab.is_disabled("Undo")
}

test "a train with every door ticked has no mark to recommend or to share" {
  tab = open_plan()
  tab.click("Single")
  toggle(tab, ["1A", "1B", "1C"])
  expect tab.is_visible("No door of this train can open at any mark.")
  expect tab.is_visible("No one mark opens a door of every train.")
  expect notice_lines(tab, "Keep shut")[1]
    == "Single: stop at 20.0 m. Keep shut: 1A, 1B, 1C. Open: None."
}

test "a box is for its own door, whichever doors are on the far side and however the table's sorted" {
  // Westbound, 2B is car 2's third door, since its first is only on the left.
  tab = open_plan(mixed_plan())
  tab.click("Westbound")
  tab.click("Doors")
  tab.click(css("th button", showing: "Why"))
  tab.click("Out of use: 2B")
  var expected = mixed_plan()
  expected.train_types[0].train.cars[1].doors[2].is_right_out_of_use = true
  expect saved_plan(tab) == expected and ticked(tab) == "2B"

  tab.click("Look at door 2B")
  expect tab.texts(css(".close-up strong")) == ["Keep door 2B shut: out of use."]
}

test "being out of use comes ahead of a strike" {
  tab = open_plan(Plan { ..test_plan(), edge: circular_edge(90.0) })
  toggle(tab, ["1B"])
  expect flag(tab) == "Do not run" and shut_list(tab)[1] == "1B Out of use"
}

test "in Foundry Street, the Eight-car's best mark moves when its first door is ticked" {
  tab = open_tab("/")
  expect tab.texts(css(".own strong"))[0] == "128.9 m"
  toggle(tab, ["1A"])
  expect tab.texts(css(".own"))[0].starts_with("1 134.6 m 20 of 24 doors")
  expect tab.texts(css(".shared")) == ["= 112.1 m 39 of 50 doors one mark for all trains"]
}

test "the boxes are in sight without scrolling sideways" {
  tab = open_tab("/")
  tab.click("Doors")
  for width in [1366, 1280, 1024, 800, 390] {
    tab.resize(width, 768)
    (table, box) = (tab.bounding_box(css(".door-table")), tab.bounding_box("Out of use: 1A"))
    expect box.x + box.width <= table.x + table.width
  }
}

test "a car can't be retyped so as to lose a ticked door" {
  tab = open_with(["1B"])
  before = saved_plan(tab)
  tab.click("Trains")
  enter(tab, "Doors of car 1", each("2, 9.5, 15", "2, 9R, 15"))
  expect tab.has_text(css(".mistake"), "Put this car's doors back in use first.")
  expect saved_plan(tab) == before
}

test "a tick stays with its door when another is typed in ahead of it" {
  tab = open_with(["1B"])
  tab.click("Trains")
  enter(tab, "Doors of car 1", "2, 5, 9, 15")
  expect tab.count(css(".mistake")) == 0 and ticked(tab) == "1C"
  tab.click("Stopping mark")
  expect shut_list(tab)[1] == "1C Out of use"
  expect tab.texts(css(".open-list")) == ["1B, 1D, 2B, 2C"]
}

test "a tick stays with its door when its car is moved, and when the train is reversed" {
  tab = open_with(["1A"])
  tab.click("Trains")
  tab.focus(css(".cars > li:first-child > button"))
  for key in ["space", "down", "space"] { tab.press(key) }
  expect ticked(tab) == "2A"

  tab.click("Trains")
  tab.click("Reverse the train")
  expect ticked(tab) == ""
  tab.click("Westbound")
  expect ticked(tab) == "1C"
}

test "no car is copied to the rest while any has a door ticked, on either side" {
  set_time_limit(120s)
  tab = open_plan()
  tab.click(each("Eastbound", "Westbound"))
  toggle(tab, ["2C"])
  before = saved_plan(tab)
  tab.click("Eastbound")
  tab.click("Trains")
  tab.click("Make every car like car {each(1, 2)}")
  expect tab.is_visible("Put this train's doors back in use first.") and saved_plan(tab) == before
}

test "an added car has every door in use, on both sides" {
  tab = open_with(["2C"])
  tab.click("Westbound")
  toggle(tab, ["2A"])
  tab.click("Trains")
  tab.click("Add a car")
  expect tab.value("Doors of car 3") == "2, 9, 15" and ticked(tab) == "2A"
  tab.click("Eastbound")
  expect ticked(tab) == "2C"
}

test "an added train type has the same ticks, and they're its own" {
  tab = open_with(["2C"])
  tab.click("Trains")
  tab.click("Add a train type")
  expect tab.value("Train name") == "Train 3" and ticked(tab) == "2C"
  toggle(tab, ["2C"])
  expect ticked(tab) == ""
  tab.click("Pair")
  expect ticked(tab) == "2C"
}
