// Moving a mark, and which doors are shut there.
import test_tabs { css }
import ./fixtures { mixed_plan }
import ./helpers { flag, open_plan, shut_list }

with test_tabs

test "the lists, the tally and the drawing agree on which doors are shut" {
  // 1A reaches 49.3 m at the mark, and 2A stands at 30.6 m.
  tab = open_plan()
  expect shut_list(tab) == ["1A Pillar, if it stops 0.5 m long", "2A Barrier"]
  expect tab.texts(css(".open-list")) == ["1B, 1C, 2B, 2C"]
  expect tab.texts(css(".tally")) == ["4 open 2 shut"]
  expect tab.texts(css("#plan .door.shut .name")) == ["1A", "2A"]
  expect tab.count(css("#plan .landing.shut")) == 2
  expect tab.texts(css("#plan .gap")) == List.filled(6, "150")

  tab.click("10 cm west")
  expect flag(tab) == "Stop 50.5 m" and shut_list(tab) == ["2A Barrier"]
}

test "each direction has its own mark, and its own idea of short and long" {
  // The doors are at 32, 39, 45, 50, 57 and 63 m.
  tab = open_plan()
  tab.click("Westbound")
  expect shut_list(tab) == ["1A Barrier", "2A Pillar", "2C Off the platform"]
  expect tab.texts(css("#plan .gap")).last() == "–"

  // Now 1A begins at 34.5 m, and 2B ends at 60.9 m.
  tab.type("Mark", "332")
  expect shut_list(tab)[0] == "1A Barrier, if it stops 0.3 m long"
  tab.click("Eastbound")
  expect flag(tab) == "Stop 50.6 m"
}

test "a wide door is shut where a narrow one would have been clear" {
  expect shut_list(open_plan(mixed_plan())) == ["1B Barrier", "2A Barrier, if it stops 0.5 m long"]
}

test "a westbound door has the same name wherever it's shown" {
  tab = open_plan(mixed_plan())
  tab.click("Westbound")
  expect shut_list(tab) == ["1B Barrier", "2A Pillar"]
  expect tab.texts(css(".open-list")) == ["1A, 2B"]
  expect tab.texts(css("#plan .tag .name")) == ["1A", "1B", "2A", "2B"]

  tab.click("Doors")
  expect tab.texts(css(".door-table .door-chip")) == ["1A", "1B", "2A", "2B"]
  tab.click("Look at door 2A")
  expect tab.texts(css(".close-up strong")) == ["Keep door 2A shut: pillar."]
}

test "a mark can't be nudged more than 5 m past the end" {
  tab = open_plan()
  tab.type("Mark", "650")
  tab.click("10 cm east")
  expect flag(tab) == "Stop 65.0 m"
}
