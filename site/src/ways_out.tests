// A door opens only if people can get out from it.
import test_tabs { BrowserTab, css, open_tab }
import ./fixtures { exit_plan }
import ./helpers { enter, open_plan, shut_list }
import ./rules/exits { Exit }
import ./rules/plan { Plan }
import ./rules/samples { Sample }

with test_tabs

const penned_in: List<Text> = ["1A No way out", "1B No way out", "1C No way out", "2A Barrier"]
const as_without_exits: List<Text> = ["1A Pillar, if it stops 0.5 m long", "2A Barrier"]
const unchecked = "No exits are drawn, so ways out aren't checked."

fn set(tab: BrowserTab, field: Str, text: Str) {
  tab.click("Platform")
  enter(tab, field, text)
  tab.click("Stopping mark")
}

test "doors beyond a barrier that cuts the platform stay shut, and the advice follows" {
  tab = open_plan(exit_plan())
  expect shut_list(tab) == penned_in and tab.texts(css(".open-list")) == ["2B, 2C"]
  expect tab.texts(css(".tally")) == ["2 open 4 shut"] and not tab.is_visible(unchecked)
  expect tab.texts(css(".own"))[0].starts_with("1 35.8 m 5 of 6 doors")
  expect tab.texts(css(".shared")) == ["= 29.3 m 8 of 9 doors one mark for all trains"]

  tab.click("Westbound")
  expect shut_list(tab) == [
    "1A Barrier",
    "1B No way out",
    "1C No way out",
    "2A Pillar",
    "2B No way out",
    "2C Off the platform",
  ]
}

test "the notice and its best-mark button follow the ways out" {
  tab = open_plan(exit_plan(), panel: "Notice")
  expect tab.texts(css(".east tbody td"))[..4] == ["Pair", "50.6 m", "1A, 1B, 1C, 2A", "2B, 2C"]
  tab.click("Use the best mark for every train")
  expect tab.texts(css(".east .mark-sign"))[0] == "35.8 m"
}

test "a barrier cuts the platform only if it leaves less than the least walkway" {
  tab = open_plan(exit_plan())
  set(tab, "Setback of Barrier 1", "1.2")
  expect shut_list(tab) == as_without_exits
  set(tab, "Setback of Barrier 1", "1.199")
  expect shut_list(tab) == penned_in
  set(tab, "Least walkway", "1.199")
  expect shut_list(tab) == as_without_exits
}

test "a door that opens onto the strip in front of a cutting barrier has no way out" {
  tab = open_plan(exit_plan())
  set(tab, "Setback of Barrier 1", "1.1")
  set(tab, "Clear floor", "1")
  expect shut_list(tab) == ["1A No way out", "1B No way out", "1C No way out", "2A No way out"]
}

test "the walk has to be within the limit across the whole tolerance, and may be exactly that" {
  tab = open_plan(exit_plan())
  set(tab, "Longest walk", "11.5")
  expect shut_list(tab) == penned_in + ["2B Too far from an exit, if it stops 0.3 m long"]
  expect tab.texts(css(".open-list")) == ["2C"]
  set(tab, "Longest walk", "11.8")
  expect tab.texts(css(".open-list")) == ["2B, 2C"]
}

test "a second exit helps only if no barrier overlaps it" {
  expect shut_list(open_plan(exit_plan([Exit { id: 2, from: 33_000, to: 36_000 }]))) == penned_in
  expect shut_list(open_plan(exit_plan([Exit { id: 2, from: 34_000, to: 37_000 }])))
    == as_without_exits
}

test "every door is shut if the only exit is closed, but not once it's removed" {
  tab = open_plan(exit_plan())
  set(tab, "Start of Exit 1", "33")
  set(tab, "Setback of Barrier 1", "2")
  all_shut = ["1A", "1B", "1C", "2A", "2B", "2C"].map(door => "{door} No way out")
  expect shut_list(tab) == all_shut and tab.count(css(".suggestion")) == 0

  tab.click("Platform")
  tab.click("Remove Exit 1")
  tab.click("Stopping mark")
  expect shut_list(tab) == ["1A Pillar, if it stops 0.5 m long"] and tab.is_visible(unchecked)
  tab.click("Undo")
  expect shut_list(tab) == all_shut and not tab.is_visible(unchecked)
}

test "the chart shows where a door has no way out, and where it's too far from one" {
  // 1A is 2 m behind the nose. With the tolerance, it's over 12 m from the exit from 25.9 m until
  // the barrier, and is beyond that from 36.5 m, apart from the pillar, until the platform's end.
  var plan = exit_plan()
  plan.limits.longest_walk = 12_000
  plan.train_types[0].train.cars.truncate(1)
  plan.train_types[0].train.cars[0].doors.truncate(1)
  tab = open_plan(plan)
  expect tab.attribute(css(".lanes .fault-too_far"), "d") == "M 258.5 0 H 315.5 v 1 H 258.5 Z"
  expect tab.attribute(css(".lanes .fault-no_way_out"), "d")
    == "M 364.5 0 H 515.5 v 1 H 364.5 Z M 534.5 0 H 618.5 v 1 H 534.5 Z"
  expect tab.texts(css(".legend li"))[5..] == ["No way out", "Too far from an exit"]
}

test "with no exits, the page says that ways out aren't checked" {
  tab = open_plan()
  expect tab.is_visible(unchecked) and tab.texts(css(".legend li"))[5..].is_empty()
}

test "in Foundry Street, nobody is let out beyond Barrier 2" {
  tab = open_tab("/")
  expect shut_list(tab).map(it => it[..2]).join(" ") == "1A 1B 1C 2B 4A 4B 6C 8A"
  expect shut_list(tab).filter(it => it.contains("No way out")) == ["1A No way out"]
  expect tab.texts(css(".own"))[0].starts_with("1 128.9 m 20 of 24 doors")
  expect tab.texts(css(".shared")) == ["= 112.1 m 40 of 50 doors one mark for all trains"]
}

test "without its exits, Foundry Street has the doors and the marks that it had before them" {
  tab = open_plan(Plan { ..Sample.foundry.plan(), exits: [] })
  expect shut_list(tab).map(it => it[..2]).join(" ") == "1B 1C 2B 4A 4B 6C 8A"
  expect tab.texts(css(".shared strong")) == ["140.5 m"]
  tab.click("Notice")
  tab.click("Use the best mark for every train")
  expect tab.texts(css(".mark-sign"))
    == ["-1.1 m", "10.2 m", "-2.3 m", "128.9 m", "111.8 m", "45.9 m"]
}
