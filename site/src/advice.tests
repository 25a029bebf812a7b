// The marks that are recommended for one train.
import test_tabs { css, open_tab }
import ./fixtures { test_plan }
import ./helpers { enter, flag, notice_lines, open_plan, shut_list }
import ./rules/examples { barrier }
import ./rules/plan { Plan }

with test_tabs

// The Single's doors are 2, 9 and 15 m behind its nose. Eastbound, all three are on the platform
// and short of the barrier from 16.2 m to 30.5 m.
// README.md has this as its example.
test "in Foundry Street, the first recommended mark opens four more doors" {
  tab = open_tab("/")
  expect tab.texts(css(".station")) == ["Foundry Street"]
  expect tab.texts(css(".stage-bar > .segmented [aria-pressed=true]")) == ["Eight-car", "Eastbound"]
  expect flag(tab) == "Stop 145.0 m" and tab.texts(css(".tally")) == ["16 open 8 shut"]
  expect tab.texts(css(".own strong"))[0] == "128.9 m"
  tab.click(css(".own", showing: "128.9 m"))
  expect tab.texts(css(".tally")) == ["20 open 4 shut"]
  expect notice_lines(tab, "Eight-car")[0]
    == "Eight-car: stop at 128.9 m. Keep shut: 1B, 3A, 3B, 8C. Open: 1A, 1C, 2A, 2B, 2C, 3C, 4A, 4B, "
      + "4C, 5A, 5B, 5C, 6A, 6B, 6C, 7A, 7B, 7C, 8A, 8B."
}

test "the best mark is the middle of the longest clear run, and a click takes the train there" {
  tab = open_plan()
  tab.click("Single")
  expect tab.texts(css(".own"))[0] == "1 23.3 m 3 of 3 doors 7.1 m to spare"
  tab.click(css(".own", showing: "23.3 m"))
  expect flag(tab) == "Stop 23.3 m" and shut_list(tab).is_empty()

  // Westbound the run is from -0.8 m to 13.5 m.
  tab.click("Westbound")
  expect tab.texts(css(".own"))[0] == "1 6.3 m 3 of 3 doors 7.1 m to spare"
}

test "there's no room to spare where one door shuts just as another opens" {
  // The barriers leave room for one door at a time. That's 1A from 23.5 m to 30.4 m, and then 1B
  // from 30.5 m to 37.4 m.
  var plan = Plan { ..test_plan(), obstacles: [barrier(0, 20_000), barrier(29_900, 60_000)] }
  plan.train_types[1].train.cars[0].doors.truncate(2)
  tab = open_plan(plan)
  tab.click("Single")
  expect tab.texts(css(".own"))[0] == "1 26.9 m 1 of 2 doors 3.4 m to spare"

  // The mark for all trains keeps away from that place too.
  plan.train_types[0].train = plan.train_types[1].train
  expect open_plan(plan).texts(css(".shared strong")) == ["26.9 m"]
}

test "the recommendations follow each of the plan's settings" {
  set_time_limit(120s)
  (field, entry, best) = each(
    // Every gap is now 1 mm too wide.
    ("Track offset", "1601", ""),
    ("Widest gap", "149", ""),
    // The Single's clear run was from 16.2 m to 30.5 m. These make it 17.2 m to 29.5 m, and 16.2 m
    // to 29.5 m.
    ("Stopping tolerance", "1.5", "1 23.3 m 3 of 3 doors 6.1 m to spare"),
    ("Side room", "1.3", "1 22.8 m 3 of 3 doors 6.6 m to spare"),
  )

  tab = open_plan()
  tab.click("Single")
  tab.click("Platform")
  enter(tab, field, entry)
  tab.click("Stopping mark")
  expect (tab.texts(css(".own")).first() else "") == best
}

test "nothing is recommended on a platform that's closed from end to end" {
  tab = open_plan(Plan { ..test_plan(), obstacles: [barrier(0, 60_000)] })
  expect tab.is_visible("No door of this train can open at any mark.")
  expect tab.count(css(".suggestion")) == 0
}
