import test_tabs { BrowserTab, css }
import ./fixtures { enter, exit_plan, mixed_plan, open_plan, test_plan }
import ./rules/examples { circular_edge }
import ./rules/exits { Exit }
import ./rules/plan { Plan }

with test_tabs

fn open_notice(plan: Plan) -> BrowserTab {
  tab = open_plan(plan)
  tab.click("Notice")
  tab
}

fn cells(tab: BrowserTab, direction: Str) -> Text {
  tab.texts(css(".orders.{direction} tbody td")).join(" | ")
}

test "the notice has every train in each direction, on the screen and when it's copied" {
  tab = open_notice(test_plan())
  expect cells(tab, "east")
    == "Pair | 50.6 m | 1A, 2A | 1B, 1C, 2B, 2C | Single | 20.0 m | None | 1A, 1B, 1C"
  expect cells(tab, "west")
    == "Pair | 30.0 m | 1A, 2A, 2C | 1B, 1C, 2B | Single | 5.0 m | None | 1A, 1B, 1C"
  expect tab.count(css(".notice .alert")) == 0

  tab.click("Copy")
  lines = (tab.copied() else "").lines()
  expect lines[0] == "Test Road: stopping marks and doors"
  expect lines[1].starts_with("Stop with the nose within 0.5 m of the mark")
  expect lines[2..].join("\n") == """

    Eastbound
    Pair: stop at 50.6 m. Keep shut: 1A, 2A. Open: 1B, 1C, 2B, 2C.
    Single: stop at 20.0 m. Keep shut: None. Open: 1A, 1B, 1C.

    Westbound
    Pair: stop at 30.0 m. Keep shut: 1A, 2A, 2C. Open: 1B, 1C, 2B.
    Single: stop at 5.0 m. Keep shut: None. Open: 1A, 1B, 1C.
    """
}

test "the notice names the doors by the side that faces the platform in each direction" {
  tab = open_notice(mixed_plan())
  expect cells(tab, "east") == "Mixed | 44.1 m | 1B, 2A | 1A, 2B, 2C"
  expect cells(tab, "west") == "Mixed | 26.0 m | 1B, 2A | 1A, 2B"
  expect tab.count(css(".notice .alert")) == 0
}

test "one button moves every train to its best marks, and says what that gained" {
  // With nothing in the way, only the westbound Pair has a door shut, which is off the platform.
  tab = open_notice(Plan { ..test_plan(), obstacles: [] })
  tab.click("Use the best mark for every train")
  expect tab.is_visible("That opens 1 more door.")
  expect tab.texts(css(".mark-sign")) == ["12.5 m", "21.5 m", "47.5 m", "38.5 m"]
  tab.click("Use the best mark for every train")
  expect tab.is_visible("No marks would open more doors than these.")
  tab.click("Undo")
  expect tab.texts(css(".mark-sign")) == ["30.0 m", "5.0 m", "50.6 m", "20.0 m"]
}

test "the notice names each train that would strike the platform" {
  var plan = Plan { ..test_plan(), edge: circular_edge(90.0) }
  plan.train_types[0].train.width = 2400
  tab = open_notice(plan)
  warning = "Single would strike the platform, and must not run through it."
  expect tab.texts(css(".notice .alert")) == [warning]
  tab.click("Copy")
  expect (tab.copied() else "").contains(warning)
}

test "a saved plan whose trains share a name still opens, and its notice says so" {
  var plan = test_plan()
  plan.train_types[1].name = "Pair"
  tab = open_notice(plan)
  warning = "More than one train is called Pair, so a driver can't tell which line to follow."
  expect tab.texts(css(".notice .alert")) == [warning]
  tab.click("Copy")
  expect (tab.copied() else "").contains(warning)
}

test "the notice warns of each closed exit, when it's shown, printed or copied" {
  beyond_the_end = Exit { id: 3, from: 58_000, to: 61_000 }
  tab = open_notice(exit_plan([beyond_the_end, Exit { id: 2, from: 33_000, to: 36_000 }]))
  for is_printing in [true, false] {
    tab.set_printing(is_printing)
    expect tab.texts(css(".notice .alert")) == ["Exit 2 is closed.", "Exit 3 is closed."]
  }

  tab.click("Copy")
  expect (tab.copied() else "").contains("side.\nExit 2 is closed.\nExit 3 is closed.\n\n")

  tab.click("Platform")
  enter(tab, "Start of Exit 2", "34")
  enter(tab, "Start of Exit 3", "57")
  tab.reload()
  tab.click("Notice")
  tab.click("Copy")
  expect tab.count(css(".notice .alert")) == 0 and not (tab.copied() else "").contains("Exit")
  expect cells(tab, "east").starts_with("Pair | 50.6 m | 1A, 2A | ")
}

test "a printout has the notice without the controls" {
  tab = open_notice(test_plan())
  tab.set_printing(true)
  expect tab.is_visible("Test Road: stopping marks and doors")
  expect not tab.is_visible("Print") and not tab.is_visible("Undo")
}
