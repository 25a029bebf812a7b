import test_tabs { BrowserTab, css }
import ./fixtures { exit_plan, mixed_plan, test_plan }
import ./helpers { column, enter, notice_lines, open_plan }
import ./rules/examples { circular_edge }
import ./rules/exits { Exit }
import ./rules/plan { Plan }

with test_tabs

fn cells(tab: BrowserTab, direction: Str) -> Text {
  tab.texts(css(".orders.{direction} tbody td")).join(" | ")
}

test "the notice has every train in each direction, on the screen and when it's copied" {
  tab = open_plan(panel: "Notice")
  expect cells(tab, "east")
    == "Pair | 50.6 m | 1A, 2A | 1B, 1C, 2B, 2C | Single | 20.0 m | None | 1A, 1B, 1C"
  expect cells(tab, "west")
    == "Pair | 30.0 m | 1A, 2A, 2C | 1B, 1C, 2B | Single | 5.0 m | None | 1A, 1B, 1C"
  expect tab.count(css(".notice .alert")) == 0

  lines = notice_lines(tab)
  expect lines[0] == "Test Road: stopping marks and doors"
  expect lines[1].starts_with("Stop with the nose within 0.5 m of the mark")
  expect lines[2..].join("\n") == """

    Eastbound
    Pair: stop at 50.6 m. Keep shut: 1A, 2A. Open: 1B, 1C, 2B, 2C.
    Single: stop at 20.0 m. Keep shut: None. Open: 1A, 1B, 1C.

    Westbound
    Pair: stop at 30.0 m. Keep shut: 1A, 2A, 2C. Open: 1B, 1C, 2B.
    Single: stop at 5.0 m. Keep shut: None. Open: 1A, 1B, 1C.
    """
}

test "the notice names the doors by the side that faces the platform in each direction" {
  tab = open_plan(mixed_plan(), panel: "Notice")
  expect cells(tab, "east") == "Mixed | 44.1 m | 1B, 2A | 1A, 2B, 2C"
  expect cells(tab, "west") == "Mixed | 26.0 m | 1B, 2A | 1A, 2B"
  expect tab.count(css(".notice .alert")) == 0
}

test "one button moves every train to its best marks, and says what that gained" {
  // With nothing in the way, only the westbound Pair has a door shut, which is off the platform.
  tab = open_plan(Plan { ..test_plan(), obstacles: [] }, panel: "Notice")
  tab.click("Use the best mark for every train")
  expect tab.is_visible("That opens 1 more door.")
  expect tab.texts(css(".mark-sign")) == ["12.5 m", "21.5 m", "47.5 m", "38.5 m"]
  tab.click("Use the best mark for every train")
  expect tab.is_visible("No marks would open more doors than these.")
  tab.click("Undo")
  expect tab.texts(css(".mark-sign")) == ["30.0 m", "5.0 m", "50.6 m", "20.0 m"]
}

test "that button may move a mark for no gain" {
  tab = open_plan(Plan { ..test_plan(), obstacles: [] })
  for direction in ["Eastbound", "Westbound"] {
    tab.click(direction)
    tab.click(css(".shared"))
  }

  tab.click("Notice")
  expect column(tab, 2) == "12.5 m|12.5 m|47.5 m|47.5 m"
  tab.click("Use the best mark for every train")
  expect tab.is_visible("No marks would open more doors than these.")
  expect column(tab, 2) == "12.5 m|21.5 m|47.5 m|38.5 m"
}

test "the notice names each train that would strike the platform" {
  var plan = Plan { ..test_plan(), edge: circular_edge(90.0) }
  plan.train_types[0].train.width = 2400
  tab = open_plan(plan, panel: "Notice")
  warning = "Single would strike the platform, and must not run through it."
  expect tab.texts(css(".notice .alert")) == [warning]
  expect notice_lines(tab).has(warning)
}

test "a saved plan whose trains share a name still opens, and its notice says so" {
  var plan = test_plan()
  plan.train_types[1].name = "Pair"
  tab = open_plan(plan, panel: "Notice")
  warning = "More than one train is called Pair, so a driver can't tell which line to follow."
  expect tab.texts(css(".notice .alert")) == [warning]
  expect notice_lines(tab).has(warning)
}

test "the notice warns of each closed exit, when it's shown, printed or copied" {
  beyond_the_end = Exit { id: 3, from: 58_000, to: 61_000 }
  tab = open_plan(
    exit_plan([beyond_the_end, Exit { id: 2, from: 33_000, to: 36_000 }]),
    panel: "Notice",
  )
  for is_printing in [true, false] {
    tab.set_printing(is_printing)
    expect tab.texts(css(".notice .alert")) == ["Exit 2 is closed.", "Exit 3 is closed."]
  }

  expect notice_lines(tab).join("\n").contains("side.\nExit 2 is closed.\nExit 3 is closed.\n\n")

  tab.click("Platform")
  enter(tab, "Start of Exit 2", "34")
  enter(tab, "Start of Exit 3", "57")
  tab.reload()
  expect notice_lines(tab, "Exit").is_empty() and tab.count(css(".notice .alert")) == 0
  expect cells(tab, "east").starts_with("Pair | 50.6 m | 1A, 2A | ")
}

test "the notice warns of strikes, then of names, and then of exits" {
  var plan = exit_plan([Exit { id: 2, from: 33_000, to: 36_000 }])
  plan.train_types[1].name = "PAIR"
  plan.train_types[1].train.width = 3200
  tab = open_plan(plan, panel: "Notice")
  warnings: List<Text> = [
    "PAIR would strike the platform, and must not run through it.",
    "More than one train is called Pair, so a driver can't tell which line to follow.",
    "More than one train is called PAIR, so a driver can't tell which line to follow.",
    "Exit 2 is closed.",
  ]

  expect tab.texts(css(".notice .alert")) == warnings
  expect notice_lines(tab)[2..7] == warnings + [""]
}

test "a printout has the notice without the controls" {
  tab = open_plan(panel: "Notice")
  tab.set_printing(true)
  expect tab.is_visible("Test Road: stopping marks and doors")
  expect not tab.is_visible("Print") and not tab.is_visible("Undo")
}
