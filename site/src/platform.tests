import test_tabs { BrowserTab, css }
import ./fixtures { exit_plan, test_plan }
import ./helpers { enter, open_plan, saved_plan }
import ./rules/examples { barrier }
import ./rules/exits { Exit }
import ./rules/plan { Plan }
import ./rules/settings { Setting }

with test_tabs

fn shut(tab: BrowserTab) -> Text { tab.texts(css("#plan .door.shut .name")).join(" ") }

test "each limit changes which doors are shut" {
  tab = open_plan(panel: "Platform")
  enter(tab, "Stopping tolerance", "0.4")
  expect shut(tab) == "2A"
  enter(tab, "Side room", "0.35")
  expect shut(tab) == "1A 2A"
  enter(tab, "Clear floor", "1")
  expect shut(tab) == "2A"
  enter(tab, "Track offset", "1601")
  expect shut(tab) == "1A 1B 1C 2A 2B 2C"
  enter(tab, "Widest gap", "201")
  expect shut(tab) == "2A"
}

test "a tolerance is rounded up, and never down" {
  tab = open_plan(panel: "Platform")
  enter(tab, "Stopping tolerance", "0.21")
  expect tab.value("Stopping tolerance") == "0.3"
}

test "every setting takes the limits that it states" {
  set_time_limit(120s)
  tab = open_plan(panel: "Platform")
  for setting in Setting.all {
    for length in [setting.least, setting.most] {
      enter(tab, setting.label, setting.unit.write(length))
      expect setting.get(saved_plan(tab)) == length
    }
  }
}

test "an entry that can't be used is explained, and the field goes back" {
  tab = open_plan(panel: "Platform")
  enter(tab, "Widest gap", "wide")
  expect tab.is_visible("Widest gap has to be from 20 to 600 mm.")
    and tab.value("Widest gap") == "200"
  enter(tab, "Station name", "  ")
  expect tab.is_visible("Station name can't be blank.") and tab.value("Station name") == "Test Road"
  enter(tab, "Easting of point 2", "20")
  expect tab.is_visible("The platform has to run at least 30 m from west to east.")
  expect tab.value("Easting of point 2") == "60" and saved_plan(tab) == test_plan()
}

test "a tolerance that's been typed is kept when a door is tapped" {
  tab = open_plan(panel: "Platform")
  tab.type("Stopping tolerance", "1.5")
  tab.tap(css("#plan .tag .name", text: "2A"))
  expect tab.is_visible("Keep door 2A shut: barrier.") and saved_plan(tab).tolerance == 15
}

test "an obstacle is added, placed by its figures and removed" {
  tab = open_plan(panel: "Platform")
  tab.click("Add a barrier")
  enter(tab, "Start of Barrier 3", "10")
  enter(tab, "Length of Barrier 3", "7.25")
  enter(tab, "Setback of Barrier 3", "0.4")
  added = saved_plan(tab).obstacles[2]
  expect (added.from, added.to, added.setback) == (10_000, 17_250, 400)
  expect shut(tab) == "1A 2A 2C"
  tab.click("Remove Barrier 1")
  expect shut(tab) == "1A 2C"
}

test "a pillar and a barrier are added halfway along, and share one run of numbers" {
  tab = open_plan(panel: "Platform")
  tab.click("Add a pillar")
  tab.click("Add a barrier")
  figures = ["Pillar 3", "Barrier 4"].map(name => {
    ["Start", "Length", "Setback"].map(field => tab.value("{field} of {name}")).join(" ")
  })

  expect figures == ["29.55 0.9 1", "27.5 5 0"]
}

test "an obstacle keeps its length when its start is changed" {
  tab = open_plan(panel: "Platform")
  enter(tab, "Start of Barrier 1", "12.5")
  moved = saved_plan(tab).obstacles[0]
  expect (moved.from, moved.to, moved.setback) == (12_500, 16_500, 0)
}

test "an obstacle can't be made to end more than a kilometer away" {
  plan = Plan { ..test_plan(), obstacles: [barrier(1, 999_000), barrier(999_000, 999_500)] }
  tab = open_plan(plan, panel: "Platform")
  enter(tab, each("Start of Barrier 1", "Length of Barrier 999000"), "20")
  expect tab.is_visible("That would end more than 1,000 m along the platform.")
  expect saved_plan(tab) == plan
}

test "an exit is added, placed by its figures and removed, and is numbered apart from obstacles" {
  tab = open_plan(panel: "Platform")
  tab.click("Add an exit")
  expect saved_plan(tab).exits == [Exit { id: 1, from: 28_500, to: 31_500 }]
  expect tab.has_text(css(".exits tbody"), "Closed") and shut(tab) == "1A 1B 1C 2A 2B 2C"
  enter(tab, "Start of Exit 1", "10")
  expect saved_plan(tab) == exit_plan()
  expect tab.has_text(css(".exits tbody"), "Open") and shut(tab) == "1A 1B 1C 2A"

  tab.click("Add an exit")
  enter(tab, "Length of Exit 2", "1.25")
  tab.click("Remove Exit 1")
  expect saved_plan(tab)
    == Plan { ..test_plan(), exits: [Exit { id: 2, from: 28_500, to: 29_750 }] }
}

test "a plan takes ten exits and no more" {
  tab = open_plan(panel: "Platform")
  for _ in 0..10 { tab.click("Add an exit") }
  expect saved_plan(tab).exits.size == 10 and tab.is_disabled("Add an exit")
}

test "the edge is bent by its figures" {
  tab = open_plan(panel: "Platform")
  expect tab.is_visible("It's 60.0 m long, and straight.")
  tab.click("Add a point")
  enter(tab, "Northing of point 2", "1.5")

  // The radius is 30² / (2 × 1.5), and the arc is 8 × 1.5² / (3 × 60) longer than its chord.
  expect tab.is_visible("It's 60.1 m long, and its tightest bend has a radius of 300 m.")
  expect saved_plan(tab).edge.points[1].y == -1500
}

test "the last two points can't be removed, and a point isn't added where there's no room" {
  tab = open_plan(panel: "Platform")
  tab.click("Remove point 2")
  expect tab.is_visible("An edge needs at least two points.") and tab.is_disabled("Undo")
  for _ in 0..3 { tab.click("Add a point") }
  before = saved_plan(tab)
  expect before.edge.points.map(it => Int(it.x)) == [0, 15_000, 30_000, 45_000, 60_000]
  tab.click("Add a point")
  expect tab.is_visible("Each point has to be at least 8 m east of the one before.")
  expect saved_plan(tab) == before
  for _ in 0..3 { tab.click("Undo") }
  expect saved_plan(tab) == test_plan() and tab.is_disabled("Undo")
}
