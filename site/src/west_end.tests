// When the west end moves, the works and the marks stay where they are on the ground.
import test_tabs { BrowserTab, css }
import ./fixtures { exit_plan, test_plan }
import ./helpers { column, enter, flag, hold, open_plan, saved_plan, shut_list, stroke }
import ./rules/edge { Edge, Point }
import ./rules/examples { barrier }
import ./rules/exits { Exit }
import ./rules/obstacles { Obstacle }
import ./rules/plan { Plan }
import ./rules/samples { Sample }

with test_tabs

fn extents(tab: BrowserTab) -> List<(Int, Int)> {
  saved_plan(tab).obstacles.map(it => (Int(it.from), Int(it.to)))
}

fn with_pillar_at_ten() -> Plan {
  var plan = test_plan()
  plan.obstacles.push(Obstacle { id: 3, kind: :pillar, from: 10_000, to: 11_000, setback: 1000 })
  plan
}

test "a longer platform changes the figures and no door, and is one step to undo" {
  tab = open_plan(panel: "Platform")
  enter(tab, "Easting of point 1", "-10")
  expect extents(tab) == [(40_000, 44_000), (60_000, 61_000)]
  tab.click("Notice")
  expect column(tab, 2) == "40.0 m|15.0 m|60.6 m|30.0 m"
  expect column(tab, 3) == "1A, 2A, 2C|None|1A, 2A|None"
  tab.click("Undo")
  expect saved_plan(tab) == test_plan() and tab.is_disabled("Undo")
}

test "an obstacle that's left beyond the west end is kept, and a mark stops 5 m past it" {
  tab = open_plan(with_pillar_at_ten(), panel: "Platform")
  enter(tab, "Easting of point 1", "25")
  expect extents(tab) == [(5000, 9000), (25_000, 26_000), (-15_000, -14_000)]
  expect tab.value("Start of Pillar 3") == "-15"
  tab.click("Notice")
  expect column(tab, 2) == "5.0 m|-5.0 m|25.6 m|-5.0 m"

  tab.reload()
  tab.click("Platform")
  enter(tab, "Easting of point 1", "0")
  expect saved_plan(tab).obstacles == with_pillar_at_ten().obstacles
}

test "removing the first point changes the barriers' figures, and removing the last doesn't" {
  tab = open_plan(Sample.foundry.plan(), panel: "Platform")
  expect tab.has_text(css(".edge-facts"), "It's 152.7 m long")
  tab.click("Remove point 1")
  expect tab.has_text(css(".edge-facts"), "It's 114.3 m long")
  expect extents(tab)[..2].map(it => (it.0 + 5) / 10) == [4554, 9254]
  expect flag(tab) == "Stop 106.5 m"

  tab.click("Undo")
  tab.click("Remove point 5")
  expect extents(tab)[..2].map(it => it.0) == [84_000, 131_000]
}

type Way = drag | easting | northing | table_button | delete_key

test "however an end is changed, everything keeps its distance from the other end" {
  set_time_limit(120s)
  (way, (number, x)) = (each(Way.all), each((1, 0.0), (3, 60.0)))
  points = [0, 30_000, 60_000].map(east => Point { x: east, y: 0 })
  tab = open_plan(Plan { ..exit_plan(), edge: Edge { points } }, panel: "Platform")
  match way {
    :drag | :delete_key => {
      tab.click("Edge")
      stroke(tab, [(x, 0.0), (if way == :drag { x - 7.0 } else { x }, 0.0)])
      if way == :delete_key { tab.press("delete") }
    }
    :easting => enter(tab, "Easting of point {number}", "{x + 7.26}")
    :northing => enter(tab, "Northing of point {number}", "3")
    :table_button => tab.click("Remove point {number}")
  }

  // By calculus, the parabola that's 3 m north at one end is 174 mm longer than the straight edge.
  (millimeters, steps) = match way {
    _ if number != 1 => (0, 0)
    :drag => (7000, 70)
    :easting => (-7260, -73)
    :northing => (174, 2)
    :table_button | :delete_key => (-30_000, -300)
  }

  expect saved_plan(tab).edge.points != points
  expect extents(tab)
    == [(30_000, 34_000), (50_000, 51_000)].map(it => (it.0 + millimeters, it.1 + millimeters))
  expect saved_plan(tab).exits
    == [Exit { id: 1, from: 10_000 + millimeters, to: 13_000 + millimeters }]
  expect saved_plan(tab).train_types.flat_map(it => [Int(it.east_mark), Int(it.west_mark)])
    == [506, 300, 200, 50].map(mark => max(mark + steps, -50))
  tab.click("Undo")
  expect saved_plan(tab).obstacles == test_plan().obstacles and tab.is_disabled("Undo")
}

test "an obstacle beyond the west end can be moved, resized and removed" {
  tab = open_plan(
    Plan { ..test_plan(), obstacles: [Obstacle { ..barrier(0, 55_000), id: 1 }] },
    panel: "Platform",
  )
  enter(tab, "Start of Barrier 1", "-1")
  expect tab.is_visible("Start of Barrier 1 has to be from 0 to 60 m.")

  // It's now longer than the platform, and still reaches to 5 m from the east end.
  enter(tab, "Easting of point 1", "25")
  enter(tab, "Start of Barrier 1", "-26")
  enter(tab, "Length of Barrier 1", "50")
  enter(tab, "Setback of Barrier 1", "0.4")
  expect saved_plan(tab).obstacles == [Obstacle { ..barrier(-26_000, 24_000, setback: 400), id: 1 }]
  tab.click("Remove Barrier 1")
  expect extents(tab).is_empty()
}

const too_far = "That would leave a pillar or a barrier more than 1,000 m from the west end."

test "a change that would take an obstacle beyond 1,000 m is refused" {
  set_time_limit(120s)
  points = [0, 30_000, 60_000].map(east => Point { x: east, y: 0 })
  obstacles = [barrier(-990_000, -989_000), barrier(989_000, 990_000)]
  plan = Plan { ..test_plan(), edge: Edge { points }, obstacles }
  tab = open_plan(plan, panel: "Platform")
  way = each(Way.drag, Way.easting, Way.table_button)
  match way {
    :drag => {
      tab.click("Edge")
      hold(tab, [(0.0, 0.0), (-10.1, 0.0)])
    }
    :easting => enter(tab, "Easting of point 1", each("-10.001", "10.001"))
    else => tab.click("Remove point 1")
  }

  expect tab.is_visible(too_far)
  if way == :drag { tab.pointer_up() }
  expect saved_plan(tab) == plan
  enter(tab, "Easting of point 1", "-10")
  expect extents(tab)[1] == (999_000, 1_000_000)
}

test "while the west end is held, the doors stay as they were, and so does the dimmed advice" {
  tab = open_plan()
  (shut, advice) = (shut_list(tab), tab.texts(css(".suggestion")))
  tab.click("Edge")
  hold(tab, [(0.0, 0.0), (-10.0, 0.0)])
  expect flag(tab) == "Stop 60.6 m" and shut_list(tab) == shut
  expect tab.texts(css(".stale .suggestion")) == advice
  tab.press("escape")
  tab.pointer_up()
  expect flag(tab) == "Stop 50.6 m" and saved_plan(tab) == test_plan()
}

test "a point that's added further west moves nothing on the ground, and is one step to undo" {
  tab = open_plan()
  shut = shut_list(tab)
  tab.click("Edge")
  stroke(tab, [(-10.0, 0.0)])
  expect extents(tab) == [(40_000, 44_000), (60_000, 61_000)] and shut_list(tab) == shut
  tab.click("Notice")
  expect column(tab, 2) == "40.0 m|15.0 m|60.6 m|30.0 m"
  tab.click("Undo")
  expect saved_plan(tab) == test_plan() and tab.is_disabled("Undo")
}

test "a point can't be added so far west that an obstacle is left beyond 1,000 m" {
  plan = Plan { ..test_plan(), obstacles: [barrier(989_000, 990_000)] }
  tab = open_plan(plan)
  tab.click("Edge")
  stroke(tab, [(-10.1, 0.0)])
  expect tab.is_visible(too_far) and saved_plan(tab) == plan
}

test "a point that's added anywhere else changes only the edge" {
  tab = open_plan()
  tab.click("Edge")
  stroke(tab, [(each(10.0, 70.0), 0.0)])
  plan = saved_plan(tab)
  expect plan.edge.points.size == 3 and plan == Plan { ..test_plan(), edge: plan.edge }
}

test "an exit keeps its place when the platform is lengthened, so the doors stay as they were" {
  tab = open_plan(exit_plan())
  shut = shut_list(tab)
  if each(true, false) {
    tab.click("Edge")
    stroke(tab, [(-10.0, 0.0)])
  } else {
    tab.click("Platform")
    enter(tab, "Easting of point 1", "-10")
    tab.click("Stopping mark")
  }

  expect saved_plan(tab).exits == [Exit { id: 1, from: 20_000, to: 23_000 }]
  expect extents(tab)[0] == (40_000, 44_000) and flag(tab) == "Stop 60.6 m"
  expect shut.size == 4 and shut_list(tab) == shut
}

test "an exit that's left beyond the west end is kept, and is no way out" {
  tab = open_plan(exit_plan(), panel: "Platform")
  enter(tab, "Easting of point 1", "25")
  expect saved_plan(tab).exits == [Exit { id: 1, from: -15_000, to: -12_000 }]
  expect tab.texts(css(".tally")) == ["0 open 6 shut"]
  expect tab.has_text(css(".exits tbody"), "Closed") and tab.value("Start of Exit 1") == "-15"
  enter(tab, "Start of Exit 1", "-1")
  expect saved_plan(tab).exits == [Exit { id: 1, from: -1000, to: 2000 }]
}

test "a change that would take an exit beyond 1,000 m is refused" {
  plan = exit_plan([Exit { id: 2, from: -990_000, to: -987_000 }])
  tab = open_plan(plan, panel: "Platform")
  enter(tab, "Easting of point 1", "10.001")
  expect tab.is_visible("That would leave an exit more than 1,000 m from the west end.")
  expect saved_plan(tab) == plan
}

test "a sketch keeps the figures from the west end" {
  tab = open_plan()
  tab.click("Edge")
  stroke(tab, [(-10.0, 0.0), (60.0, 0.0)])
  plan = saved_plan(tab)
  expect plan.edge.points[0].x == -10_000 and plan == Plan { ..test_plan(), edge: plan.edge }
}
