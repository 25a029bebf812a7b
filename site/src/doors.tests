import test_tabs { css }
import ./fixtures { exit_plan, largest_plan, mixed_plan, test_plan }
import ./helpers { column, enter, open_plan }
import ./rules/edge { Edge, Point }
import ./rules/examples { circular_edge }
import ./rules/exits { Exit }
import ./rules/plan { Plan }

with test_tabs

test "the table has each door once, with its order, its place and its gap" {
  tab = open_plan()
  tab.click("Westbound")
  tab.click("Doors")
  expect column(tab, 1) == "1A|1B|1C|2A|2B|2C"
  expect column(tab, 2) == "Shut|Open|Open|Shut|Open|Shut"
  expect column(tab, 3) == "Barrier|||Pillar||Off the platform"
  expect column(tab, 4) == "32.0|39.0|45.0|50.0|57.0|63.0"
  expect column(tab, 5) == "150|150|150|150|150|–"
}

// What the table says of each open door.
fn walks(tab: test_tabs.BrowserTab) -> List<Text> {
  tab.click("Doors")
  tab.texts(css(".door-table tbody tr:not(:has(.shut)) td:nth-child(3)"))
}

test "each open door has its exit and its walk, which is rounded up" {
  tab = open_plan(exit_plan(), panel: "Doors")
  expect column(tab, 3)
    == "No way out|No way out|No way out|Barrier|11.3 m to Exit 1|5.3 m to Exit 1"
  tab.click("Platform")
  enter(tab, "Setback of Barrier 1", "1.2")
  expect walks(tab) == ["29.3", "23.3", "11.3", "5.3"].map(walk => "{walk} m to Exit 1")
  tab.click("Platform")
  enter(tab, "Length of Exit 1", "2.999")
  expect walks(tab) == ["29.4", "23.4", "11.4", "5.4"].map(walk => "{walk} m to Exit 1")
}

test "a door's exit is the nearest that it reaches, and is the same after a reload" {
  // 2B is 11.1 m from Exit 2, but the barrier is between them.
  tab = open_plan(exit_plan(), panel: "Platform")
  tab.click("Add an exit")
  enter(tab, "Start of Exit 2", "34")
  for _ in 0..2 {
    expect walks(tab)
      == ["5.3 m to Exit 2", "0.0 m to Exit 2", "11.3 m to Exit 1", "5.3 m to Exit 1"]
    tab.reload()
  }
}

test "a tie between two exits goes to the lower number, whichever was added first" {
  // 2C is from 16.9 m to 18.3 m.
  (west, east) = each((1, 2), (2, 1))
  exits = [Exit { id: west, from: 10_000, to: 13_000 }, Exit { id: east, from: 22_200, to: 25_200 }]
  expect walks(open_plan(Plan { ..test_plan(), exits }))
    == ["0.0 m to Exit {east}", "5.3 m to Exit 1"]
}

test "westbound, a train that stops east of its mark has stopped short" {
  // The doors are at 29, 33, 51 and 59 m. So 1A has 0.3 m to spare before it's too near the
  // barrier.
  tab = open_plan(mixed_plan())
  tab.click("Westbound")
  tab.type("Mark", "270")
  tab.click("Doors")
  expect column(tab, 3) == "Barrier, if it stops 0.4 m short|Barrier|Pillar|Off the platform"
  expect column(tab, 4) == "29.0|33.0|51.0|59.0"
  tab.click("Look at door 1A")
  expect tab.texts(css(".close-up strong"))
    == ["Keep door 1A shut: barrier, if it stops 0.4 m short."]
}

test "the close-up starts at the widest gap, and moves to the door that's picked" {
  // By Pythagoras, the gaps on this bend are 208.8, 61.9 and 172.8 mm.
  tab = open_plan(Plan { ..test_plan(), edge: circular_edge(200.0), obstacles: [] })
  tab.click("Single")
  tab.type("Mark", "640")
  tab.click("Doors")
  expect column(tab, 5) == "209|62|173"
  expect tab.texts(css(".close-up strong")) == ["Keep door 1A shut: wide gap."]
  expect tab.texts(css(".dimension")) == ["209 mm gap"]

  tab.click("Look at door 1B")
  expect tab.texts(css(".close-up strong")) == ["Door 1B may open."]
  expect tab.texts(css(".dimension")) == ["62 mm gap"]
  expect tab.texts(css("#plan .picked .name")) == ["1B"]
}

test "a picked door that the next train doesn't have is let go" {
  tab = open_plan(panel: "Doors")
  tab.click("Look at door 2C")
  tab.click("Single")
  expect tab.texts(css(".door-name"))[0].starts_with("1")
}

test "the table has all the doors of the longest train" {
  set_time_limit(120s)
  tab = open_plan(largest_plan(), panel: "Doors")
  expect tab.count(css(".door-table tbody tr")) == 96
}

test "the worst gap is the widest anywhere in the tolerance" {
  // The bend tightens toward the west, so the middle door's gap is widest 3 m short of the mark.
  points =
    [(0, 3000), (30, 0), (60, 0), (90, 0), (120, 0)].map(((x, y)) => Point { x: x * 1000, y })
  tab = open_plan(Plan { ..test_plan(), edge: Edge { points }, tolerance: 30 })
  tab.click("Single")
  tab.type("Mark", "510")
  tab.click("Doors")
  worst = column(tab, 6).split('|').list()[1]
  expect worst != column(tab, 5).split('|').list()[1]
  tab.click("Look at door 1B")
  expect tab.texts(css(".dimension")) == ["{column(tab, 5).split('|').list()[1]} mm gap"]

  tab.click("Stopping mark")
  tab.type("Mark", "480")
  expect tab.texts(css("#plan .gap"))[1] == worst
}
