// What each tool does when it's pressed or dragged on the drawing.
import test_tabs { BrowserTab, css }
import ./fixtures { exit_plan, test_plan }
import ./helpers { flag, hold, notice_lines, open_plan, saved_plan, shut_list, stroke }
import ./rules/exits { Exit }

with test_tabs

fn obstacles(tab: BrowserTab) -> List<Text> {
  saved_plan(tab).obstacles.map(it => "{it.kind.name} {it.from} {it.to} {it.setback}")
}

fn exits(tab: BrowserTab) -> List<Text> {
  saved_plan(tab).exits.map(it => "{it.name()} {it.from} {it.to}")
}

fn points(tab: BrowserTab) -> List<(Int, Int)> {
  saved_plan(tab).edge.points.map(it => (Int(it.x), Int(it.y)))
}

test "the train is dragged to a new mark, and its doors are judged on the way" {
  tab = open_plan()
  hold(tab, [(45.0, 1.5), (44.0, 1.5)])
  expect flag(tab) == "Stop 49.6 m" and shut_list(tab) == ["1C Barrier", "2A Barrier"]
  tab.point_at(css("#plan"), 35.0, 9.0)
  tab.pointer_up()
  expect saved_plan(tab).train_types[0].east_mark == 406
  tab.press("ctrl+z")
  expect flag(tab) == "Stop 50.6 m" and tab.is_disabled("Undo")
}

test "a drag starts from the mark of the chosen train, in the chosen direction" {
  tab = open_plan()
  tab.click("Single")
  tab.click("Westbound")
  stroke(tab, [(10.0, 1.5), (13.0, 1.5)])
  marks = saved_plan(tab).train_types.map(it => (Int(it.east_mark), Int(it.west_mark)))
  expect marks == [(506, 300), (200, 80)]
}

test "a drag that's called off leaves no trace" {
  set_time_limit(120s)
  key = each("escape", "ctrl+z", "delete", "p")
  tab = open_plan()
  hold(tab, [(32.0, -3.0), (12.0, -3.0)])
  expect shut_list(tab).size == 1
  tab.press(key)
  tab.point_at(css("#plan"), 5.0, -3.0)
  tab.pointer_up()
  expect saved_plan(tab) == test_plan() and shut_list(tab).size == 2 and tab.is_disabled("Undo")
}

test "a drag is called off by a change of train, direction or tool" {
  set_time_limit(120s)
  tab = open_plan()
  hold(tab, [(32.0, -3.0), (12.0, -3.0)])
  tab.press_in(each("Single", "Westbound", "Pillar"), "enter")
  tab.point_at(css("#plan"), 5.0, -3.0)
  tab.pointer_up()
  expect saved_plan(tab) == test_plan() and tab.is_disabled("Undo")
}

test "a drag that's called off takes its stroke or its refusal with it" {
  tab = open_plan()
  tab.click("Edge")
  for (path, shown) in [
    ([(10.0, -5.0), (50.0, -5.0)], ".stroke"),
    ([(60.0, 0.0), (20.0, 0.0)], ".alarm"),
  ] {
    hold(tab, path)
    expect tab.count(css(shown)) == 1
    tab.press("escape")
    expect tab.count(css(shown)) == 0
    tab.pointer_up()
  }

  expect saved_plan(tab) == test_plan()
}

test "a canceled touch undoes a drag" {
  tab = open_plan()
  tab.finger_down(css("#plan"), 45.0, 1.5)
  tab.finger_move(css("#plan"), 40.0, 1.5)
  expect flag(tab) == "Stop 45.6 m"
  tab.cancel_touch()
  expect flag(tab) == "Stop 50.6 m" and saved_plan(tab) == test_plan()
}

test "a barrier is moved, stretched and removed" {
  tab = open_plan()
  stroke(tab, [(32.0, -3.0), (22.0, -4.0)])
  expect obstacles(tab)[0] == "barrier 20000 24000 1000"
  stroke(tab, [(24.0, -4.0), (27.5, -2.0)])
  expect obstacles(tab)[0] == "barrier 20000 27500 1000"
  tab.press("delete")
  expect obstacles(tab) == ["pillar 50000 51000 1000"] and tab.is_disabled("Remove")
}

test "pillars and barriers are drawn on the platform, and nowhere else" {
  tab = open_plan()
  tab.click("Pillar")
  stroke(tab, [(10.0, -2.45)])
  stroke(tab, [(5.0, 8.0)])
  tab.click("Barrier")
  stroke(tab, [(25.0, -3.0), (18.0, -5.0)])
  stroke(tab, [(42.0, -3.0)])
  expect obstacles(tab)[2..]
    == ["pillar 9550 10450 2000", "barrier 18000 25000 0", "barrier 39500 44500 0"]
}

test "a pillar is moved even with the Barrier tool in hand" {
  tab = open_plan()
  tab.click("Barrier")
  stroke(tab, [(50.5, -1.5), (45.5, -2.0)])
  expect obstacles(tab) == ["barrier 30000 34000 0", "pillar 45000 46000 1500"]
  expect notice_lines(tab, "Pair")[0]
    == "Pair: stop at 50.6 m. Keep shut: 2A. Open: 1A, 1B, 1C, 2B, 2C."
}

test "an exit is drawn by a click or a drag, on the platform and nowhere else" {
  tab = open_plan()
  tab.click("Exit")
  stroke(tab, [(11.5, -6.8)])
  stroke(tab, [(5.0, 8.0)])
  stroke(tab, [(45.0, -3.0), (40.5, -5.0)])
  expect exits(tab) == ["Exit 1 10000 13000", "Exit 2 40500 45000"]
  tab.click("Undo")
  tab.reload()
  expect saved_plan(tab) == exit_plan()
}

test "an eleventh exit can't be drawn" {
  plan = exit_plan(List.filled_by(9, i => Exit { id: i + 2, from: 0, to: 3000 }))
  tab = open_plan(plan)
  tab.press("x")
  stroke(tab, [(20.0, -6.8)])
  expect tab.is_visible("A plan can have at most 10 exits.") and saved_plan(tab) == plan
}

test "an exit is moved, stretched and removed, and the barrier with its number is left alone" {
  tab = open_plan(exit_plan())
  stroke(tab, [(11.5, -7.0), (21.5, -3.0)])
  expect exits(tab) == ["Exit 1 20000 23000"]
  stroke(tab, [(23.0, -7.0), (24.5, -7.0)])
  stroke(tab, [(20.0, -7.0), (-9.0, -7.0)])
  expect exits(tab) == ["Exit 1 0 24500"]
  tab.press("delete")
  expect saved_plan(tab) == test_plan() and tab.is_disabled("Remove")
}

test "the west side of an exit or a barrier stops 20 cm short of its east side" {
  tab = open_plan(exit_plan())
  stroke(tab, [(10.0, -7.0), (20.0, -7.0)])
  expect exits(tab) == ["Exit 1 12800 13000"]
  stroke(tab, [(30.0, -3.5), (40.0, -3.5)])
  expect obstacles(tab)[0] == "barrier 33800 34000 0"
  expect notice_lines(tab, "Pair")[0]
    == "Pair: stop at 50.6 m. Keep shut: 1A, 1B, 1C. Open: 2A, 2B, 2C."
}

test "the exits, the shading, the doors and the advice follow a held exit or barrier" {
  // The barrier goes onto the exit, or the exit onto the barrier, and then one passes the other.
  (start, y, onto, past) = each((32.0, -3.0, 12.0, 2.0), (11.5, -7.0, 32.0, 41.5))
  tab = open_plan(exit_plan())
  hold(tab, [(start, y), (onto, y)])
  expect tab.texts(css("#plan .exit")) == ["Exit 1 closed"] and tab.count(css(".own")) == 0
  expect tab.texts(css(".tally")) == ["0 open 6 shut"]
  expect (tab.attribute(css(".cut-off"), "d") else "").starts_with("M 0.000 ")

  tab.point_at(css("#plan"), past, y)
  expect tab.texts(css("#plan .exit")) == ["Exit 1"]
  expect tab.texts(css(".open-list"))[0].starts_with("1B, 1C")
  expect not (tab.attribute(css(".cut-off"), "d") else "").contains("60.000")

  tab.press("escape")
  tab.pointer_up()
  expect saved_plan(tab) == exit_plan() and tab.texts(css(".open-list")) == ["2B, 2C"]
}

test "a point is added to the edge and dragged, and stops where the bend gets too tight" {
  tab = open_plan()
  tab.click("Edge")
  stroke(tab, [(30.0, 0.5)])
  hold(tab, [(30.0, 0.0), (30.0, -2.0), (30.0, -9.0)])
  expect tab.is_visible("That bend is too tight for a train. The least radius is 60 m.")
  tab.pointer_up()
  expect points(tab) == [(0, 0), (30_000, -2000), (60_000, 0)]
  expect tab.texts(css("#plan .gap")) != List.filled(6, "150")
  tab.click("Remove")
  expect points(tab) == [(0, 0), (60_000, 0)]
}

test "a whole edge is sketched, unless the stroke is too short" {
  tab = open_plan()
  tab.click("Edge")
  stroke(tab, [(10.0, -5.0), (20.0, -5.0)])
  expect tab.is_visible("The platform has to run at least 30 m from west to east.")
  stroke(tab, [(-10.0, 6.0), (30.0, 3.0), (70.0, 6.0)])
  expect points(tab) == [(-10_000, 6000), (30_000, 3000), (70_000, 6000)]
}

test "a click on a door shows it from close by" {
  tab = open_plan()
  stroke(tab, [(30.6, 4.7)])
  expect tab.texts(css(".close-up strong")) == ["Keep door 2A shut: barrier."]
  expect tab.is_disabled("Undo")
}

test "a drag follows the pointer when the plan is zoomed in" {
  tab = open_plan()
  tab.click("Zoom in")
  test_tabs.wait(1s)
  stroke(tab, [(32.0, -3.0), (22.0, -3.0)])
  expect obstacles(tab)[0] == "barrier 20000 24000 0"
}

test "the recommendations follow a barrier while it's held" {
  // The Single's nose is clear from 16.2 m up to 34.5 m, once the barrier begins at 34 m.
  tab = open_plan()
  tab.click("Single")
  hold(tab, [(32.0, -3.0), (36.0, -3.0)])
  expect tab.texts(css(".own"))[0] == "1 25.3 m 3 of 3 doors 9.1 m to spare"
}
