// A mark can be dragged in three places, and a drag has to end in the same way in all of them.
import json
import test_tabs { BrowserTab, css }
import ./fixtures { test_plan }
import ./helpers { flag, open_plan, saved_plan }
import ./rules/plan { Plan }
import ./rules/steps { steps_text }

with test_tabs

type Surface = train | chart | slider

// Places that are level with the marks 50.6 m, about 40 m and 30 m.
data Route { target: Text, start: F64, midway: F64, end: F64, y: F64 }

fn route_on(tab: BrowserTab, surface: Surface) -> Route {
  if surface == :train {
    return Route { target: css("#plan"), start: 45.0, midway: 35.0, end: 24.4, y: 1.5 }
  }

  target = css(if surface == :chart { "#chart" } else { ".mark-slider" })
  width = tab.bounding_box(target).width
  Route { target, start: width * 0.79, midway: width * 0.65, end: width * 0.5, y: 12.0 }
}

// The drag has left the mark here, in one step for Undo or in none, and the keys work again.
fn expect_at_rest(tab: BrowserTab, mark: Int) {
  expect flag(tab) == "Stop {steps_text(mark)}" and tab.value("Mark") == "{mark}"
  expect saved_plan(tab).train_types[0].east_mark == mark
  tab.press_in("Mark", "right")
  expect saved_plan(tab).train_types[0].east_mark == mark + 1
  for _ in 0..if mark == 506 { 1 } else { 2 } { tab.click("Undo") }
  expect flag(tab) == "Stop 50.6 m" and tab.is_disabled("Undo")
}

test "a mouse's drag is saved when it's let go, unless Escape has called it off" {
  set_time_limit(120s)
  (surface, is_called_off) = (each(Surface.all), each(false, true))
  tab = open_plan()
  route = route_on(tab, surface)
  tab.point_at(route.target, route.start, route.y)
  tab.pointer_down()
  tab.point_at(route.target, route.midway, route.y)
  if is_called_off { tab.press("escape") }
  tab.point_at(route.target, route.end, route.y)
  tab.pointer_up()
  tab.point_at(route.target, route.midway, route.y)
  expect_at_rest(tab, if is_called_off { 506 } else { 300 })
}

test "a finger's drag is saved when it's lifted, unless the browser cancels it" {
  set_time_limit(120s)
  (surface, is_canceled) = (each(Surface.all), each(false, true))
  tab = open_plan()
  route = route_on(tab, surface)
  tab.finger_down(route.target, route.start, route.y)
  for x in [route.midway, route.end] { tab.finger_move(route.target, x, route.y) }
  expect flag(tab) == "Stop 30.0 m"
  if is_canceled { tab.cancel_touch() } else { tab.finger_up() }
  expect_at_rest(tab, if is_canceled { 506 } else { 300 })
  tab.click("Notice")
  expect tab.texts(css(".east .mark-sign"))[0] == "50.6 m"
}

test "a press on the chart moves the mark at once, and Escape puts it back" {
  tab = open_plan()
  tab.point_at(css("#chart"), 5.0, 50.0)
  tab.pointer_down()
  expect flag(tab) != "Stop 50.6 m"
  tab.press("escape")
  tab.point_at(css("#chart"), 90.0, 50.0)
  tab.pointer_up()
  expect_at_rest(tab, 506)
}

test "no drag moves a mark once two fingers are down, wherever the other is and whichever was first" {
  set_time_limit(120s)
  (surface, other, dragger) = (each(Surface.all), each(Surface.all), each(1, 2))
  tab = open_plan()
  (route, aside) = (route_on(tab, surface), route_on(tab, other))
  if dragger == 2 { tab.finger_down(aside.target, aside.end, aside.y, finger: 1) }
  tab.finger_down(route.target, route.start, route.y, finger: dragger)
  if dragger == 1 {
    tab.finger_move(route.target, route.midway, route.y)
    tab.finger_down(aside.target, aside.end, aside.y, finger: 2)
  }

  expect flag(tab) == "Stop 50.6 m"
  tab.finger_up(finger: 3 - dragger)
  tab.finger_move(route.target, route.end, route.y, finger: dragger)
  tab.finger_up(finger: dragger)
  expect_at_rest(tab, 506)
}

test "a drag is called off when another tab changes the plan" {
  set_time_limit(120s)
  tab = open_plan()
  route = route_on(tab, each(Surface.all))
  tab.point_at(route.target, route.start, route.y)
  tab.pointer_down()
  tab.point_at(route.target, route.midway, route.y)
  tab.store(:local, "plan", json.encode(Plan { ..test_plan(), name: "Other Road" }))
  tab.point_at(route.target, route.end, route.y)
  tab.pointer_up()
  expect_at_rest(tab, 506)
  expect saved_plan(tab).name == "Other Road"
}
