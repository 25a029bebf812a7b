// What Delete and Backspace remove, and when.
import test_tabs { BrowserTab, css }
import ./fixtures { eastbound_line, open_plan, saved_plan, test_plan }

with test_tabs

fn click_at(tab: BrowserTab, x: F64, y: F64) {
  tab.point_at(css("#plan"), x, y)
  tab.pointer_down()
  tab.pointer_up()
}

test "a barrier isn't removed by a key that's meant to clear a box" {
  set_time_limit(120s)
  starts_under_doors = each(false, true)
  tab = open_plan()
  if starts_under_doors { tab.click("Doors") }
  click_at(tab, 32.0, -3.0)
  if not starts_under_doors { tab.click("Doors") }
  tab.click("Out of use: 2B")
  for key in ["backspace", "delete"] { tab.press(key) }
  expect saved_plan(tab).obstacles == test_plan().obstacles
  expect eastbound_line(tab) == "Pair: stop at 50.6 m. Keep shut: 1A, 2A, 2B. Open: 1B, 1C, 2C."
}

test "a key names the barrier that it removes, and one Undo brings that back" {
  tab = open_plan()
  tab.click("Doors")
  click_at(tab, 32.0, -3.0)
  tab.press("delete")
  expect tab.is_visible("Removed Barrier 1.")
  expect eastbound_line(tab) == "Pair: stop at 50.6 m. Keep shut: 1A. Open: 1B, 1C, 2A, 2B, 2C."
  tab.click("Undo")
  expect saved_plan(tab) == test_plan()
}

test "a key removes and names a pillar that's selected in its table" {
  tab = open_plan()
  tab.click("Platform")
  tab.click("Pillar 2")
  tab.press("backspace")
  expect tab.is_visible("Removed Pillar 2.") and saved_plan(tab).obstacles.map(it => it.id) == [1]
}
