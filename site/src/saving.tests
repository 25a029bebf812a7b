// The plan in the browser's storage.
import test_tabs { open_blank_tab, open_tab }
import ./helpers { flag, open_plan, saved_plan }

with test_tabs

test "a mark is saved, and can be undone and redone" {
  tab = open_plan()
  expect tab.is_disabled("Undo")
  tab.type("Mark", "400")
  tab.click("10 cm east")
  expect saved_plan(tab).train_types[0].east_mark == 401
  tab.click("Undo")
  tab.click("Undo")
  expect flag(tab) == "Stop 50.6 m" and tab.is_disabled("Undo")
  tab.click("Redo")
  tab.reload()
  expect flag(tab) == "Stop 40.0 m"
}

test "Undo doesn't erase another tab's work" {
  first = open_plan()
  first.click("10 cm east")
  second = open_tab("/")
  second.type("Mark", "400")
  expect flag(first) == "Stop 40.0 m" and first.is_disabled("Undo")
}

test "the page goes on working when its storage is full" {
  tab = open_plan()
  tab.set_storage_full(true)
  tab.click("10 cm east")
  expect flag(tab) == "Stop 50.7 m"
}

test "a saved plan that can't be read is owned up to" {
  tab = open_blank_tab()
  tab.store(:local, "plan", "not a plan")
  tab.visit("/")
  expect tab.is_visible("The plan that was saved here couldn't be read, so this is a sample.")
}
