import json
import test_tabs { BrowserTab, css }
import ./fixtures { mixed_plan, open_plan, saved_plan, test_plan }

with test_tabs

fn open_file(tab: BrowserTab, contents: Str) {
  tab.add_file("plan.json", "application/json", contents.bytes)
  tab.type(css("input[type=file]"), "plan.json")
  test_tabs.wait(1s)
}

test "a downloaded plan opens again as it was" {
  plan = each(test_plan(), mixed_plan())
  tab = open_plan(plan)
  tab.click("Download")
  file = tab.downloads()[0]
  expect file.name == "Test Road.json"
  tab.click("New")
  tab.click("A bare, straight platform")
  tab.click("Replace it")
  expect tab.texts(css(".station")) == ["New platform"]
  open_file(tab, file.text())
  tab.click("Replace it")
  expect saved_plan(tab) == plan
}

test "a file that breaks a rule is refused, and the plan is left alone" {
  tab = open_plan()
  open_file(tab, json.encode(test_plan()).replace(`"at":15000`, `"at":17900`))
  expect tab.is_visible("That file isn't a platform plan, so nothing has changed.")
  expect saved_plan(tab) == test_plan()
}

test "starting from a sample can be undone" {
  tab = open_plan()
  tab.click("New")
  tab.click("The Crescent, one long bend")
  tab.click("Replace it")
  expect tab.count(css("#plan .car")) == 6
  tab.click("Undo")
  expect saved_plan(tab) == test_plan()
}

test "a plan isn't lost to one slip in a menu, or to a look at another file" {
  tab = open_plan()
  if each(true, false) {
    tab.click("New")
    tab.click("A bare, straight platform")
  } else {
    open_file(tab, json.encode(mixed_plan()))
  }

  tab.press("escape")
  tab.reload()
  expect saved_plan(tab) == test_plan()
}

test "the help opens and closes" {
  tab = open_plan()
  tab.click("How it works")
  expect tab.is_visible("Draw the edge")
  tab.press("escape")
  expect not tab.is_visible("Draw the edge")
}
