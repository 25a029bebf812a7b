// Downloading a plan, and replacing it with a file or a sample.
import json
import random
import test_tabs { BrowserTab, css }
import ./fixtures { exit_plan, mixed_plan, test_plan }
import ./helpers { notice_lines, open_plan, saved_plan }
import ./rules/plan { Plan }
import ./rules/samples { Sample }

with test_tabs

fn open_file(tab: BrowserTab, contents: Str) {
  tab.add_file("plan.json", "application/json", contents.bytes)
  tab.type(css("input[type=file]"), "plan.json")
  test_tabs.wait(1s)
}

fn plan_with_doors_out_of_use() -> Plan {
  var plan = test_plan()
  plan.train_types[0].train.cars[1].doors[2].is_left_out_of_use = true
  plan.train_types[1].train.cars[0].doors[0].is_right_out_of_use = true
  plan
}

test "a downloaded plan opens again as it was" {
  set_time_limit(120s)
  plan = each(test_plan(), mixed_plan(), exit_plan(), plan_with_doors_out_of_use())
  tab = open_plan(plan)
  tab.click("Download")
  file = tab.downloads()[0]
  expect file.name == "Test Road.json"
  tab.click("New")
  tab.click("A bare, straight platform")
  tab.click("Replace it")
  expect tab.texts(css(".station")) == ["New platform"]
  open_file(tab, file.text())
  tab.click("Replace it")
  expect saved_plan(tab) == plan
}

// The page downloaded this before plans had exits. Only its spacing has been changed.
const older_file: Str = embed "crescent_before_exits.json"

test "an older plan opens with no exits, no ticks and the default settings, and keeps its notice" {
  tab = open_plan()
  if each(true, false) {
    open_file(tab, older_file)
    tab.click("Replace it")
  } else {
    tab.store(:local, "plan", older_file)
    tab.reload()
  }

  expect tab.is_visible("No exits are drawn, so ways out aren't checked.")
  tab.click("Doors")
  expect tab.count(css(".door-table input")) == 18
  expect tab.count(css(".door-table input:checked")) == 0
  tab.click("Platform")
  expect tab.value("Least walkway") == "1.2" and tab.value("Longest walk") == "100"
  tab.click("Notice")
  tab.click("Copy")
  expect tab.copied() == """
    The Crescent: stopping marks and doors
    Stop with the nose within 0.8 m of the mark, which is measured east from the platform's west end. Cars and doors are counted from the front, so 2A is the second car's first door on the platform's side.

    Eastbound
    Six-car: stop at 112.0 m. Keep shut: 1C, 3A, 3B, 4B, 5B, 6C. Open: 1A, 1B, 2A, 2B, 2C, 3C, 4A, 4C, 5A, 5C, 6A, 6B.
    Shuttle: stop at 85.0 m. Keep shut: 1B, 1C. Open: 1A, 2A, 2B, 3A, 3B, 3C.

    Westbound
    Six-car: stop at 10.0 m. Keep shut: 1A, 2B, 3B, 4B, 4C. Open: 1B, 1C, 2A, 2C, 3A, 3C, 4A, 5A, 5B, 5C, 6A, 6B, 6C.
    Shuttle: stop at 37.0 m. Keep shut: 1B, 3A, 3B. Open: 1A, 1C, 2A, 3C.
    """
}

test "a file whose trains' names read alike opens with the same lines, and one warning" {
  var plan = test_plan()
  plan.train_types[0].name = "Six car"
  plan.train_types[1].name = "Six\u{a0}car"
  tab = open_plan(panel: "Notice")
  marks_and_doors = css(".orders tbody td:not(:first-child)")
  before = tab.texts(marks_and_doors)
  open_file(tab, json.encode(plan))
  tab.click("Replace it")
  expect saved_plan(tab) == plan and before.size == 12 and tab.texts(marks_and_doors) == before
  expect tab.texts(css(".notice .alert"))
    == ["More than one train is called Six car, so a driver can't tell which line to follow."]
}

test "a file that breaks a rule is refused, and the plan is left alone" {
  tab = open_plan()
  open_file(tab, json.encode(test_plan()).replace(`"at":15000`, `"at":17900`))
  expect tab.is_visible("That file isn't a platform plan, so nothing has changed.")
  expect saved_plan(tab) == test_plan()
}

test "starting from a sample can be undone" {
  tab = open_plan()
  tab.click("New")
  tab.click("The Crescent, one long bend")
  tab.click("Replace it")
  expect tab.count(css("#plan .car")) == 6
  tab.click("Undo")
  expect saved_plan(tab) == test_plan()
}

test "opening a file that's the same as the plan is still one step for Undo" {
  tab = open_plan(panel: "Doors")
  tab.click("Out of use: 1B")
  tab.click("Download")
  open_file(tab, tab.downloads()[0].text())
  tab.click("Replace it")
  tab.click("Undo")
  expect notice_lines(tab, "Pair")[0]
    == "Pair: stop at 50.6 m. Keep shut: 1A, 1B, 2A. Open: 1C, 2B, 2C."
  tab.click("Undo")
  expect saved_plan(tab) == test_plan()
}

test "choosing one sample twice is two steps for Undo" {
  tab = open_plan()
  for _ in 0..2 {
    tab.click("New")
    tab.click("The Crescent, one long bend")
    tab.click("Replace it")
  }

  tab.click("Undo")
  expect tab.texts(css(".station")) == ["The Crescent"]
  tab.click("Undo")
  expect saved_plan(tab) == test_plan()
}

type Step = move_mark | open_file | open_sample | undo | redo

test "after any steps, Undo and Redo go through every plan that there's been, one at a time" {
  set_time_limit(120s)
  var rng = random.new(each(0..4)), at = 0
  var plans: List<Plan> = [test_plan()]
  tab = open_plan()
  for _ in 0..20 {
    step = Step.all[rng.below(Step.all.size)]
    var next = copy plans[at]
    match step {
      :move_mark => {
        tab.click("10 cm west")
        next.train_types[0].east_mark -= 1
      }
      :open_file => {
        if rng.below(2) == 0 { next = plans[rng.below(plans.size)] }
        open_file(tab, json.encode(next))
        tab.click("Replace it")
      }
      :open_sample => {
        next = Sample.blank.plan()
        for target in ["New", Sample.blank.title, "Replace it"] { tab.click(target) }
      }
      :undo => tab.press("ctrl+z")
      :redo => tab.press("ctrl+shift+z")
    }

    if step is not :undo | :redo { plans = plans[..=at] + [next] }
    at = if step == :undo { max(at - 1, 0) } else { min(at + 1, plans.size - 1) }
    expect saved_plan(tab) == plans[at]
    expect (tab.is_enabled("Undo"), tab.is_enabled("Redo")) == (at > 0, at < plans.size - 1)
  }
}

test "a plan isn't lost to one slip in a menu, or to a look at another file" {
  tab = open_plan()
  if each(true, false) {
    tab.click("New")
    tab.click("A bare, straight platform")
  } else {
    open_file(tab, json.encode(mixed_plan()))
  }

  tab.press("escape")
  tab.reload()
  expect saved_plan(tab) == test_plan()
}
