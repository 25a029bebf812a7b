// What Delete and Backspace remove, and when.
import random
import test_tabs { BrowserTab, css }
import ./fixtures { exit_plan, test_plan }
import ./helpers { notice_lines, open_plan, saved_plan, stroke }
import ./rules/edge { Edge, Point }
import ./rules/plan { Plan }
import ./state/layout { Panel }

with test_tabs

test "a barrier isn't removed by a key that's meant to clear a box" {
  set_time_limit(120s)
  starts_under_doors = each(false, true)
  tab = open_plan()
  if starts_under_doors { tab.click("Doors") }
  stroke(tab, [(32.0, -3.0)])
  if not starts_under_doors { tab.click("Doors") }
  tab.click("Out of use: 2B")
  for key in ["backspace", "delete"] { tab.press(key) }
  expect saved_plan(tab).obstacles == test_plan().obstacles
  expect notice_lines(tab, "Pair")[0]
    == "Pair: stop at 50.6 m. Keep shut: 1A, 2A, 2B. Open: 1B, 1C, 2C."
}

test "a change of panel is enough to stop a key from removing a barrier" {
  set_time_limit(120s)
  tab = open_plan()
  stroke(tab, [(32.0, -3.0)])
  tab.click(each("Notice", "Trains", "Doors"))
  tab.press("backspace")
  expect saved_plan(tab) == test_plan() and not tab.screen().contains("Removed")
  expect tab.is_enabled("Remove")
}

test "a key names the barrier that it removes, and one Undo brings that back" {
  tab = open_plan(panel: "Doors")
  stroke(tab, [(32.0, -3.0)])
  tab.press("delete")
  expect tab.is_visible("Removed Barrier 1.")
  expect notice_lines(tab, "Pair")[0]
    == "Pair: stop at 50.6 m. Keep shut: 1A. Open: 1B, 1C, 2A, 2B, 2C."
  tab.click("Undo")
  expect saved_plan(tab) == test_plan()
}

test "a key removes and names a pillar that's selected in its table" {
  tab = open_plan(panel: "Platform")
  tab.click("Pillar 2")
  tab.press("backspace")
  expect tab.is_visible("Removed Pillar 2.") and saved_plan(tab).obstacles.map(it => it.id) == [1]
}

test "a key removes what's just been added, even the last exit that there's room for" {
  set_time_limit(120s)
  (button, count, name) = each(("Add a barrier", 1, "Barrier 3"), ("Add an exit", 10, "Exit 10"))
  tab = open_plan(panel: "Platform")
  for _ in 0..count { tab.press_in(button, "enter") }
  tab.press("delete")
  expect tab.is_visible("Removed {name}.") and not parts(saved_plan(tab)).has(name)
}

test "a key doesn't say that it's removed a point that has to stay" {
  tab = open_plan()
  tab.click("Edge")
  stroke(tab, [(60.0, 0.0)])
  tab.press("delete")
  expect saved_plan(tab) == test_plan() and not tab.screen().contains("Removed")
}

test "a box counts as another control even if it's kept the focus through a finger's drag" {
  set_time_limit(120s)
  tab = open_plan(panel: "Doors")
  tab.focus("Out of use: 2B")
  tab.finger_down(css("#plan"), 32.0, -3.0)
  tab.finger_move(css("#plan"), 22.0, -3.0)
  tab.finger_up()
  if each(false, true) { tab.press("space") } else { tab.click("Out of use: 2B") }
  tab.press("backspace")
  expect tab.is_checked("Out of use: 2B") and saved_plan(tab).obstacles.size == 2
}

test "the Remove button still works once the keys don't" {
  tab = open_plan()
  stroke(tab, [(32.0, -3.0)])
  tab.click("Doors")
  tab.click("Remove")
  expect saved_plan(tab).obstacles.map(it => it.id) == [2]
}

table Piece | label: Str  | tool: Str | x: F64 | y: F64 {
  barrier   | "Barrier 1" | "Move"    | 32.0   | -3.0
  pillar    | "Pillar 2"  | "Move"    | 50.1   | -1.5
  exit      | "Exit 1"    | "Move"    | 11.5   | -7.0
  point     | "point 3"   | "Edge"    | 60.0   | 0.0
}

table control_in(panel: Panel) -> Str {
  :marks    => "10 cm east"
  :doors    => "Out of use: 2B"
  :platform => "Widest gap"
  :trains   => "Reverse the train"
  :notice   => "Copy"
}

type Step = select | change_panel | click_control | tab_to_control | press_key

fn parts(plan: Plan) -> List<Text> {
  plan.obstacles.map(it => "{it.kind.label} {it.id}")
    + plan.exits.map(it => "Exit {it.id}")
    + List.filled_by(plan.edge.points.size, i => "point {i + 1}")
}

test "after any steps, a key removes only what's just been selected, and names it" {
  set_time_limit(120s)
  var rng = random.new(each(0..6)), panel = Panel.marks
  var fresh: Piece? = none
  points = [0, 40_000, 60_000].map(east => Point { x: east, y: 0 })
  tab = open_plan(Plan { ..exit_plan(), edge: Edge { points } })
  for _ in 0..40 {
    match Step.all[rng.below(Step.all.size)] {
      :select => {
        piece = Piece.all[rng.below(Piece.all.size)]
        if panel == :platform and piece != :point and rng.below(2) == 0 {
          tab.click(css(".panel button", text: piece.label))
        } else {
          tab.click(css(".toolbox button", text: piece.tool))
          stroke(tab, [(piece.x, piece.y)])
        }

        fresh = piece
        continue
      }
      :change_panel => {
        panel = Panel.all.filter(it => it != panel)[rng.below(Panel.all.size - 1)]
        tab.click(css("[role=tab]", text: panel.title))
      }
      :click_control => tab.click(control_in(panel))
      :tab_to_control => tab.press_in(control_in(panel), "tab")
      :press_key => {
        before = saved_plan(tab)
        tab.press(if rng.below(2) == 0 { "delete" } else { "backspace" })
        if fresh is some(piece) {
          expect parts(saved_plan(tab)) == parts(before).filter(it => it != piece.label)
          expect tab.is_visible("Removed {piece.label}.")
          tab.click("Undo")
          test_tabs.wait(6s)
        }

        expect saved_plan(tab) == before and not tab.screen().contains("Removed")
      }
    }

    fresh = none
  }
}
