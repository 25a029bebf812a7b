// The steps that page tests share, and their ways to read the page back.
import json
import test_tabs { BrowserTab, css, open_blank_tab }
import ./fixtures { test_plan }
import ./rules/plan { Plan }

pub fn open_plan(plan: Plan = test_plan(), panel: Str? = none) -> BrowserTab {
  tab = open_blank_tab()
  tab.store(:local, "plan", json.encode(plan))
  tab.set_reduced_motion(true)
  tab.visit("/")
  if panel is some(title) { tab.click(title) }
  tab
}

pub fn enter(tab: BrowserTab, field: Str, text: Str) {
  tab.type(field, text)
  tab.press("enter")
}

// Presses the mouse on the drawing at the first point, and takes it through the rest. Test Road's
// edge runs along y = 0, so a point is so many meters along, and minus so many in from the edge.
pub fn hold(tab: BrowserTab, path: [(F64, F64)]) {
  for i, (x, y) in path {
    tab.point_at(css("#plan"), x, y)
    if i == 0 { tab.pointer_down() }
  }
}

// The same, and then lets go. With one point, it's a click.
pub fn stroke(tab: BrowserTab, path: [(F64, F64)]) {
  hold(tab, path)
  tab.pointer_up()
}

pub fn saved_plan(tab: BrowserTab) -> Plan {
  json.try_decode<Plan>(tab.stored(:local, "plan") else "") else panic("no plan is saved")
}

pub fn shut_list(tab: BrowserTab) -> List<Text> { tab.texts(css(".shut-list li")) }

pub fn flag(tab: BrowserTab) -> Text { tab.texts(css("#plan .flag")).join("") }

// One column of the panel that's showing. Under Notice, the westbound trains come first.
pub fn column(tab: BrowserTab, number: Int) -> Text {
  tab.texts(css(".panel tbody td:nth-child({number})")).join("|")
}

// Goes to the notice, copies it, and picks out lines. There the eastbound trains come first.
pub fn notice_lines(tab: BrowserTab, containing: Str = "") -> List<Text> {
  tab.click("Notice")
  tab.click("Copy")
  notice = tab.copied() else panic("no notice was copied")
  notice.lines().filter(line => line.contains(containing)).map(line => Text(line))
}
