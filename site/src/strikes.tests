// What the page says of a train that would strike the platform.
import test_tabs { BrowserTab, css }
import ./fixtures { enter, open_plan, saved_plan, shut_list, test_plan }
import ./rules/plan { Plan }
import ./rules/samples { Sample }

with test_tabs

fn set_width(tab: BrowserTab, train: Str, meters: Str) {
  tab.click(train)
  tab.click("Trains")
  enter(tab, "Car width", meters)
}

fn copied_lines(tab: BrowserTab, train: Str) -> List<Text> {
  tab.click("Notice")
  tab.click("Copy")
  (tab.copied() else "").lines().filter(line => line.starts_with(train)).map(line => Text(line))
}

test "the notice gives a train that would strike no mark and no door, until it fits again" {
  set_time_limit(120s)
  tab = open_plan(Sample.crescent.plan())
  (six_car, shuttle) = (copied_lines(tab, "Six-car"), copied_lines(tab, "Shuttle"))
  set_width(tab, "Shuttle", "3")
  expect copied_lines(tab, "Shuttle") == [
    "Shuttle would strike the platform, and must not run through it.",
    "Shuttle: Do not run. Keep shut: 1A, 1B, 1C, 2A, 2B, 3A, 3B, 3C. Open: None.",
    "Shuttle: Do not run. Keep shut: 1A, 1B, 1C, 2A, 3A, 3B, 3C. Open: None.",
  ]
  expect six_car.size == 2 and copied_lines(tab, "Six-car") == six_car

  for is_printing in [true, false] {
    tab.set_printing(is_printing)
    expect tab.texts(css(".east tbody tr:last-child td"))
      == ["Shuttle", "Do not run", "1A, 1B, 1C, 2A, 2B, 3A, 3B, 3C", "None"]
    expect tab.texts(css(".west tbody tr:last-child td"))
      == ["Shuttle", "Do not run", "1A, 1B, 1C, 2A, 3A, 3B, 3C", "None"]
  }

  tab.click("Stopping mark")
  expect tab.texts(css(".tally")) == ["0 open 8 shut"] and tab.count(css(".own")) == 0

  set_width(tab, "Shuttle", "2.8")
  expect copied_lines(tab, "Shuttle") == shuttle
  expect tab.texts(css("tbody tr:last-child .mark-sign")) == ["37.0 m", "85.0 m"]
}
