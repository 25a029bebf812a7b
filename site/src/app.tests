import test_tabs { css, open_tab, wait }
import ./fixtures { largest_plan, largest_running_plan }
import ./helpers { open_plan, stroke }

with test_tabs

test "the drawing shows the chosen train, facing the chosen way" {
  tab = open_tab("/")
  expect tab.count(css("#plan .car")) == 8 and tab.count(css("#plan .door")) == 24
  expect tab.texts(css("#plan .flag")) == ["Stop 145.0 m"]

  // The shuttle's door 2B is on its left, which is the platform's side only when it's eastbound.
  tab.click("Shuttle")
  expect tab.texts(css("#plan .tag .name")).join(" ") == "1A 1B 1C 2A 2B 3A 3B 3C"
  tab.click("Westbound")
  expect tab.texts(css("#plan .tag .name")).join(" ") == "1A 1B 1C 2A 3A 3B 3C"
  expect tab.texts(css("#plan .flag")) == ["Stop 53.0 m"]
}

test "the train rolls in, and comes to rest with its doors showing" {
  tab = open_tab("/")
  wait(200ms)
  expect tab.count(css(".rolling")) == 1
  wait(1s)
  expect tab.count(css(".rolling")) == 0
}

test "a train that's sent to a mark ends up drawn exactly there, however it was interrupted" {
  tab = open_plan()
  tab.set_reduced_motion(false)
  tab.click("Single")
  wait(300ms)
  tab.click(css(".own", showing: "23.3 m"))
  wait(2s)

  // Its middle is 9 m behind its nose, on a track that's 1.55 m from the edge.
  expect tab.attribute(css("#plan .car"), "transform") == "translate(14.300 1.550) rotate(0.0000)"
}

test "every panel fits a phone" {
  set_time_limit(120s)
  tab = open_tab("/")
  tab.resize(390, 800)
  for panel in ["Stopping mark", "Doors", "Platform", "Trains", "Notice"] {
    tab.click(panel)
    expect not tab.overflows_horizontally(css("html"))
  }
}

test "the largest plan is drawn, and can't be added to" {
  set_time_limit(120s)
  tab = open_plan(largest_plan())
  expect tab.count(css("#plan .door")) == 96
  tab.click("Pillar")
  stroke(tab, [(102.2, -1.2)])
  expect tab.is_visible("A plan can have at most 60 pillars and barriers.")
  tab.click("Trains")
  expect tab.is_disabled("Add a car") and tab.is_disabled("Add a train type")
}

test "the largest plan's trains would strike, and open doors once the track is moved out" {
  set_time_limit(120s)
  tab = open_plan(largest_plan())
  expect tab.has_text(css(".strike"), "overlapping it by 111 mm.")
  expect tab.texts(css(".tally")) == ["0 open 96 shut"]
  tab.close()

  running = open_plan(largest_running_plan())
  expect running.count(css(".strike")) == 0 and running.count(css("#plan .door:not(.shut)")) > 0
  expect running.count(css(".own")) == 3
}

test "nothing that's clicked or typed at random breaks the page" {
  set_time_limit(120s)
  open_plan().run_random_steps(120)
}

test "the help opens and closes" {
  tab = open_plan()
  tab.click("How it works")
  expect tab.is_visible("Draw the edge")
  tab.press("escape")
  expect not tab.is_visible("Draw the edge")
}
