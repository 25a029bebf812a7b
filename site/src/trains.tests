import test_tabs { BrowserTab, css }
import ./fixtures { mixed_plan, test_plan }
import ./helpers { enter, notice_lines, open_plan, saved_plan }
import ./rules/plan { TrainType }

with test_tabs

fn doors_drawn(tab: BrowserTab) -> Text { tab.texts(css("#plan .tag .name")).join(" ") }

fn lengths(tab: BrowserTab) -> List<Int> {
  saved_plan(tab).train_types[0].train.cars.map(car => Int(car.length))
}

test "reversing a train mirrors its cars and doors, and doing it twice changes nothing" {
  tab = open_plan(panel: "Trains")
  enter(tab, "Length of car 2", "20")
  enter(tab, "Doors of car 2", "4L, 12")
  before = saved_plan(tab)
  expect doors_drawn(tab) == "1A 1B 1C 2A 2B"

  tab.click("Reverse the train")
  expect tab.value("Length of car 1") == "20" and tab.value("Doors of car 1") == "8, 16R"
  expect tab.value("Length of car 2") == "18" and tab.value("Doors of car 2") == "3, 9, 16"
  expect doors_drawn(tab) == "1A 2A 2B 2C"
  tab.click("Reverse the train")
  expect saved_plan(tab) == before
}

test "a change to one type leaves its width, its marks and the other types alone" {
  var plan = test_plan()
  plan.train_types.push(TrainType { ..mixed_plan().train_types[0], id: 3 })
  tab = open_plan(plan)
  tab.click("Mixed")
  tab.click("Trains")

  tab.click("Reverse the train")
  expect tab.value("Doors of car 1") == "4, 12, 20R" and tab.value("Doors of car 2") == "2R, 6, 10L"
  plan.train_types[2].train = plan.train_types[2].train.reversed()
  expect saved_plan(tab) == plan

  enter(tab, "Door width of car 2", "1")
  plan.train_types[2].train.cars[1].door_width = 1000
  expect saved_plan(tab) == plan
}

test "a car that's half changed isn't used until its figures fit together" {
  tab = open_plan(panel: "Trains")
  enter(tab, "Length of car 1", "10")
  expect tab.has_text(css(".mistake"), "The bogies have to be")
  enter(tab, "Bogies apart in car 1", "7")
  expect tab.has_text(css(".mistake"), "A door sticks out") and saved_plan(tab) == test_plan()
  enter(tab, "Doors of car 1", "7 3")
  expect tab.count(css(".mistake")) == 0 and tab.value("Doors of car 1") == "3, 7"
  expect tab.texts(css(".train-facts")) == ["2 cars, 28 m long"]

  tab.click("Undo")
  expect tab.value("Length of car 1") == "18" and tab.value("Doors of car 1") == "2, 9, 15"
}

test "a list of doors with a comma between two digits is refused" {
  set_time_limit(120s)
  tab = open_plan(panel: "Trains")
  enter(tab, "Doors of car 1", each("2,5 9,7 15", "2,9,15", "2, 9,5, 15"))
  expect saved_plan(tab) == test_plan()
  expect tab.has_text(css(".mistake"), "Use a point for decimals, and a space after each comma.")
}

test "any other comma separates two doors" {
  tab = open_plan(panel: "Trains")
  enter(tab, "Doors of car 1", "2L,9R,15")
  expect tab.value("Doors of car 1") == "2L, 9R, 15"
  enter(tab, "Doors of car 1", "2.5, 9.7, 15")
  expect notice_lines(tab, "Pair")[0]
    == "Pair: stop at 50.6 m. Keep shut: 2A. Open: 1A, 1B, 1C, 2B, 2C."
}

test "a mistake can be put back, and doesn't follow the planner to another train" {
  tab = open_plan(panel: "Trains")
  enter(tab, "Doors of car 1", "front")
  tab.click("Put them back")
  expect tab.value("Doors of car 1") == "2, 9, 15"
  enter(tab, "Doors of car 1", "front")
  tab.click("Single")
  expect tab.value("Doors of car 1") == "2, 9, 15" and tab.count(css(".mistake")) == 0
}

test "an entry that's left by choosing another train goes to the train that it was typed for" {
  tab = open_plan(panel: "Trains")
  tab.type("Length of car 1", "19")
  tab.click("Single")
  expect saved_plan(tab).train_types.map(it => Int(it.train.cars[0].length)) == [19_000, 18_000]
}

test "an entry is kept when its field is taken away, by a mouse or by a finger" {
  set_time_limit(120s)
  way_out = each("Notice", "Single", "Add a train type", css("#plan .tag .name", text: "2A"))
  tab = open_plan(panel: "Trains")
  tab.type("Length of car 1", "19")
  if each(false, true) { tab.tap(way_out) } else { tab.click(way_out) }
  expect lengths(tab) == [19_000, 18_000]
}

test "cars are added, moved, copied and removed, but the last one stays" {
  tab = open_plan(panel: "Trains")
  enter(tab, "Length of car 2", "20")
  tab.click("Add a car")
  expect lengths(tab) == [18_000, 20_000, 20_000]
  tab.focus(css(".cars > li:first-child > button"))
  for key in ["space", "down", "space"] { tab.press(key) }
  expect lengths(tab) == [20_000, 18_000, 20_000]
  tab.click("Make every car like car 2")
  expect lengths(tab) == [18_000, 18_000, 18_000]
  tab.click("Remove car 3")
  tab.click("Remove car 1")
  expect lengths(tab) == [18_000] and tab.is_disabled("Remove car 1")
}

test "a narrower train has wider gaps" {
  tab = open_plan(panel: "Trains")
  enter(tab, "Car width", "2.6")
  expect tab.texts(css("#plan .gap")) == List.filled(6, "250")
  expect tab.texts(css(".tally")) == ["0 open 6 shut"]
}

test "train types are added and removed, within limits" {
  tab = open_plan(panel: "Trains")
  for _ in 0..4 { tab.click("Add a train type") }
  expect tab.is_disabled("Add a train type") and tab.value("Train name") == "Train 6"
  enter(tab, "Train name", " Night ")
  expect saved_plan(tab).train_types[5].name == "Night"
  for _ in 0..5 { tab.click("Remove this type") }
  expect tab.is_disabled("Remove this type") and tab.value("Train name") == "Train 5"
}

test "a type can't be given a name that a driver would take for another's" {
  set_time_limit(120s)
  tab = open_plan(panel: "Trains")
  enter(tab, "Train name", each("Single", " SINGLE "))
  expect saved_plan(tab) == test_plan() and tab.value("Train name") == "Pair"
  expect tab.is_visible("Another train type has that name.")

  enter(tab, "Train name", "PAIR")
  expect saved_plan(tab).train_types[0].name == "PAIR"
}

test "a name can't differ from another's only by its kind of space, or by what doesn't show" {
  set_time_limit(120s)
  name = each("Six\u{a0}car", "Six\u{202f}car", "Six\u{3000}car", "Six car\u{200b}")
  tab = open_plan(panel: "Trains")
  enter(tab, "Train name", "Six car")
  tab.click("Single")
  enter(tab, "Train name", name)
  expect saved_plan(tab).train_types[1].name == "Single"
  expect tab.is_visible("Another train type has that name.")

  enter(tab, "Train name", "Sixcar")
  expect saved_plan(tab).train_types[1].name == "Sixcar"
}

test "a name with nothing visible in it is blank" {
  set_time_limit(120s)
  (panel, field) = each(("Trains", "Train name"), ("Platform", "Station name"))
  tab = open_plan()
  tab.click(panel)
  enter(tab, field, each("\u{200b}", "\u{2060}\u{a0}\u{ad}"))
  expect saved_plan(tab) == test_plan() and tab.is_visible("{field} can't be blank.")
}

test "a new type gets a name that no other has" {
  tab = open_plan(panel: "Trains")
  enter(tab, "Train name", "train  3")
  tab.click("Add a train type")
  expect tab.value("Train name") == "Train 4"
}

test "a train with no doors is no trouble to any panel" {
  tab = open_plan(panel: "Trains")
  enter(tab, "Doors of car 1", "")
  tab.click("Make every car like car 1")
  tab.click("Stopping mark")
  expect tab.is_visible("This train has no doors on the platform's side.")
  tab.click("Doors")
  expect tab.is_visible("This train has no doors on the platform's side.")
}
