import test_tabs { css }
import ./fixtures { mixed_plan, test_plan }
import ./helpers { enter, flag, open_plan, saved_plan, shut_list }
import ./rules/examples { barrier, circular_edge }
import ./rules/plan { Plan, TrainType }

with test_tabs

// The Single's doors are 2, 9 and 15 m behind its nose. Eastbound, all three are on the platform
// and short of the barrier from 16.2 m to 30.5 m.
test "the best mark is the middle of the longest clear run, and a click takes the train there" {
  tab = open_plan()
  tab.click("Single")
  expect tab.texts(css(".own"))[0] == "1 23.3 m 3 of 3 doors 7.1 m to spare"
  tab.click(css(".own", showing: "23.3 m"))
  expect flag(tab) == "Stop 23.3 m" and shut_list(tab).is_empty()

  // Westbound the run is from -0.8 m to 13.5 m.
  tab.click("Westbound")
  expect tab.texts(css(".own"))[0] == "1 6.3 m 3 of 3 doors 7.1 m to spare"
}

test "there's no room to spare where one door shuts just as another opens" {
  // The barriers leave room for one door at a time. That's 1A from 23.5 m to 30.4 m, and then 1B
  // from 30.5 m to 37.4 m.
  var plan = Plan { ..test_plan(), obstacles: [barrier(0, 20_000), barrier(29_900, 60_000)] }
  plan.train_types[1].train.cars[0].doors.truncate(2)
  tab = open_plan(plan)
  tab.click("Single")
  expect tab.texts(css(".own"))[0] == "1 26.9 m 1 of 2 doors 3.4 m to spare"

  // The mark for all trains keeps away from that place too.
  plan.train_types[0].train = plan.train_types[1].train
  expect open_plan(plan).texts(css(".shared strong")) == ["26.9 m"]
}

test "the recommendations follow each of the plan's settings" {
  set_time_limit(120s)
  (field, entry, best) = each(
    // Every gap is now 1 mm too wide.
    ("Track offset", "1601", ""),
    ("Widest gap", "149", ""),
    // The Single's clear run was from 16.2 m to 30.5 m. These make it 17.2 m to 29.5 m, and 16.2 m
    // to 29.5 m.
    ("Stopping tolerance", "1.5", "1 23.3 m 3 of 3 doors 6.1 m to spare"),
    ("Side room", "1.3", "1 22.8 m 3 of 3 doors 6.6 m to spare"),
  )

  tab = open_plan()
  tab.click("Single")
  tab.click("Platform")
  enter(tab, field, entry)
  tab.click("Stopping mark")
  expect (tab.texts(css(".own")).first() else "") == best
}

test "the shared mark moves every train, in this direction only" {
  // With nothing in the way, the Pair fits from 34.2 m to 60.8 m, and so does the Single.
  tab = open_plan(Plan { ..test_plan(), obstacles: [] })
  expect tab.texts(css(".shared")) == ["= 47.5 m 9 of 9 doors one mark for all trains"]
  tab.click(css(".shared"))
  marks = saved_plan(tab).train_types.map(it => (Int(it.east_mark), Int(it.west_mark)))
  expect marks == [(475, 300), (475, 50)]
  expect tab.attribute(css(".shared"), "aria-pressed") == "true"
}

test "the shared mark counts every train, and westbound it sets the westbound marks" {
  // The last doorway of both the Pair and the Mixed has to be on the platform, and so does each
  // first one. That's from -0.8 m to 25.8 m for the Pair, and from -1.1 m to 26.3 m for the Mixed.
  mixed = TrainType { ..mixed_plan().train_types[0], id: 3, west_mark: 125 }
  var plan = Plan { ..test_plan(), obstacles: [] }
  plan.train_types.push(mixed)
  plan.train_types[2].train.width = 2800

  tab = open_plan(plan)
  tab.click("Westbound")
  expect tab.texts(css(".shared")) == ["= 12.5 m 13 of 13 doors one mark for all trains"]
  expect tab.attribute(css(".shared"), "aria-pressed") == "false"
  tab.click(css(".shared"))
  marks = saved_plan(tab).train_types.map(it => (Int(it.east_mark), Int(it.west_mark)))
  expect marks == [(506, 125), (200, 125), (441, 125)]
}

test "the chart's lanes follow the direction and the tolerance" {
  // Westbound, the pillar shuts car 1's door at d from 48.3 m - d to 52.7 m - d, and car 2's from
  // 0.8 m further each way. The doors are at 2, 6, 24 and 32 m.
  tab = open_plan(Plan { ..mixed_plan(), tolerance: 10 })
  tab.click("Westbound")
  expect tab.attribute(css(".lanes .fault-pillar"), "d")
    == "M 463.5 0 H 506.5 v 1 H 463.5 Z M 423.5 1 H 466.5 v 1 H 423.5 Z "
      + "M 235.5 2 H 294.5 v 1 H 235.5 Z M 155.5 3 H 214.5 v 1 H 155.5 Z"
  expect tab.count(css(".car-lanes[style*='flex-grow: 2']")) == 2
  expect tab.is_visible("from the west end, give or take 1.0 m")
}

test "the chart shows how many doors open at each mark" {
  // A door at d is on the platform from d + 1.2 m to d + 58.8 m.
  tab = open_plan(Plan { ..test_plan(), obstacles: [] })
  tab.click("Single")
  expect tab.attribute(css(".counts path"), "d")
    == "M -50.5 3 H -50.5 V 3 H 31.5 V 2 H 101.5 V 1 H 161.5 V 0 H 608.5 V 1 H 650.5 V 3 Z"
}

test "the chart shows what shuts each door" {
  // The pillar shuts a door at d between d + 48.5 m and d + 52.5 m.
  tab = open_plan()
  tab.click("Single")
  expect tab.attribute(css(".lanes .fault-pillar"), "d")
    == "M 505.5 0 H 544.5 v 1 H 505.5 Z M 575.5 1 H 614.5 v 1 H 575.5 Z M 635.5 2 H 660.5 v 1 H 635.5 Z"
}

test "dragging across the chart slides the mark, as one step" {
  tab = open_plan()
  box = tab.bounding_box(css("#chart"))
  tab.point_at(css("#chart"), 5.0, 50.0)
  tab.pointer_down()
  tab.point_at(css("#chart"), box.width / 2.0, 50.0)
  tab.pointer_up()
  tab.point_at(css("#chart"), 5.0, 50.0)
  expect flag(tab) == "Stop 30.0 m"
  tab.click("Undo")
  expect flag(tab) == "Stop 50.6 m"
}

test "nothing is recommended on a platform that's closed from end to end" {
  tab = open_plan(Plan { ..test_plan(), obstacles: [barrier(0, 60_000)] })
  expect tab.is_visible("No door of this train can open at any mark.")
  expect tab.count(css(".suggestion")) == 0
}

test "a bend that a car can't get round is warned of" {
  expect open_plan().count(css(".strike")) == 0
  tab = open_plan(Plan { ..test_plan(), edge: circular_edge(90.0) })
  expect tab.has_text(css(".strike"), "Pair would strike the edge near")
}

test "the warning is about the train that's chosen" {
  var plan = Plan { ..test_plan(), edge: circular_edge(90.0) }
  plan.train_types[0].train.width = 2400
  tab = open_plan(plan)
  expect tab.count(css(".strike")) == 0
  tab.click("Single")
  expect tab.has_text(css(".strike"), "Single would strike the edge near")
}

test "Escape calls off a drag across the chart" {
  tab = open_plan()
  tab.point_at(css("#chart"), 5.0, 50.0)
  tab.pointer_down()
  expect flag(tab) != "Stop 50.6 m"
  tab.press("escape")
  tab.point_at(css("#chart"), 90.0, 50.0)
  tab.pointer_up()
  expect flag(tab) == "Stop 50.6 m" and tab.is_disabled("Undo")
}

test "dragging the slider's thumb is one step" {
  tab = open_plan()
  box = tab.bounding_box("Mark")
  tab.point_at("Mark", box.width * 0.79, 12.0)
  tab.pointer_down()
  for share in [0.7, 0.6, 0.5] { tab.point_at("Mark", box.width * share, 12.0) }
  tab.pointer_up()
  expect saved_plan(tab).train_types[0].east_mark == 300
  tab.click("Undo")
  expect flag(tab) == "Stop 50.6 m" and tab.is_disabled("Undo")
}

test "a touch on the slider that the browser cancels leaves the mark where it was" {
  tab = open_plan()
  width = tab.bounding_box("Mark").width
  tab.finger_down("Mark", width * 0.79, 12.0)
  tab.finger_move("Mark", width * 0.5, 12.0)
  expect flag(tab) == "Stop 30.0 m"
  tab.cancel_touch()
  tab.click("Notice")
  expect tab.texts(css(".east .mark-sign"))[0] == "50.6 m"
}
