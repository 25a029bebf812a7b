// The one mark for all trains.
import test_tabs { BrowserTab, css }
import ./fixtures { mixed_plan, test_plan }
import ./helpers { open_plan, saved_plan }
import ./rules/examples { barrier, plain_train }
import ./rules/plan { Plan, TrainType }
import ./rules/train { Door, Train }

with test_tabs

const no_mark = "No one mark opens a door of every train."

fn car_with_doors(meters: [Int]) -> Train {
  var train = plain_train(1)
  train.cars[0].doors = meters.map(at => Door { at: at * 1000 })
  train
}

// Test Road with only these barriers and these two trains.
fn plan_with(barriers: [(Int, Int)], first: Train, second: Train) -> Plan {
  var plan = Plan { ..test_plan(), obstacles: barriers.map(((from, to)) => barrier(from, to)) }
  plan.train_types[0].train = first
  plan.train_types[1].train = second
  plan
}

fn offer(tab: BrowserTab) -> List<Text> { tab.texts(css(".shared")) }

test "it opens a door of each train, though another mark would open more in all" {
  // At 58.5 m the Pair would open four doors, and the other train none.
  tab = open_plan(plan_with([(0, 30_000), (45_000, 55_000)], plain_train(2), car_with_doors([5])))
  expect offer(tab) == ["= 43.0 m 3 of 7 doors one mark for all trains"]
  expect not tab.is_visible(no_mark)
  tab.click(css(".shared"))
  expect tab.texts(css(".open-list")) == ["1A, 1B"]
  tab.click("Single")
  expect tab.texts(css(".open-list")) == ["1A"]
}

test "if no mark serves every train, the page says so, and each still has its own" {
  tab = open_plan(
    plan_with([(0, 25_000), (35_000, 60_000)], car_with_doors([2]), car_with_doors([15]))
  )
  expect offer(tab).is_empty() and tab.is_visible(no_mark)
  expect tab.texts(css(".own strong")) == ["32.0 m"]
  tab.click("Single")
  expect tab.texts(css(".own strong")) == ["45.0 m"]
}

test "a train that would strike isn't counted or moved, and one train alone needs no shared mark" {
  var plan = Plan { ..test_plan(), obstacles: [] }
  wide = TrainType {
    ..plan.train_types[1],
    id: 3,
    name: "Wide",
    train: Train { ..plain_train(1), width: 3200 },
  }

  plan.train_types.insert(each(0, 2), wide)
  tab = open_plan(plan)
  expect offer(tab) == ["= 47.5 m 9 of 9 doors one mark for all trains"]
  tab.click(css(".shared"))
  marks = saved_plan(tab).train_types.sorted_by(it => it.id).map(it => Int(it.east_mark))
  expect marks == [475, 475, 200]
  expect tab.attribute(css(".shared"), "aria-pressed") == "true"

  tab.click("Single")
  tab.click("Trains")
  tab.click("Remove this type")
  tab.click("Stopping mark")
  expect offer(tab).is_empty() and not tab.is_visible(no_mark)
}

test "it keeps away from a place where any train's doors change, and not just the first's" {
  // The first train's door is clear from 26.5 m to 33.4 m. The second has 1A clear up to 30.4 m,
  // and 1B from there on.
  plan = plan_with([(0, 20_000), (29_900, 60_000)], car_with_doors([5]), car_with_doors([2, 9]))
  expect offer(open_plan(plan)) == ["= 28.4 m 2 of 3 doors one mark for all trains"]
}

test "the shared mark moves every train, in this direction only" {
  // With nothing in the way, the Pair fits from 34.2 m to 60.8 m, and so does the Single.
  tab = open_plan(Plan { ..test_plan(), obstacles: [] })
  expect tab.texts(css(".shared")) == ["= 47.5 m 9 of 9 doors one mark for all trains"]
  tab.click(css(".shared"))
  marks = saved_plan(tab).train_types.map(it => (Int(it.east_mark), Int(it.west_mark)))
  expect marks == [(475, 300), (475, 50)]
  expect tab.attribute(css(".shared"), "aria-pressed") == "true"
}

test "the shared mark counts every train, and westbound it sets the westbound marks" {
  // The last doorway of both the Pair and the Mixed has to be on the platform, and so does each
  // first one. That's from -0.8 m to 25.8 m for the Pair, and from -1.1 m to 26.3 m for the Mixed.
  mixed = TrainType { ..mixed_plan().train_types[0], id: 3, west_mark: 125 }
  var plan = Plan { ..test_plan(), obstacles: [] }
  plan.train_types.push(mixed)
  plan.train_types[2].train.width = 2800

  tab = open_plan(plan)
  tab.click("Westbound")
  expect tab.texts(css(".shared")) == ["= 12.5 m 13 of 13 doors one mark for all trains"]
  expect tab.attribute(css(".shared"), "aria-pressed") == "false"
  tab.click(css(".shared"))
  marks = saved_plan(tab).train_types.map(it => (Int(it.east_mark), Int(it.west_mark)))
  expect marks == [(506, 125), (200, 125), (441, 125)]
}
