const cab = Car {
  id: 1,
  length: 16_000,
  wheelbase: 11_000,
  door_width: 1400,
  doors: [Door { at: 4000 }, Door { at: 9000, sides: :left }, Door { at: 14_000 }],
}

const trailer = Car {
  id: 2,
  length: 12_000,
  wheelbase: 8000,
  door_width: 1200,
  doors: [Door { at: 3000, sides: :right }, Door { at: 10_000 }],
}

const pair = Train { width: 2800, cars: [cab, trailer] }

fn labels(train: Train, direction: Direction) -> List<Text> {
  train.platform_doors(direction).map(id => train.label(id, direction))
}

test "a reversed train has its last door first, and on the other side" {
  turned = pair.reversed()
  expect turned.cars.map(car => car.id) == [2, 1]
  expect turned.cars[0].doors == [Door { at: 2000 }, Door { at: 9000, sides: :left }]
  expect turned.cars[1].doors
    == [Door { at: 2000 }, Door { at: 7000, sides: :right }, Door { at: 12_000 }]
  expect turned.reversed() == pair
}

test "a door on one side faces the platform in one direction only" {
  expect labels(pair, :east) == ["1A", "1B", "1C", "2A"]
  expect labels(pair, :west) == ["1A", "1B", "2A", "2B"]
  expect pair.platform_doors(:east).map(id => Int(id.door)) == [0, 1, 2, 1]
  expect pair.platform_doors(:west).map(id => Int(id.door)) == [0, 2, 0, 1]
}

fn out_of_use(train: Train, direction: Direction) -> List<Text> {
  doors = train.platform_doors(direction).filter(id => train.is_out_of_use(id, direction))
  doors.map(id => train.label(id, direction))
}

test "a door is out of use on one side only, and keeps its name" {
  (direction, other, name) =
    each((Direction.east, Direction.west, "1C"), (Direction.west, Direction.east, "1B"))
  var train = pair
  train.set_out_of_use(DoorId { car: 0, door: 2 }, direction, true)
  expect out_of_use(train, direction) == [name] and out_of_use(train, other).is_empty()
  expect labels(train, direction) == labels(pair, direction)
  train.set_out_of_use(DoorId { car: 0, door: 2 }, direction, false)
  expect train == pair
}

test "a door that's out of use stays so when its train is reversed, on the other hand" {
  var train = pair
  train.set_out_of_use(DoorId { car: 0, door: 0 }, :east, true)
  train.set_out_of_use(DoorId { car: 1, door: 0 }, :west, true)
  expect out_of_use(train.reversed(), :west) == ["2C"]
  expect out_of_use(train.reversed(), :east) == ["1B"]
  expect train.reversed().reversed() == train
}

test "doors may touch, and may face each other, but may not overlap" {
  expect doors_are_apart([Door { at: 2000 }, Door { at: 3400 }], 1400)
  expect not doors_are_apart([Door { at: 2000 }, Door { at: 3399, sides: :left }], 1400)
  expect doors_are_apart([Door { at: 2000, sides: :right }, Door { at: 2000, sides: :left }], 1400)
  expect not doors_are_apart([Door { at: 9000 }, Door { at: 2000 }], 1400)
}

test "a door has to be wholly within its car" {
  expect doors_fit([Door { at: 700 }, Door { at: 15_300 }], 1400, 16_000)
  expect not doors_fit([Door { at: 699 }], 1400, 16_000)
  expect not doors_fit([Door { at: 15_301 }], 1400, 16_000)
}

// The proofs say what a reversed train is. This checks that there always is one.
test "any car that can be built can be reversed" (wanted: List<(u8, Sides)>) {
  var doors = List<Door>()
  for (decimeters, sides) in wanted.sorted_by(it => it.0) {
    more = doors + [Door { at: Int(decimeters) * 100, sides }]
    if more.size <= most_doors and doors_fit(more, 1400, 16_000) and doors_are_apart(more, 1400) {
      doors = more
    }
  }

  train = Train { width: 2800, cars: [Car { ..cab, doors }, trailer] }
  expect train.reversed().reversed() == train
}
