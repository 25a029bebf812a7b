// Trains, their cars and their doors, and what it means to turn one round.
import json { Json }
import ./units { Millimeters }

pub const most_cars = 12
pub const most_doors = 8

pub type CarLength = Int where 6000 <= it <= 26_000
pub type CarWidth = Int where 2000 <= it <= 3400
pub type DoorWidth = Int where 600 <= it <= 2400

// Left and right are as the driver sees them, facing the way that the train is going.
pub type Sides = both | left | right

// `at` is the distance from the front of the car to the middle of the door. One that's on both
// sides is two doors across the car from each other, and either can be out of use by itself.
pub data Door {
  at: Millimeters,
  sides: Sides = :both,
  is_left_out_of_use: Bool = false,
  is_right_out_of_use: Bool = false,
}
  where not (is_left_out_of_use and sides == :right)
    and not (is_right_out_of_use and sides == :left)

// A car rests on two bogies, which are `wheelbase` apart and equally far from its ends.
pub data Car {
  key id: Int,
  length: CarLength,
  wheelbase: Millimeters,
  door_width: DoorWidth,
  doors: List<Door>,
}
  where wheelbase_fits(wheelbase, length)
    and doors.size <= most_doors
    and doors_fit(doors, door_width, length)
    and doors_are_apart(doors, door_width)

// The cars are in order from the front, and so are each car's doors.
pub data Train { width: CarWidth, cars: List<Car> }
  where 1 <= cars.size <= most_cars and Set.of(cars.map(car => car.id)).size == cars.size

pub Train is Json

pub fn wheelbase_fits(wheelbase: Millimeters, length: CarLength) -> Bool {
  length <= 2 * wheelbase and wheelbase <= length
}

pub fn doors_fit(doors: [Door], width: DoorWidth, length: CarLength) -> Bool {
  doors.all(door => width <= 2 * door.at and 2 * door.at + width <= 2 * length)
}

// The doors are in order, and no two on the same side overlap.
pub fn doors_are_apart(doors: [Door], width: DoorWidth) -> Bool {
  for later in 0..doors.size {
    for earlier in 0..later {
      if not are_apart(doors[earlier], doors[later], width) { return false }
    }
  }

  true
}

fn are_apart(front: Door, back: Door, width: DoorWidth) -> Bool {
  is_shared = front.sides == :both or back.sides == :both or front.sides == back.sides
  back.at - front.at >= if is_shared { width } else { 0 }
}

table opposite(sides: Sides) -> Sides {
  :both  => :both
  :left  => :right
  :right => :left
}

pub fn Car.reversed(self) -> Car {
  doors = @doors.reversed().map(door => Door {
    at: @length - door.at,
    sides: opposite(door.sides),
    is_left_out_of_use: door.is_right_out_of_use,
    is_right_out_of_use: door.is_left_out_of_use,
  })

  Car { ..self, doors }
}

// The same train, turned end for end.
pub fn Train.reversed(self) -> Train {
  claim never panics
  claim result.width == @width and result.cars.size == @cars.size
  claim every i in 0..@cars.size { is_turned(result.cars[i], @cars[@cars.size - 1 - i]) }

  Train { ..self, cars: @cars.reversed().map(car => car.reversed()) }
}

// It's the same car with its doors in the opposite order. Each door is as far from the front as it
// was from the back, and is on the other hand. The same doors are out of use.
spec fn is_turned(turned: Car, car: Car) -> Bool {
  (turned.id, turned.length, turned.wheelbase) == (car.id, car.length, car.wheelbase)
    and turned.door_width == car.door_width
    and turned.doors.size == car.doors.size
    and every i in 0..car.doors.size {
      (now, was) = (turned.doors[i], car.doors[car.doors.size - 1 - i])
      now.at + was.at == car.length
        and (now.sides == :left) == (was.sides == :right)
        and (now.sides == :right) == (was.sides == :left)
        and now.is_left_out_of_use == was.is_right_out_of_use
        and now.is_right_out_of_use == was.is_left_out_of_use
    }
}

pub proof fn reversing_twice_changes_nothing(train: Train) {
  claim if train.reversed() returns turned {
    if turned.reversed() returns back { back == train }
  }
}

pub fn Car.has_door_out_of_use(self) -> Bool {
  @doors.any(door => door.is_left_out_of_use or door.is_right_out_of_use)
}

pub fn Car.with_every_door_in_use(self) -> Car {
  claim result.is_built_like(self) and not result.has_door_out_of_use()

  Car { ..self, doors: @doors.map(door => Door { at: door.at, sides: door.sides }) }
}

pub fn Train.length(self) -> Int { @cars.sum(car => Int(car.length)) }

// The platform is north of the track, so it's on an eastbound driver's left.
pub table Direction | label: Str  | sign: Int | platform_side: Sides {
  east              | "Eastbound" | 1         | :left
  west              | "Westbound" | -1        | :right
}

// A door's place in its train. Both numbers count from 0 at the front.
pub data DoorId { car: Size, door: Size }

fn Door.faces_platform(self, direction: Direction) -> Bool {
  @sides == :both or @sides == direction.platform_side
}

// This is about the side that faces the platform, and not the door across the car from it.
pub fn Train.is_out_of_use(self, id: DoorId, direction: Direction) -> Bool {
  require id.car < @cars.size and id.door < @cars[id.car].doors.size

  // A door that isn't there can't be out of use, so every one that is has a box to clear.
  claim if result { @faces_platform(id, direction) }

  door = @cars[id.car].doors[id.door]
  if direction.platform_side == :left { door.is_left_out_of_use } else { door.is_right_out_of_use }
}

pub fn Train.set_out_of_use(edit self, id: DoorId, direction: Direction, is_out: Bool) {
  require id.car < @cars.size and id.door < @cars[id.car].doors.size
  require @cars[id.car].doors[id.door].faces_platform(direction)
  claim never panics
  claim @is_built_like(old self)
  claim every other: DoorId {
    every way: Direction {
      if @has_door(other) {
        @is_out_of_use(other, way)
          == if other == id and way == direction {
            is_out
          } else {
            (old self).is_out_of_use(other, way)
          }
      }
    }
  }

  edit door = @cars[id.car].doors[id.door]
  if direction.platform_side == :left {
    door.is_left_out_of_use = is_out
  } else {
    door.is_right_out_of_use = is_out
  }
}

// They differ in nothing but which doors are out of use.
pub spec fn Train.is_built_like(self, other: Train) -> Bool {
  @width == other.width
    and @cars.size == other.cars.size
    and every i, car in @cars { car.is_built_like(other.cars[i]) }
}

pub spec fn Car.is_built_like(self, other: Car) -> Bool {
  (@id, @length, @wheelbase, @door_width)
      == (other.id, other.length, other.wheelbase, other.door_width)
    and @doors.size == other.doors.size
    and every i, door in @doors {
      door.at == other.doors[i].at and door.sides == other.doors[i].sides
    }
}

// Whichever doors are out of use, the same ones face the platform, and under the same names.
pub proof fn doors_keep_their_names(train: Train, other: Train, direction: Direction) {
  require train.is_built_like(other)
  claim train.platform_doors(direction) == other.platform_doors(direction)
  claim every id in train.platform_doors(direction) {
    train.door_name(id, direction) == other.door_name(id, direction)
  }
}

// The third car's first door is "3A". The letters skip any door that's only on the far side, since
// someone on the platform can't see it to count it.
pub fn Train.label(self, id: DoorId, direction: Direction) -> Text {
  require id.car < @cars.size and id.door < @cars[id.car].doors.size
  claim never panics
  claim result == @door_name(id, direction)

  ahead = @cars[id.car].doors[..id.door].count(door => door.faces_platform(direction))
  "{id.car + 1}{"ABCDEFGH"[ahead..ahead + 1]}"
}

// What someone on the platform would call a door: its car's number, and then A if they pass no
// other door of that car on the way from its front, B if they pass one, and so on.
pub spec fn Train.door_name(self, id: DoorId, direction: Direction) -> [u8] {
  require @has_door(id)

  passed = @cars[id.car].doors[..id.door].count(door => door.sides != far_side(direction))
  signed_decimal(id.car + 1) + [u8(65 + passed)]
}

// A driver goes by a door's name, so it has to pick out just one door on the platform's side.
pub proof fn no_two_doors_share_a_name(
  train: Train,
  direction: Direction,
  one: DoorId,
  other: DoorId,
) {
  require train.faces_platform(one, direction) and train.faces_platform(other, direction)
  claim (train.door_name(one, direction) == train.door_name(other, direction)) == (one == other)
}

pub fn Train.labels(self, ids: [DoorId], direction: Direction) -> List<Text> {
  proved require every id in ids { @has_door(id) }
  claim never panics
  claim result.size == ids.size and every i, id in ids { result[i] == @label(id, direction) }

  ids.map(id => @label(id, direction))
}

pub fn list_names(names: [Text]) -> Text {
  if names.is_empty() { "None" } else { names.join(", ") }
}

pub spec fn Train.has_door(self, id: DoorId) -> Bool {
  id.car < @cars.size and id.door < @cars[id.car].doors.size
}

// Whether the train has such a door, and it faces the platform.
pub spec fn Train.faces_platform(self, id: DoorId, direction: Direction) -> Bool {
  @has_door(id) and @cars[id.car].doors[id.door].sides != far_side(direction)
}

spec fn far_side(direction: Direction) -> Sides {
  if direction == :east { :right } else { :left }
}

spec fn is_ahead(a: DoorId, b: DoorId) -> Bool {
  a.car < b.car or (a.car == b.car and a.door < b.door)
}

// They run from the front of the train to the back, so none is there twice.
pub spec fn are_in_order(ids: [DoorId]) -> Bool {
  every later in 0..ids.size {
    every earlier in 0..later { is_ahead(ids[earlier], ids[later]) }
  }
}

pub fn Train.platform_doors(self, direction: Direction) -> List<DoorId> {
  claim every id: DoorId { result.has(id) == @faces_platform(id, direction) }
  claim are_in_order(result)

  var ids = List<DoorId>()
  for car_index, car in @cars {
    for door_index, door in car.doors {
      invariant every id: DoorId {
        is_done = is_ahead(id, DoorId { car: car_index, door: door_index })
        ids.has(id) == (is_done and @faces_platform(id, direction))
      }

      if door.faces_platform(direction) { ids.push(DoorId { car: car_index, door: door_index }) }
    }
  }

  ids
}
