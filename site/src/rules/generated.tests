// Plans that are drawn at random from all that the page accepts, with a lean toward tight bends.
import random { Rng }
import ./clearance { Limits }
import ./edge { Edge, Point }
import ./exits { Exit }
import ./obstacles { Kind, Obstacle }
import ./plan { Plan, TrainType }
import ./train { Car, Direction, Door, Sides, Train, doors_are_apart, most_doors }

// The edge starts out wild, and is eased until it's accepted, and sometimes further.
pub fn any_edge(edit rng: Rng) -> Edge {
  var points = [Point { x: rng.between(-50_000, 50_000), y: 0 }] + List<Point>()
  span = rng.between(30_000, 90_000)
  while points[points.size - 1].x - points[0].x < span {
    x = points[points.size - 1].x + rng.between(8000, 40_000)
    points.push(Point { x, y: rng.between(-9000, 9000) })
  }

  (tilt, easing) = (rng.between(-60, 60), [1, 1, 3, 8][rng.below(4)])
  while not is_accepted(tilted(points, tilt, 1)) or not is_accepted(tilted(points, tilt, easing)) {
    for edit point in points { point.y = point.y * 9 / 10 }
  }

  Edge { points: tilted(points, tilt, easing) }
}

// Its bends are as short and as tight as they may be, so they're the easiest for a search to miss.
pub fn winding_edge(edit rng: Rng) -> Edge {
  var points = List<Point>()
  for i in 0..5 {
    points.push(Point { x: i * 8500 + rng.below(500), y: rng.between(-2000, 2000) })
  }

  while not is_accepted(points) {
    for edit point in points { point.y = point.y * 97 / 100 }
  }

  Edge { points }
}

fn is_accepted(points: [Point]) -> Bool { Edge.through(points) succeeds }

fn tilted(points: [Point], percent: Int, easing: Int) -> List<Point> {
  points.map(it => Point { x: it.x, y: it.y / easing + it.x * percent / 100 })
}

fn any_car(edit rng: Rng, id: Int) -> Car {
  (length, door_width) = (rng.between(6000, 26_000), rng.between(600, 2400))
  half_door = door_width.ceil_div(2)
  var doors = List<Door>()
  for _ in 0..rng.between(0, most_doors) {
    added = Door { at: rng.between(half_door, length - half_door), sides: Sides.all[rng.below(3)] }
    more = (doors + [added]).sorted_by(door => door.at)
    if doors_are_apart(more, door_width) { doors = more }
  }

  Car { id, length, wheelbase: rng.between(length.ceil_div(2), length), door_width, doors }
}

pub fn any_train(edit rng: Rng) -> Train {
  var cars = List<Car>()
  for id in 0..rng.between(1, 4) { cars.push(any_car(edit rng, id)) }
  Train { width: rng.between(2000, 3400), cars }
}

// The track is laid to suit the trains, or else hardly any door would open.
pub fn any_plan(edit rng: Rng) -> Plan {
  edge = any_edge(edit rng)
  span = edge.points[edge.points.size - 1].x - edge.points[0].x
  width = rng.between(2000, 3300)

  var obstacles = List<Obstacle>()
  for id in 0..rng.below(5) {
    (kind, from) = (Kind.all[rng.below(2)], rng.between(-2000, span))
    to = from + rng.between(1, 6000)
    obstacles.push(Obstacle { id, kind, from, to, setback: rng.below(2500) })
  }

  var train_types = List<TrainType>()
  for id in 0..rng.between(1, 3) {
    train = Train { ..any_train(edit rng), width: width + rng.below(100) }
    (east_mark, west_mark) = (rng.between(-60, span / 100 + 100), rng.between(-60, span / 100))
    train_types.push(TrainType { id, name: "Train {id}", train, east_mark, west_mark })
  }

  Plan {
    name: "Anywhere",
    edge,
    track_offset: width / 2 + rng.between(50, 350),
    limits: Limits {
      widest_gap: rng.between(100, 600),
      side_room: rng.below(1000),
      depth: rng.between(100, 3000),
    },
    tolerance: rng.between(0, 30),
    obstacles,
    train_types,
  }
}

// The same, with exits. Some are closed, and the longest walk is short enough to matter.
pub fn any_plan_with_exits(edit rng: Rng) -> Plan {
  var plan = any_plan(edit rng)
  span = plan.edge.points[plan.edge.points.size - 1].x - plan.edge.points[0].x
  for id in 1..=rng.between(1, 4) {
    from = rng.between(-2000, span)
    plan.exits.push(Exit { id, from, to: from + rng.between(1, 6000) })
  }

  plan.limits.least_walkway = rng.between(500, 3000)
  plan.limits.longest_walk = rng.between(5000, 40_000)
  plan
}

// The same train, with about one door in three out of use on each side.
pub fn with_doors_out_of_use(edit rng: Rng, take train: Train) -> Train {
  for direction in Direction.all {
    for id in train.platform_doors(direction) {
      train.set_out_of_use(id, direction, rng.below(3) == 0)
    }
  }

  train
}
