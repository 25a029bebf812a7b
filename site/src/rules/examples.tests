// Shapes that several files' tests use, whose answers can be worked out by hand.
import ./clearance { Limits, Site }
import ./curve { Curve }
import ./edge { Edge, Point }
import ./exits { Exit }
import ./obstacles { Obstacle }
import ./plan { Plan, TrainType }
import ./samples { Sample }
import ./seating { Track }
import ./train { Car, Door, Train }
import ./units { from_meters }

pub fn straight_edge(meters: Int) -> Edge {
  Edge { points: [Point { x: 0, y: 0 }, Point { x: meters * 1000, y: 0 }] }
}

// 110 m of a circle, whose middle runs due east. With a positive radius the center is to the north,
// so the platform is on the inside of the bend, and bulges toward the train.
pub fn circular_edge(radius: F64) -> Edge {
  points = List.filled_by(12, i => {
    angle = (F64(i) * 10.0 - 55.0) / radius
    Point { x: from_meters(radius * angle.sin()), y: from_meters(radius * (angle.cos() - 1.0)) }
  })

  Edge { points }
}

// Each car is 18 m long and 2.8 m wide, with doors 1.4 m wide at 2 m, 9 m and 15 m.
pub fn plain_train(car_count: Int) -> Train {
  doors: List<Door> = [Door { at: 2000 }, Door { at: 9000 }, Door { at: 15_000 }]
  cars = List.filled_by(car_count, id => Car {
    id,
    length: 18_000,
    wheelbase: 12_000,
    door_width: 1400,
    doors,
  })

  Train { width: 2800, cars }
}

// Its two cars have nothing in common, so it shows up any figure that's taken from the wrong car or
// the wrong side. Behind the nose, the doors on its left are at 6, 10, 16, 24 and 32 m, and those
// on its right are at 2, 6, 24 and 32 m.
pub fn mixed_train() -> Train {
  short = Car {
    id: 7,
    length: 12_000,
    wheelbase: 8000,
    door_width: 800,
    doors: [Door { at: 2000, sides: :right }, Door { at: 6000 }, Door { at: 10_000, sides: :left }],
  }

  long = Car {
    id: 3,
    length: 24_000,
    wheelbase: 18_000,
    door_width: 2400,
    doors: [Door { at: 4000, sides: :left }, Door { at: 12_000 }, Door { at: 20_000 }],
  }

  Train { width: 2800, cars: [short, long] }
}

pub fn track_along(edge: Edge) -> Track { Track { curve: Curve(edge), offset: 1.55 } }

pub fn site_with(meters: Int, obstacles: [Obstacle], exits: [Exit] = []) -> Site {
  limits = Limits { widest_gap: 200, side_room: 300, depth: 1500 }
  Site(meters * 1000, limits, obstacles, exits, false)
}

pub fn barrier(from: Int, to: Int, setback: Int = 0) -> Obstacle {
  Obstacle { id: from, kind: :barrier, from, to, setback }
}

// The train's doorways take up 5.6 m to 33.2 m behind its nose eastbound, and 1.6 m to 33.2 m
// westbound. At these marks, only car 1 is beside the platform.
pub fn half_in() -> Plan {
  mixed = TrainType { id: 1, name: "Mixed", train: mixed_train(), east_mark: 130, west_mark: 500 }
  Plan { ..Sample.blank.plan(), edge: straight_edge(60), tolerance: 12, train_types: [mixed] }
}
