// Plans for page tests. Most are simple enough that their answers can be worked out by hand.
import ./rules/clearance { Limits }
import ./rules/examples { barrier, mixed_train, plain_train, straight_edge }
import ./rules/edge { Edge, Point }
import ./rules/exits { Exit }
import ./rules/obstacles { Obstacle }
import ./rules/plan { Plan, TrainType, most_exits, most_obstacles, most_train_types }
import ./rules/train { Car, Door, Train, most_cars, most_doors }

// The platform is straight and 60 m long, and every gap is 150 mm. With their side room, the
// barrier rules out 29.7 m to 34.3 m, and the pillar 49.7 m to 51.3 m. The Pair's doors are 2, 9,
// 15, 20, 27 and 33 m behind its nose, and each reaches 0.7 m either way, or 1.2 m with the
// tolerance.
pub fn test_plan() -> Plan {
  Plan {
    name: "Test Road",
    edge: straight_edge(60),
    track_offset: 1550,
    limits: Limits { widest_gap: 200, side_room: 300, depth: 1500 },
    tolerance: 5,
    obstacles: [
      Obstacle { ..barrier(30_000, 34_000), id: 1 },
      Obstacle { id: 2, kind: :pillar, from: 50_000, to: 51_000, setback: 1000 },
    ],
    train_types: [
      TrainType { id: 1, name: "Pair", train: plain_train(2), east_mark: 506, west_mark: 300 },
      TrainType { id: 2, name: "Single", train: plain_train(1), east_mark: 200, west_mark: 50 },
    ],
  }
}

// The same, with Exit 1 at 10 to 13 m and any others that are given. The Pair's doors are centered
// at 48.6, 41.6, 35.6, 30.6, 23.6 and 17.6 m, so only the last two are on Exit 1's side of the
// barrier.
pub fn exit_plan(others: [Exit] = []) -> Plan {
  Plan { ..test_plan(), exits: [Exit { id: 1, from: 10_000, to: 13_000 }] + others }
}

// The same platform, with a train whose doors differ from car to car and from side to side. The
// track is further out and the train is wider to match, so the gaps are still 150 mm.
//
// Eastbound, its doors are at 38.1, 34.1, 28.1, 20.1 and 12.1 m. Westbound, they're at 28, 32, 50
// and 58 m. With the tolerance, car 1's reach 0.9 m either way, and car 2's reach 1.7 m.
pub fn mixed_plan() -> Plan {
  train = Train { ..mixed_train(), width: 3200 }
  Plan {
    ..test_plan(),
    track_offset: 1750,
    train_types: [TrainType { id: 1, name: "Mixed", train, east_mark: 441, west_mark: 260 }],
  }
}

// As much as a plan may hold, on a long platform that winds as tightly as it may. Every train would
// strike, by 111 mm, so no door ever opens.
pub fn largest_plan() -> Plan {
  doors = List.filled_by(most_doors, i => Door { at: 1500 + i * 3200 })
  cars = List.filled_by(most_cars, id => Car {
    id,
    length: 26_000,
    wheelbase: 13_000,
    door_width: 600,
    doors,
  })

  Plan {
    ..test_plan(),
    edge: Edge { points: List.filled_by(11, i => Point { x: i * 25_000, y: i % 2 * 1500 }) },
    tolerance: 30,
    obstacles: List.filled_by(
      most_obstacles,
      i => barrier(i * 4000, i * 4000 + 300, setback: i * 80),
    ),
    exits: List.filled_by(most_exits, i => Exit {
      id: i + 1,
      from: i * 24_000 + 500,
      to: i * 24_000 + 3500,
    }),
    train_types: List.filled_by(most_train_types, id => TrainType {
      id,
      name: "The very long train, number {id + 1}",
      train: Train { width: 2000, cars },
      east_mark: 2500,
      west_mark: 0,
    }),
  }
}

// The same, with the track far enough out for the trains to run, and with room for doors to open.
pub fn largest_running_plan() -> Plan {
  var plan = Plan { ..largest_plan(), track_offset: 1700 }
  plan.limits.widest_gap = 600
  plan
}
