// Plans to start from. The stations and their trains are made up.
import ./clearance { Limits }
import ./edge { Edge, Point }
import ./exits { Exit }
import ./obstacles { Obstacle }
import ./plan { Plan, TrainType }
import ./train { Car, Door, Train }

pub table Sample | title: Str {
  foundry        | "Foundry Street, an S-bend"
  crescent       | "The Crescent, one long bend"
  blank          | "A bare, straight platform"
}

pub fn Sample.plan(self) -> Plan {
  match self {
    :foundry => foundry_street()
    :crescent => the_crescent()
    :blank => bare_platform()
  }
}

const usual_limits = Limits { widest_gap: 215, side_room: 300, depth: 1500 }

// Its marks are still where they were before the works, so there's something to improve.
fn foundry_street() -> Plan {
  Plan {
    name: "Foundry Street",
    edge: edge_through([(0, 0), (38_000, 5600), (76_000, 5200), (114_000, 1800), (152_000, 3400)]),
    track_offset: 1550,
    limits: usual_limits,
    tolerance: 5,
    obstacles: [
      barrier(1, 84_000, 95_000, setback: 600),
      barrier(2, 131_000, 136_000, setback: 0),
      pillar(3, 22_000, setback: 900),
      pillar(4, 44_000, setback: 900),
      pillar(5, 66_000, setback: 900),
      pillar(6, 110_000, setback: 2200),
    ],
    exits: [Exit { id: 1, from: 28_000, to: 31_000 }, Exit { id: 2, from: 118_000, to: 121_000 }],
    train_types: [
      TrainType { id: 1, name: "Eight-car", train: main_line(8), east_mark: 1450, west_mark: 80 },
      TrainType { id: 2, name: "Six-car", train: main_line(6), east_mark: 1300, west_mark: 230 },
      TrainType { id: 3, name: "Shuttle", train: shuttle(), east_mark: 1000, west_mark: 530 },
    ],
  }
}

fn the_crescent() -> Plan {
  Plan {
    name: "The Crescent",
    edge: edge_through([(0, 9500), (60_000, 0), (120_000, 9500)]),
    track_offset: 1550,
    limits: Limits { ..usual_limits, widest_gap: 240 },
    tolerance: 8,
    obstacles: [
      barrier(1, 0, 14_000, setback: 0),
      barrier(2, 70_000, 77_000, setback: 1000),
      pillar(3, 36_000, setback: 1100),
      pillar(4, 96_000, setback: 1100),
    ],
    train_types: [
      TrainType { id: 1, name: "Six-car", train: main_line(6), east_mark: 1120, west_mark: 100 },
      TrainType { id: 2, name: "Shuttle", train: shuttle(), east_mark: 850, west_mark: 370 },
    ],
  }
}

fn bare_platform() -> Plan {
  Plan {
    name: "New platform",
    edge: edge_through([(0, 0), (60_000, 0), (120_000, 0)]),
    track_offset: 1550,
    limits: usual_limits,
    tolerance: 5,
    obstacles: [],
    train_types: [
      TrainType { id: 1, name: "Four-car", train: main_line(4), east_mark: 940, west_mark: 260 },
    ],
  }
}

fn edge_through(points: [(Int, Int)]) -> Edge {
  Edge { points: points.map(((x, y)) => Point { x, y }) }
}

fn barrier(id: Int, from: Int, to: Int, setback: Int) -> Obstacle {
  Obstacle { id, kind: :barrier, from, to, setback }
}

fn pillar(id: Int, middle: Int, setback: Int) -> Obstacle {
  Obstacle { id, kind: :pillar, from: middle - 450, to: middle + 450, setback }
}

pub fn main_line(car_count: Int) -> Train {
  doors = [2800, 8500, 14_200].map(at => Door { at })
  cars = List.filled_by(car_count, id => {
    Car { id, length: 17_000, wheelbase: 11_800, door_width: 1400, doors }
  })

  Train { width: 2800, cars }
}

// No two of its cars are alike, and one door is on the left only, so reversing it makes a
// difference.
fn shuttle() -> Train {
  cab = [Door { at: 5000 }, Door { at: 10_000 }, Door { at: 15_500 }]
  trailer = [Door { at: 3000 }, Door { at: 9500, sides: :left }]
  coach = [Door { at: 2500 }, Door { at: 7500 }, Door { at: 12_500 }]
  Train {
    width: 2800,
    cars: [
      Car { id: 0, length: 18_000, wheelbase: 12_400, door_width: 1400, doors: cab },
      Car { id: 1, length: 12_500, wheelbase: 8600, door_width: 1600, doors: trailer },
      Car { id: 2, length: 15_000, wheelbase: 10_400, door_width: 1300, doors: coach },
    ],
  }
}
