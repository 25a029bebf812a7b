import ./examples { barrier, straight_edge }
import ./samples { Sample }

fn plan_on(edge: Edge) -> Plan { Plan { ..Sample.blank.plan(), edge } }

fn extent(it: Obstacle) -> (Int, Int, Int) { (it.from, it.to, it.setback) }

test "a new obstacle is kept on the platform" {
  expect extent(new_pillar(1, Place { along: 20.03, across: 2.45 }, 60_000))
    == (19_550, 20_450, 2000)
  expect extent(new_pillar(1, Place { along: 60.0, across: 0.1 }, 60_000)) == (59_100, 60_000, 0)
  expect extent(new_barrier(1, 12.0, -40.0, 60_000)) == (0, 12_000, 0)
  expect extent(new_barrier(1, 70.0, 70.0, 60_000)) == (59_800, 60_000, 0)
}

test "a new exit is 3 m long, even at an end of the platform" {
  expect [-1.0, 20.05, 59.0].map(along => new_exit(1, along, 60_000)).map(it => (it.from, it.to))
    == [(0, 3000), (18_600, 21_600), (57_000, 60_000)]
}

test "a barrier's side stops short of its other side" {
  it = barrier(10_000, 14_000)
  expect extent(dragged(it, :west_side, 9000, 700, 60_000)) == (13_800, 14_000, 0)
  expect extent(dragged(it, :east_side, 2000, 700, 60_000)) == (10_000, 16_000, 0)
  expect extent(dragged(it, :whole, -11_000, 700, 60_000)) == (0, 4000, 700)
}

test "points are added in order, and the last two can't be removed" {
  three = with_point_added(plan_on(straight_edge(60)), snap(21.02))
  expect three.edge.points.map(it => Int(it.x)) == [0, 21_000, 60_000]
  expect with_point_added(three, 25_000) fails Refusal.flawed(:crowded)
  expect without_point(three, 1).edge == straight_edge(60)
  expect without_point(plan_on(straight_edge(60)), 0) fails Refusal.flawed(:too_few)
}

test "a mark comes back after a change of the west end and its opposite, even by half a step" {
  plan = plan_on(straight_edge(120))
  moved = with_point_at(plan, 0, Point { x: each(-50, 49, 50, 151), y: 0 })
  expect with_point_at(moved, 0, Point { x: 0, y: 0 }) == plan
}

test "a mark that's been left beyond the east end keeps its distance from that end too" {
  // The Four-car's mark is at 94 m, which is 34 m past it.
  longer = with_point_at(plan_on(straight_edge(60)), 0, Point { x: -10_000, y: 0 })
  expect longer.train_types[0].east_mark == 1040
}

test "a stroke becomes an edge, whichever way it's drawn" {
  stroke = List.filled_by(71, i => Vector { x: F64(70 - i), y: F64((35 - i).abs()) / 10.0 })
  expect sketched_edge(stroke).points
    == [Point { x: 0, y: 3500 }, Point { x: 35_000, y: 0 }, Point { x: 70_000, y: 3500 }]
  expect sketched_edge(stroke[..20]) fails Flaw.too_short
}

test "a zigzag is smoothed, and a hairpin is refused" {
  zigzag = List.filled_by(5, i => Vector { x: F64(i * 35), y: F64(i % 2 * 9) })
  expect sketched_edge(zigzag).points.size == 4
  expect sketched_edge([
    Vector {},
    Vector { x: 20.0, y: 15.0 },
    Vector { x: 40.0 },
  ]) fails Flaw.too_tight
}
