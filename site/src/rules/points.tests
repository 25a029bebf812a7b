import ./examples { straight_edge }
import ./samples { Sample }

fn plan_on(edge: Edge) -> Plan { Plan { ..Sample.blank.plan(), edge } }

test "points are added in order, and the last two can't be removed" {
  three = with_point_added(plan_on(straight_edge(60)), snap(21.02))
  expect three.edge.points.map(it => Int(it.x)) == [0, 21_000, 60_000]
  expect with_point_added(three, 25_000) fails Refusal.flawed(:crowded)
  expect without_point(three, 1).edge == straight_edge(60)
  expect without_point(plan_on(straight_edge(60)), 0) fails Refusal.flawed(:too_few)
}

test "a mark comes back after a change of the west end and its opposite, even by half a step" {
  plan = plan_on(straight_edge(120))
  moved = with_point_at(plan, 0, Point { x: each(-50, 49, 50, 151), y: 0 })
  expect with_point_at(moved, 0, Point { x: 0, y: 0 }) == plan
}

test "a mark that's been left beyond the east end keeps its distance from that end too" {
  // The Four-car's mark is at 94 m, which is 34 m past it.
  longer = with_point_at(plan_on(straight_edge(60)), 0, Point { x: -10_000, y: 0 })
  expect longer.train_types[0].east_mark == 1040
}
