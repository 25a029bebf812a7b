// Adding, moving and removing the edge's points, and remeasuring the plan when point 1 changes.
import ./edge { Edge, Flaw, Point }
import ./features { placed }
import ./plan { Plan, TrainType, first_mark, platform_length }
import ./steps { step }
import ./units { Millimeters, from_meters, snap, to_meters }
import ./verdict { Mark }

// Why a point can't be added, moved or removed.
pub type Refusal = flawed(Flaw) | out_of_reach | exit_out_of_reach

pub fn Refusal.message(self) -> Text {
  match self {
    :flawed(flaw) => flaw.message
    :out_of_reach => "That would leave a pillar or a barrier more than 1,000 m from the west end."
    :exit_out_of_reach => "That would leave an exit more than 1,000 m from the west end."
  }
}

pub fn with_point_at(plan: Plan, index: Size, point: Point) -> Plan {
  claim if succeeds { stays_put(plan, result, index) }

  var points = plan.edge.points
  points[index] = point
  with_points(plan, points, index)
}

// The new point is on the edge as it stands, so the shape hardly changes.
pub fn with_point_added(plan: Plan, x: Millimeters) -> Plan {
  claim if succeeds {
    stays_put(plan, result, if plan.edge.points.all(it => x < it.x) { 0 } else { 1 })
  }

  points = plan.edge.points
  point = Point { x, y: from_meters(plan.edge.spline().at(to_meters(x)).y) }
  index = points.count(it => it.x <= x)
  with_points(plan, points[..index] + [point] + points[index..], index)
}

pub fn with_widest_span_split(plan: Plan) -> Plan {
  points = plan.edge.points
  spans = List.filled_by(points.size - 1, i => (points[i].x, points[i + 1].x))
  (west, east) = spans.max_by(((from, to)) => to - from) else panic("an edge has two points")
  with_point_added(plan, snap(to_meters(west + east) / 2.0))
}

pub fn without_point(plan: Plan, index: Size) -> Plan {
  claim if succeeds { stays_put(plan, result, index) }

  with_points(plan, plan.edge.points[..index] + plan.edge.points[index + 1..], index)
}

// The points differ from the plan's in the one at `index`. All else is measured from the west end,
// so if that has moved, its figures have to change for it to stay where it is.
fn with_points(plan: Plan, points: [Point], index: Size) -> Plan {
  claim if succeeds {
    result.edge.points == points and stays_put(plan, result, index)
  }

  // A sound edge is refused only if it would take an obstacle or an exit beyond the limit.
  claim if Edge.through(points) returns sound {
    shift = platform_length(sound) - platform_length(plan.edge)
    loses_obstacle = any it in plan.obstacles { is_too_far(it.from + shift, it.to + shift) }
    loses_exit = any it in plan.exits { is_too_far(it.from + shift, it.to + shift) }
    fails == (index == 0 and (loses_obstacle or loses_exit))
  }

  edge = Edge.through(points) catch flaw { fail Refusal.flawed(flaw) }
  if index != 0 { return Plan { ..plan, edge } }
  growth = platform_length(edge) - platform_length(plan.edge)
  obstacles = plan.obstacles.map(it => {
    it.moved_to(placed(it.from + growth, it.to - it.from) else fail Refusal.out_of_reach)
  })

  exits = plan.exits.map(it => {
    it.moved_to(placed(it.from + growth, it.to - it.from) else fail Refusal.exit_out_of_reach)
  })

  train_types = plan.train_types.map(it => TrainType {
    ..it,
    east_mark: remeasured(it.east_mark, growth),
    west_mark: remeasured(it.west_mark, growth),
  })

  Plan { ..plan, edge, obstacles, exits, train_types }
}

spec fn is_too_far(from: Int, to: Int) -> Bool { from < -1_000_000 or to > 1_000_000 }

// The last that a plan can hold, which is far past the east end of any platform.
const farthest_mark: Mark = 4500

// A half step is rounded away from zero, so that a change and its opposite cancel out.
fn remeasured(mark: Mark, growth: Int) -> Mark {
  steps = (growth + if growth < 0 { -step / 2 } else { step / 2 }) / step
  (max(mark, first_mark) + steps).clamp(first_mark, farthest_mark)
}

// After a change to the first point, everything is as far from the east end as it was. After one to
// any other, only the edge is different.
spec fn stays_put(before: Plan, after: Plan, index: Size) -> Bool {
  if index != 0 { return identical(after, Plan { ..before, edge: after.edge }) }

  (old_end, new_end) = (platform_length(before.edge), platform_length(after.edge))
  identical(after, Plan {
    ..before,
    edge: after.edge,
    obstacles: after.obstacles,
    exits: after.exits,
    train_types: after.train_types,
  })
    and after.obstacles.size == before.obstacles.size
    and after.exits.size == before.exits.size
    and after.train_types.size == before.train_types.size
    and (every i, was in before.obstacles {
      now = after.obstacles[i]
      (new_end - now.from, new_end - now.to) == (old_end - was.from, old_end - was.to)
        and (now.id, now.kind, now.setback) == (was.id, was.kind, was.setback)
    })
    and (every i, was in before.exits {
      now = after.exits[i]
      (new_end - now.from, new_end - now.to) == (old_end - was.from, old_end - was.to)
        and now.id == was.id
    })
    and every i, was in before.train_types {
      now = after.train_types[i]
      (now.id, now.name, now.train) == (was.id, was.name, was.train)
        and is_same_place(was.east_mark, old_end, now.east_mark, new_end)
        and is_same_place(was.west_mark, old_end, now.west_mark, new_end)
    }
}

// A mark is the nearest to where it was, measured from the east end. One that's more than 5 m past
// the west end counts as 5 m past it, and none is kept beyond 450 m, which is past any east end.
spec fn is_same_place(was: Mark, old_end: Int, now: Mark, new_end: Int) -> Bool {
  from_east = old_end - max(was * 100, -5000)
  (now * 100 - min(max(new_end - from_east, -5000), 450_000)).abs() <= 50
}
