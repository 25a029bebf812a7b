// The changes that are made by drawing on the plan.
import ./curve { Place }
import ./edge { Edge, Flaw, Point }
import ./exits { Exit }
import ./obstacles { Kind, Obstacle, Setback }
import ./plan { Plan, TrainType, first_mark, platform_length }
import ./survey { step }
import ./units { Millimeters, Stretch, from_meters, to_meters }
import ./vector { Vector }
import ./verdict { Mark }

pub const least_size = 200
pub const pillar_size = 900
const exit_size = 3000

// A pointer is no more exact than this, and round numbers are easier to read back.
pub fn snap(meters: F64) -> Millimeters { from_meters((meters * 10.0).round() / 10.0) }

pub fn unused_id(ids: [Int]) -> Int {
  claim not ids.has(result)

  var id = 1
  while ids.has(id) { id += 1 }
  id
}

fn nearest_setback(length: Int) -> Setback { length.clamp(0, 5000) }

// It's centered on the place, as nearly as the platform allows.
pub fn new_pillar(id: Int, place: Place, platform: Millimeters) -> Obstacle {
  from = (snap(place.along) - pillar_size / 2).clamp(0, platform - pillar_size)
  setback = nearest_setback(snap(place.across - to_meters(pillar_size) / 2.0))
  Obstacle { id, kind: Kind.pillar, from, to: from + pillar_size, setback }
}

// It's centered in the same way.
pub fn new_exit(id: Int, along: F64, platform: Millimeters) -> Exit {
  from = (snap(along) - exit_size / 2).clamp(0, platform - exit_size)
  Exit { id, from, to: from + exit_size }
}

// It runs between two distances along the platform, which may be in either order.
fn stretch_between(one: F64, other: F64, platform: Millimeters) -> Stretch {
  from = snap(min(one, other)).clamp(0, platform - least_size)
  Stretch { from, to: snap(max(one, other)).clamp(from + least_size, platform) }
}

pub fn exit_between(id: Int, one: F64, other: F64, platform: Millimeters) -> Exit {
  Stretch { from, to } = stretch_between(one, other, platform)
  Exit { id, from, to }
}

pub fn new_barrier(id: Int, one: F64, other: F64, platform: Millimeters) -> Obstacle {
  Stretch { from, to } = stretch_between(one, other, platform)
  Obstacle { id, kind: Kind.barrier, from, to, setback: 0 }
}

// The stretch with this start and this length, unless that's further than a plan can reach.
pub fn placed(from: Int, size: Int) -> Stretch? {
  require size > 0
  claim never panics

  to = try from.checked_add(size)
  Stretch { from: try Millimeters.of(from), to: try Millimeters.of(to) }
}

pub type Part = whole | west_side | east_side

// A drag can't take an obstacle further off the platform, or turn it inside out.
pub fn dragged(
  it: Obstacle,
  part: Part,
  east: Millimeters,
  inward: Millimeters,
  platform: Millimeters,
) -> Obstacle {
  claim result.from >= min(it.from, 0) and result.to <= max(it.to, platform)
  claim if part == :whole { result.to - result.from == it.to - it.from }

  setback = if part == :whole { nearest_setback(it.setback + inward) } else { it.setback }
  Obstacle { ..it.moved_to(dragged_along(it.stretch(), part, east, platform)), setback }
}

pub fn dragged_along(it: Stretch, part: Part, east: Millimeters, platform: Millimeters) -> Stretch {
  claim result.from >= min(it.from, 0) and result.to <= max(it.to, platform)
  claim if part == :whole { result.to - result.from == it.to - it.from }

  (most_west, most_east) = (min(-it.from, 0), max(platform - it.to, 0))
  spare = max(it.to - it.from - least_size, 0)
  match part {
    :west_side => Stretch { ..it, from: it.from + east.clamp(most_west, spare) }
    :east_side => Stretch { ..it, to: it.to + east.clamp(-spare, most_east) }
    :whole => {
      shift = east.clamp(most_west, most_east)
      Stretch { from: it.from + shift, to: it.to + shift }
    }
  }
}

pub fn snapped_point(at: Vector) -> Point { Point { x: snap(at.x), y: snap(at.y) } }

// Why a point can't be added, moved or removed.
pub type Refusal = flawed(Flaw) | out_of_reach | exit_out_of_reach

pub fn Refusal.message(self) -> Text {
  match self {
    :flawed(flaw) => flaw.message
    :out_of_reach => "That would leave a pillar or a barrier more than 1,000 m from the west end."
    :exit_out_of_reach => "That would leave an exit more than 1,000 m from the west end."
  }
}

pub fn with_point_at(plan: Plan, index: Size, point: Point) -> Plan {
  claim if succeeds { stays_put(plan, result, index) }

  var points = plan.edge.points
  points[index] = point
  with_points(plan, points, index)
}

// The new point is on the edge as it stands, so the shape hardly changes.
pub fn with_point_added(plan: Plan, x: Millimeters) -> Plan {
  claim if succeeds {
    stays_put(plan, result, if plan.edge.points.all(it => x < it.x) { 0 } else { 1 })
  }

  points = plan.edge.points
  point = Point { x, y: from_meters(plan.edge.spline().at(to_meters(x)).y) }
  index = points.count(it => it.x <= x)
  with_points(plan, points[..index] + [point] + points[index..], index)
}

pub fn with_widest_span_split(plan: Plan) -> Plan {
  points = plan.edge.points
  spans = List.filled_by(points.size - 1, i => (points[i].x, points[i + 1].x))
  (west, east) = spans.max_by(((from, to)) => to - from) else panic("an edge has two points")
  with_point_added(plan, snap(to_meters(west + east) / 2.0))
}

pub fn without_point(plan: Plan, index: Size) -> Plan {
  claim if succeeds { stays_put(plan, result, index) }

  with_points(plan, plan.edge.points[..index] + plan.edge.points[index + 1..], index)
}

// The points differ from the plan's in the one at `index`. All else is measured from the west end,
// so if that has moved, its figures have to change for it to stay where it is.
fn with_points(plan: Plan, points: [Point], index: Size) -> Plan {
  claim if succeeds {
    result.edge.points == points and stays_put(plan, result, index)
  }

  // A sound edge is refused only if it would take an obstacle or an exit beyond the limit.
  claim if Edge.through(points) returns sound {
    shift = platform_length(sound) - platform_length(plan.edge)
    loses_obstacle = any it in plan.obstacles { is_too_far(it.from + shift, it.to + shift) }
    loses_exit = any it in plan.exits { is_too_far(it.from + shift, it.to + shift) }
    fails == (index == 0 and (loses_obstacle or loses_exit))
  }

  edge = Edge.through(points) catch flaw { fail Refusal.flawed(flaw) }
  if index != 0 { return Plan { ..plan, edge } }
  growth = platform_length(edge) - platform_length(plan.edge)
  obstacles = plan.obstacles.map(it => {
    it.moved_to(placed(it.from + growth, it.to - it.from) else fail Refusal.out_of_reach)
  })

  exits = plan.exits.map(it => {
    it.moved_to(placed(it.from + growth, it.to - it.from) else fail Refusal.exit_out_of_reach)
  })

  train_types = plan.train_types.map(it => TrainType {
    ..it,
    east_mark: remeasured(it.east_mark, growth),
    west_mark: remeasured(it.west_mark, growth),
  })

  Plan { ..plan, edge, obstacles, exits, train_types }
}

spec fn is_too_far(from: Int, to: Int) -> Bool { from < -1_000_000 or to > 1_000_000 }

// The last that a plan can hold, which is far past the east end of any platform.
const farthest_mark: Mark = 4500

// A half step is rounded away from zero, so that a change and its opposite cancel out.
fn remeasured(mark: Mark, growth: Int) -> Mark {
  steps = (growth + if growth < 0 { -step / 2 } else { step / 2 }) / step
  (max(mark, first_mark) + steps).clamp(first_mark, farthest_mark)
}

// After a change to the first point, everything is as far from the east end as it was. After one to
// any other, only the edge is different.
spec fn stays_put(before: Plan, after: Plan, index: Size) -> Bool {
  if index != 0 { return identical(after, Plan { ..before, edge: after.edge }) }

  (old_end, new_end) = (platform_length(before.edge), platform_length(after.edge))
  identical(after, Plan {
    ..before,
    edge: after.edge,
    obstacles: after.obstacles,
    exits: after.exits,
    train_types: after.train_types,
  })
    and after.obstacles.size == before.obstacles.size
    and after.exits.size == before.exits.size
    and after.train_types.size == before.train_types.size
    and (every i, was in before.obstacles {
      now = after.obstacles[i]
      (new_end - now.from, new_end - now.to) == (old_end - was.from, old_end - was.to)
        and (now.id, now.kind, now.setback) == (was.id, was.kind, was.setback)
    })
    and (every i, was in before.exits {
      now = after.exits[i]
      (new_end - now.from, new_end - now.to) == (old_end - was.from, old_end - was.to)
        and now.id == was.id
    })
    and every i, was in before.train_types {
      now = after.train_types[i]
      (now.id, now.name, now.train) == (was.id, was.name, was.train)
        and is_same_place(was.east_mark, old_end, now.east_mark, new_end)
        and is_same_place(was.west_mark, old_end, now.west_mark, new_end)
    }
}

// A mark is the nearest to where it was, measured from the east end. One that's more than 5 m past
// the west end counts as 5 m past it, and none is kept beyond 450 m, which is past any east end.
spec fn is_same_place(was: Mark, old_end: Int, now: Mark, new_end: Int) -> Bool {
  from_east = old_end - max(was * 100, -5000)
  (now * 100 - min(max(new_end - from_east, -5000), 450_000)).abs() <= 50
}

// The edge that follows a freehand stroke. If that's too shaky for a train, fewer points are used,
// which smooths it. It's never flattened to a straight line, since that isn't what was drawn.
pub fn sketched_edge(stroke: [Vector]) -> Edge {
  require not stroke.is_empty()

  path = stroke.sorted_by(point => from_meters(point.x))
  (west, east) = (path[0].x, path[path.size - 1].x)
  if east - west < to_meters(edge.least_span) { fail Flaw.too_short }

  var pieces = ((east - west) / 35.0).round().to_int_clamped(2, 7)
  loop {
    points = List.filled_by(pieces + 1, i => {
      snapped_point(point_on(path, west + (east - west) * F64(i) / F64(pieces)))
    })

    return Edge.through(points) catch flaw {
      if pieces == 2 { fail flaw }
      pieces -= 1
      continue
    }
  }
}

fn point_on(path: [Vector], x: F64) -> Vector {
  next = path.partition_point(point => point.x < x).clamp(1, path.size - 1)
  (before, after) = (path[next - 1], path[next])
  if after.x - before.x < 0.001 { return after }
  before + (after - before) * ((x - before.x) / (after.x - before.x))
}
