// Placing and dragging pillars, barriers and exits.
import ./curve { Place }
import ./exits { Exit }
import ./obstacles { Kind, Obstacle, Setback }
import ./units { Millimeters, Stretch, snap, to_meters }

pub const least_size = 200
pub const pillar_size = 900
const exit_size = 3000

fn nearest_setback(length: Int) -> Setback { length.clamp(0, 5000) }

// It's centered on the place, as nearly as the platform allows.
pub fn new_pillar(id: Int, place: Place, platform: Millimeters) -> Obstacle {
  from = (snap(place.along) - pillar_size / 2).clamp(0, platform - pillar_size)
  setback = nearest_setback(snap(place.across - to_meters(pillar_size) / 2.0))
  Obstacle { id, kind: Kind.pillar, from, to: from + pillar_size, setback }
}

// It's centered in the same way.
pub fn new_exit(id: Int, along: F64, platform: Millimeters) -> Exit {
  from = (snap(along) - exit_size / 2).clamp(0, platform - exit_size)
  Exit { id, from, to: from + exit_size }
}

// It runs between two distances along the platform, which may be in either order.
fn stretch_between(one: F64, other: F64, platform: Millimeters) -> Stretch {
  from = snap(min(one, other)).clamp(0, platform - least_size)
  Stretch { from, to: snap(max(one, other)).clamp(from + least_size, platform) }
}

pub fn exit_between(id: Int, one: F64, other: F64, platform: Millimeters) -> Exit {
  Stretch { from, to } = stretch_between(one, other, platform)
  Exit { id, from, to }
}

pub fn new_barrier(id: Int, one: F64, other: F64, platform: Millimeters) -> Obstacle {
  Stretch { from, to } = stretch_between(one, other, platform)
  Obstacle { id, kind: Kind.barrier, from, to, setback: 0 }
}

// The stretch with this start and this length, unless that's further than a plan can reach.
pub fn placed(from: Int, size: Int) -> Stretch? {
  require size > 0
  claim never panics

  to = try from.checked_add(size)
  Stretch { from: try Millimeters.of(from), to: try Millimeters.of(to) }
}

pub type Part = whole | west_side | east_side

// A drag can't take an obstacle further off the platform, or turn it inside out.
pub fn dragged(
  it: Obstacle,
  part: Part,
  east: Millimeters,
  inward: Millimeters,
  platform: Millimeters,
) -> Obstacle {
  claim result.from >= min(it.from, 0) and result.to <= max(it.to, platform)
  claim if part == :whole { result.to - result.from == it.to - it.from }

  setback = if part == :whole { nearest_setback(it.setback + inward) } else { it.setback }
  Obstacle { ..it.moved_to(dragged_along(it.stretch(), part, east, platform)), setback }
}

pub fn dragged_along(it: Stretch, part: Part, east: Millimeters, platform: Millimeters) -> Stretch {
  claim result.from >= min(it.from, 0) and result.to <= max(it.to, platform)
  claim if part == :whole { result.to - result.from == it.to - it.from }

  (most_west, most_east) = (min(-it.from, 0), max(platform - it.to, 0))
  spare = max(it.to - it.from - least_size, 0)
  match part {
    :west_side => Stretch { ..it, from: it.from + east.clamp(most_west, spare) }
    :east_side => Stretch { ..it, to: it.to + east.clamp(-spare, most_east) }
    :whole => {
      shift = east.clamp(most_west, most_east)
      Stretch { from: it.from + shift, to: it.to + shift }
    }
  }
}
