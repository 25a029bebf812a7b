// A feature is a pillar, a barrier or an exit. All three are placed, dragged and removed alike.
import ./curve { Place }
import ./exits { Exit }
import ./obstacles { Kind, Obstacle, Setback }
import ./plan { Plan, unused_id }
import ./units { Millimeters, Stretch, snap, to_meters }

pub type FeatureKind = pillar | barrier | exit
pub type Feature = obstacle(Obstacle) | exit(Exit)

// Pillars and barriers share one run of numbers, and exits have another.
pub type FeatureId = obstacle(Int) | exit(Int)

pub const least_size = 200

// How long each is when it's new.
const pillar_size = 900
const barrier_size = 5000
const exit_size = 3000

pub fn Feature.id(self) -> FeatureId {
  match self {
    :obstacle(it) => :obstacle(it.id)
    :exit(it) => :exit(it.id)
  }
}

pub fn Feature.name(self) -> Text {
  match self {
    :obstacle(it) => it.name()
    :exit(it) => it.name()
  }
}

pub fn Feature.stretch(self) -> Stretch {
  match self {
    :obstacle(it) => it.stretch()
    :exit(it) => it.stretch()
  }
}

pub fn Feature.moved_to(self, next: Stretch) -> Feature {
  match self {
    :obstacle(it) => :obstacle(it.moved_to(next))
    :exit(it) => :exit(it.moved_to(next))
  }
}

fn features_of(plan: Plan) -> List<Feature> {
  plan.obstacles.map(it => Feature.obstacle(it)) + plan.exits.map(it => Feature.exit(it))
}

fn change_features(edit plan: Plan, make_change: fn(edit List<Feature>)) {
  var all = features_of(plan)
  make_change(edit all)
  plan.obstacles = all.filter_map(it => if it is :obstacle(obstacle) { obstacle } else { none })
  plan.exits = all.filter_map(it => if it is :exit(exit) { exit } else { none })
}

pub fn find(plan: Plan, id: FeatureId) -> Feature? {
  features_of(plan).first_where(it => it.id() == id)
}

pub fn add(edit plan: Plan, added: Feature) { change_features(edit plan, all => all.push(added)) }

// It takes the place of the one with its id.
pub fn update(edit plan: Plan, next: Feature) {
  change_features(
    edit plan,
    all => for edit it in all {
      if it.id() == next.id() { it = next }
    },
  )
}

pub fn remove(edit plan: Plan, id: FeatureId) {
  change_features(edit plan, all => all.retain(it => it.id() != id))
}

// The one that a click at this place would add to the plan.
pub fn new_at(plan: Plan, kind: FeatureKind, place: Place, platform: Millimeters) -> Feature {
  (id, reach) = (next_number(plan, kind), to_meters(barrier_size) / 2.0)
  match kind {
    :pillar => :obstacle(new_pillar(id, place, platform))
    :barrier => :obstacle(new_barrier(id, place.along - reach, place.along + reach, platform))
    :exit => :exit(new_exit(id, place.along, platform))
  }
}

// The one that a drag would add. A pillar has only one size, so it goes where the drag ends.
pub fn new_between(
  plan: Plan,
  kind: FeatureKind,
  from: Place,
  to: Place,
  platform: Millimeters,
) -> Feature {
  id = next_number(plan, kind)
  match kind {
    :pillar => :obstacle(new_pillar(id, to, platform))
    :barrier => :obstacle(new_barrier(id, from.along, to.along, platform))
    :exit => :exit(exit_between(id, from.along, to.along, platform))
  }
}

fn next_number(plan: Plan, kind: FeatureKind) -> Int {
  unused_id(
    if kind == :exit { plan.exits.map(it => it.id) } else { plan.obstacles.map(it => it.id) }
  )
}

fn nearest_setback(length: Int) -> Setback { length.clamp(0, 5000) }

// It's centered on the place, as nearly as the platform allows.
fn new_pillar(id: Int, place: Place, platform: Millimeters) -> Obstacle {
  from = (snap(place.along) - pillar_size / 2).clamp(0, platform - pillar_size)
  setback = nearest_setback(snap(place.across - to_meters(pillar_size) / 2.0))
  Obstacle { id, kind: Kind.pillar, from, to: from + pillar_size, setback }
}

// It's centered in the same way.
fn new_exit(id: Int, along: F64, platform: Millimeters) -> Exit {
  from = (snap(along) - exit_size / 2).clamp(0, platform - exit_size)
  Exit { id, from, to: from + exit_size }
}

// It runs between two distances along the platform, which may be in either order.
fn stretch_between(one: F64, other: F64, platform: Millimeters) -> Stretch {
  from = snap(min(one, other)).clamp(0, platform - least_size)
  Stretch { from, to: snap(max(one, other)).clamp(from + least_size, platform) }
}

fn exit_between(id: Int, one: F64, other: F64, platform: Millimeters) -> Exit {
  Stretch { from, to } = stretch_between(one, other, platform)
  Exit { id, from, to }
}

fn new_barrier(id: Int, one: F64, other: F64, platform: Millimeters) -> Obstacle {
  Stretch { from, to } = stretch_between(one, other, platform)
  Obstacle { id, kind: Kind.barrier, from, to, setback: 0 }
}

// The stretch with this start and this length, unless that's further than a plan can reach.
pub fn placed(from: Int, size: Int) -> Stretch? {
  require size > 0
  claim never panics

  to = try from.checked_add(size)
  Stretch { from: try Millimeters.of(from), to: try Millimeters.of(to) }
}

pub type Part = whole | west_side | east_side

// An exit stays in the back wall, however far inward it's dragged.
pub fn Feature.dragged(
  self,
  part: Part,
  east: Millimeters,
  inward: Millimeters,
  platform: Millimeters,
) -> Feature {
  match self {
    :obstacle(it) => :obstacle(dragged(it, part, east, inward, platform))
    :exit(it) => :exit(it.moved_to(dragged_along(it.stretch(), part, east, platform)))
  }
}

// A drag can't take an obstacle further off the platform, or turn it inside out.
fn dragged(
  it: Obstacle,
  part: Part,
  east: Millimeters,
  inward: Millimeters,
  platform: Millimeters,
) -> Obstacle {
  claim result.from >= min(it.from, 0) and result.to <= max(it.to, platform)
  claim if part == :whole { result.to - result.from == it.to - it.from }

  setback = if part == :whole { nearest_setback(it.setback + inward) } else { it.setback }
  Obstacle { ..it.moved_to(dragged_along(it.stretch(), part, east, platform)), setback }
}

fn dragged_along(it: Stretch, part: Part, east: Millimeters, platform: Millimeters) -> Stretch {
  claim result.from >= min(it.from, 0) and result.to <= max(it.to, platform)
  claim if part == :whole { result.to - result.from == it.to - it.from }

  (most_west, most_east) = (min(-it.from, 0), max(platform - it.to, 0))
  spare = max(it.to - it.from - least_size, 0)
  match part {
    :west_side => Stretch { ..it, from: it.from + east.clamp(most_west, spare) }
    :east_side => Stretch { ..it, to: it.to + east.clamp(-spare, most_east) }
    :whole => {
      shift = east.clamp(most_west, most_east)
      Stretch { from: it.from + shift, to: it.to + shift }
    }
  }
}
