// Everything that the planner enters, and what it means for a train at its mark. A Plan is what's
// saved, and what Undo goes back through.
import json { Json }
import ./clearance { Limits, Site }
import ./curve { Curve }
import ./edge { Edge }
import ./exits { Exit }
import ./names { read_alike }
import ./obstacles { Obstacle }
import ./seating { Approach, Track, like_trains_come_as_close }
import ./steps { step }
import ./survey { Tolerance, other_doors_read_as_before, read_doors }
import ./train { Direction, Train, doors_keep_their_names }
import ./units { Millimeters, from_meters, to_meters }
import ./verdict { Mark, Verdict, is_usable, judge, open_doors, usable_count }

pub const most_train_types = 6
pub const most_obstacles = 60
pub const most_exits = 10

// A nose may stop this many steps past either end of the platform.
pub const overrun = 50

pub type Name = Text where 1 <= it.size <= 120
pub type TrackOffset = Int where 1000 <= it <= 2500

pub data TrainType { key id: Int, name: Name, train: Train, east_mark: Mark, west_mark: Mark }

pub data Plan {
  name: Name,
  edge: Edge,
  track_offset: TrackOffset,
  limits: Limits,
  tolerance: Tolerance,
  obstacles: List<Obstacle>,
  exits: List<Exit> = [],
  train_types: List<TrainType>,
}
  where 1 <= train_types.size <= most_train_types
    and obstacles.size <= most_obstacles
    and Set.of(train_types.map(it => it.id)).size == train_types.size
    and Set.of(obstacles.map(it => it.id)).size == obstacles.size
    and exits.size <= most_exits
    and Set.of(exits.map(it => it.id)).size == exits.size

pub Plan is Json

pub fn unused_id(ids: [Int]) -> Int {
  claim not ids.has(result)

  var id = 1
  while ids.has(id) { id += 1 }
  id
}

// Whether a train type goes by this name, leaving out the one at the index `except`.
pub fn Plan.is_name_taken(self, name: Str, except: Int? = none) -> Bool {
  claim every index, it in @train_types {
    if index != except and it.name == name { result }
  }

  for index, it in @train_types {
    if index != except and read_alike(it.name, name) { return true }
  }

  false
}

pub fn lay_track(edge: Edge, offset: TrackOffset) -> Track {
  Track { curve: Curve(edge), offset: to_meters(offset) }
}

// Measured along the edge.
pub fn platform_length(edge: Edge) -> Millimeters { from_meters(Curve(edge).length) }

// The site for a train with this closest approach. That's slow to find, so the page keeps it and
// passes it in.
pub fn Plan.site(self, track: Track, approach: Approach) -> Site {
  claim result.limits == @limits and result.obstacles == @obstacles
  claim result.ways_out.map(way => way.exit) == @exits
  claim (F64(result.length) - track.curve.length * 1000.0).abs() <= 0.51
  claim result.is_struck == (approach.gap <= 0)

  Site(from_meters(track.curve.length), @limits, @obstacles, @exits, approach.is_strike())
}

pub fn Plan.site_for(self, track: Track, train: Train) -> Site {
  @site(track, track.closest_approach(train))
}

pub const first_mark: Mark = -overrun

pub fn last_mark(track: Track) -> Mark {
  claim never panics
  claim result >= overrun

  from_meters(track.curve.length) / step + overrun
}

// The nearest mark that this platform has.
pub fn nearest_mark(track: Track, stop: Int) -> Mark { stop.clamp(first_mark, last_mark(track)) }

// A mark that's been left beyond the end of a shortened platform counts as being at that end.
pub fn TrainType.mark(self, track: Track, direction: Direction) -> Mark {
  claim first_mark <= result <= last_mark(track)
  claim if first_mark <= @entered_mark(direction) <= last_mark(track) {
    result == @entered_mark(direction)
  }

  nearest_mark(track, @entered_mark(direction))
}

pub fn TrainType.entered_mark(self, direction: Direction) -> Mark {
  claim direction != :east or result == @east_mark
  claim direction != :west or result == @west_mark

  match direction {
    :east => @east_mark
    :west => @west_mark
  }
}

pub fn TrainType.set_mark(edit self, direction: Direction, mark: Mark) {
  claim every way: Direction {
    @entered_mark(way) == if way == direction { mark } else { (old self).entered_mark(way) }
  }

  claim (@id, @name, @train) == old (@id, @name, @train)

  if direction == :east { @east_mark = mark } else { @west_mark = mark }
}

// Whether a door is usable at its train's mark, by this plan's obstacles, exits and settings.
pub spec fn Plan.may_open(
  self,
  track: Track,
  chosen: TrainType,
  direction: Direction,
  door: Int,
) -> Bool {
  is_usable(
    track,
    @site_for(track, chosen.train),
    chosen.train,
    direction,
    chosen.mark(track, direction),
    @tolerance,
    door,
  )
}

// How many doors would be usable if the train stopped at this mark.
pub spec fn Plan.score(self, track: Track, train: Train, direction: Direction, mark: Mark) -> Int {
  usable_count(track, @site_for(track, train), train, direction, mark, @tolerance)
}

pub fn Plan.verdicts(
  self,
  track: Track,
  chosen: TrainType,
  approach: Approach,
  direction: Direction,
) -> List<Verdict> {
  claim never panics
  claim terminates
  claim result.map(it => it.id) == chosen.train.platform_doors(direction)

  spec is_own_approach = approach == track.closest_approach(chosen.train)
  claim if is_own_approach {
    every door, verdict in result {
      verdict.is_open() == @may_open(track, chosen, direction, door)
    }
  }

  claim if is_own_approach {
    open_doors(result).size == @score(track, chosen.train, direction, chosen.mark(track, direction))
  }

  // A train that would strike has no door to open.
  claim if approach.gap <= 0 { result.all(it => not it.is_open()) }

  judge(
    track,
    @site(track, approach),
    chosen.train,
    direction,
    chosen.mark(track, direction),
    @tolerance,
  )
}

// Whether a door opens at a mark doesn't depend on which other doors are out of use.
pub proof fn other_doors_open_as_before(
  plan: Plan,
  track: Track,
  train: Train,
  other: Train,
  direction: Direction,
  mark: Mark,
  door: Int,
) {
  require train.is_built_like(other) and 0 <= door < train.platform_doors(direction).size

  spec id = train.platform_doors(direction)[door]

  require train.is_out_of_use(id, direction) == other.is_out_of_use(id, direction)

  claim is_usable(track, plan.site_for(track, train), train, direction, mark, plan.tolerance, door)
    == is_usable(track, plan.site_for(track, other), other, direction, mark, plan.tolerance, door)

  doors_keep_their_names(train, other, direction)
  like_trains_come_as_close(track, train, other)
  prove every stop in mark - plan.tolerance..=mark + plan.tolerance {
    read_doors(track, train, direction, stop)[door]
      == read_doors(track, other, direction, stop)[door]
  } by {
    other_doors_read_as_before(track, train, other, direction, stop, door)
  }
}
