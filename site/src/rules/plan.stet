// Everything that the planner enters. This is what's saved, and what Undo goes back through.
import json { Json }
import ./clearance { Limits, Obstacle, Site }
import ./curve { Curve }
import ./edge { Edge }
import ./seating { Track }
import ./survey { Tolerance, step }
import ./train { Direction, Train }
import ./units { from_meters, to_meters }
import ./verdict { Mark, Verdict, judge }

pub const most_train_types = 6
pub const most_obstacles = 60

// A nose may stop this many steps past either end of the platform.
pub const overrun = 50

pub type Name = Text where 1 <= it.size <= 120
pub type TrackOffset = Int where 1000 <= it <= 2500

pub data TrainType { key id: Int, name: Name, train: Train, east_mark: Mark, west_mark: Mark }

pub data Plan {
  name: Name,
  edge: Edge,
  track_offset: TrackOffset,
  limits: Limits,
  tolerance: Tolerance,
  obstacles: List<Obstacle>,
  train_types: List<TrainType>,
}
  where 1 <= train_types.size <= most_train_types
    and obstacles.size <= most_obstacles
    and Set.of(train_types.map(it => it.id)).size == train_types.size
    and Set.of(obstacles.map(it => it.id)).size == obstacles.size

pub Plan is Json

pub fn lay_track(edge: Edge, offset: TrackOffset) -> Track {
  Track { curve: Curve(edge), offset: to_meters(offset) }
}

pub fn Plan.site(self, track: Track) -> Site {
  Site { length: from_meters(track.curve.length), limits: @limits, obstacles: @obstacles }
}

pub const first_mark: Mark = -overrun

pub fn last_mark(track: Track) -> Mark { from_meters(track.curve.length) / step + overrun }

// The nearest mark that this platform has.
pub fn nearest_mark(track: Track, stop: Int) -> Mark { stop.clamp(first_mark, last_mark(track)) }

// A mark that's been left beyond the end of a shortened platform counts as being at that end.
pub fn TrainType.mark(self, track: Track, direction: Direction) -> Mark {
  nearest_mark(track, if direction == :east { @east_mark } else { @west_mark })
}

pub fn TrainType.set_mark(edit self, direction: Direction, mark: Mark) {
  if direction == :east { @east_mark = mark } else { @west_mark = mark }
}

pub fn Plan.verdicts(self, track: Track, chosen: TrainType, direction: Direction) -> List<Verdict> {
  judge(track, @site(track), chosen.train, direction, chosen.mark(track, direction), @tolerance)
}

pub fn mark_text(mark: Int) -> Text { "{survey.stop_meters(mark).to_fixed(1)} m" }
